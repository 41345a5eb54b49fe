fn numbers(text: Str) -> List<F64> { rows(text, ["a", "b"]).map(row => row.number("b", 0.0, 9.0)) }

test "a file is read as a spreadsheet writes it" {
  expect numbers("\u{feff}B ,note, A\r\n 1.5 ,\"x, y\",\r\n,,\r\n\r\n9,,\r\n") == [1.5, 9.0]
}

test "a missing column is named" {
  expect numbers("a,c\n1,2") fails Mistake {
    line: some(1),
    message: "there's no b column (it needs a, b)",
  }
}

test "a file with no rows is refused" {
  expect numbers(each("", "a,b\n", "a,b\n,\n")) fails Mistake { .. }
}

test "a cell that isn't a number in range is refused with its line" {
  cell = each("", "ten", "9.1", "-1", "NaN", "inf", "1e999")
  expect numbers("a,b\n1,2\n\n1,{cell}") fails Mistake { line: some(4), .. }
}

test "a row with a cell too few or too many is refused with its line" {
  expect numbers("a,b\n1,2\n{each("1", "1,2,5")}") fails Mistake { line: some(3), .. }
}
