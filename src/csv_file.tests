fn numbers(text: Str) -> List<F64> { rows(text, ["a", "b"]).map(row => row.number("b", 0.0, 9.0)) }

test "a file is read as a spreadsheet writes it" {
  expect numbers("\u{feff}B ,note, A\r\n 1.5 ,\"x, y\",\r\n,,\r\n\r\n9,,\r\n") == [1.5, 9.0]
}

test "a missing column is named" {
  expect numbers("a,c\n1,2") fails Mistake {
    line: some(1),
    message: "there's no b column (it needs a, b)",
  }
}

test "a file with no rows is refused" {
  expect numbers(each("", "a,b\n", "a,b\n,\n")) fails Mistake { .. }
}

test "a cell that isn't a number in range is refused with its line" {
  cell = each("", "ten", "9.1", "-1", "NaN", "inf", "1e999")
  expect numbers("a,b\n1,2\n\n1,{cell}") fails Mistake { line: some(4), .. }
}

test "a row with a cell too few or too many is refused with its line" {
  expect numbers("a,b\n1,2\n{each("1", "1,2,5")}") fails Mistake { line: some(3), .. }
}

test "a row with only some of its cells isn't skipped as empty" {
  expect numbers("a,b,note\n1,2,\n{each(",,x", "1,,")}") fails Mistake { line: some(3), .. }
}

test "of two columns with one name, neither is chosen" {
  expect numbers("a,b,{each("b", " B")}\n1,2,3") fails Mistake { line: some(1), .. }
}

test "a quote that isn't closed doesn't swallow the rows below it" {
  expect numbers("a,b,note\n1,2,\"x\n1,3,y") fails Mistake { line: some(2), .. }
}

test "a mistake's line counts the line breaks inside cells" {
  expect numbers("a,b,note\n1,2,\"x\ny\"\n1,77,") fails Mistake { line: some(4), .. }
}

test "two columns that aren't needed may have one name" {
  expect numbers("a,note,b,Note\n1,x,2,y") == [2.0]
}

// A column that isn't asked for: where it goes, its heading and its cell.
data Extra { at: u8, heading: u8, cell: Text }

test "other columns change nothing, whatever they're called and wherever they are" (
  extras: List<Extra>,
) {
  headings = ["", " ", "note", "Note", "note ", "ab", "b2", "a b"]
  var columns: List<(Text, Text)> = [("a", "1"), ("b", "2")]
  for extra in extras {
    quoted = "\"{extra.cell.replace("\"", "\"\"")}\""
    columns.insert(extra.at % (columns.size + 1), (headings[extra.heading % headings.size], quoted))
  }

  text =
    columns.map(column => column.0).join(",") + "\n" + columns.map(column => column.1).join(",")
  expect rows(text, ["a", "b"]).map(row => "{row.text("a")} {row.text("b")}") == ["1 2"]
}

fn with_b(text: Str, key: Str, cell: Str?) -> Text {
  var cells = Map<Text, Text?>()
  cells[key] = cell
  with_cells(text, "a", "b", cells)
}

test with_b {
  "a,b\n\n1,x\n2,y\n", "1", none         => "a,b\n\n2,y\n"
  "a,b\n1,x\n2,y\n", "1", ""             => "a,b\n1,\n2,y\n"
  "a,b", "1", "x"                        => "a,b\n1,x"
  "b,note,a\r\n,,\r\n", "-1, \"2\"", "x" => "b,note,a\r\n,,\r\nx,,\"-1, \"\"2\"\"\"\r\n"
}

test "setting a cell leaves the rest of the file as it was written" {
  start = "\u{feff}B ,note, A,note\r\n\r\nx,\"two\nlines\",1,\"\"\r\n,,,\r\n"
  expect with_b("{start}y, 2 , 2 ,\"q\"", "2", "z") == "{start}z, 2 , 2 ,\"q\""
}
