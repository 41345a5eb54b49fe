import ./helpers { short_line, survey_of }
import ./sheet { Mistake }

// Returns the findings on S–A, A–B and B–C.
fn read(text: Str?) -> List<Finding> {
  copy parse("findings.csv", text, survey_of(short_line).grid).by_span[1..]
}

test "a finding is for the span that feeds its pole" {
  expect read("pole,status\nC,sound\nA,down\nB,repaired") == [:down, :repaired, :sound]
  expect read("\u{feff}note,Status,POLE\r\n\"a, b\", down ,B\r\n,,\r\nc,,C\r\n")
    == [:unchecked, :down, :unchecked]
}

test "every span is unchecked if the file is missing or has no rows" {
  expect read(each<Str?>(none, "pole,status", "pole,status\n,\n")).all(found => found == :unchecked)
}

test "a file without both headings is refused" {
  expect read(each<Str?>("", "pole\nA", "A,down")) fails Mistake { line: some(1), .. }
}

test "a row is checked even if its status is empty, and case counts" {
  row = each("Z,", "S,", "A,", "A,down", ",down", "b,down", "B,Down", "B,unchecked", "B")
  expect read("pole,status\nA,\n{row}") fails Mistake { line: some(3), .. }
}
