import file_details
import system { FakeDisk }
import tasks
import ./helpers { saved, short_line, survey_of }
import ./csv_file { Mistake }

with Fs, Disk, FileInfo, FileControl = FakeDisk.new()

// Returns the findings on S–A, A–B and B–C.
fn read(text: Str?) -> List<Finding> {
  copy parse("findings.csv", text, survey_of(short_line).grid).by_span[1..]
}

test "a finding is for the span that feeds its pole" {
  expect read("pole,status\nC,sound\nA,down\nB,repaired") == [:down, :repaired, :sound]
  expect read("\u{feff}note,Status,POLE\r\n\"a, b\", down ,B\r\n,,\r\nc,,C\r\n")
    == [:unchecked, :down, :unchecked]
}

test "every span is unchecked if the file is missing or has no rows" {
  expect read(each<Str?>(none, "pole,status", "pole,status\n,\n"))
    .all(finding => finding == :unchecked)
}

test "a file without both headings is refused" {
  expect read(each<Str?>("", "pole\nA", "A,down")) fails Mistake { line: some(1), .. }
}

test "a row is checked even if its status is empty, and case counts" {
  row = each("Z,", "S,", "A,", "A,down", ",down", "b,down", "B,Down", "B,unchecked", "B")
  expect read("pole,status\nA,\n{row}") fails Mistake { line: some(3), .. }
}

test "whichever step of a save fails, neither the findings nor the file change" {
  (grid, before) = (survey_of(short_line).grid, each<Text?>(none, "pole,status\nB,sound\n"))
  if before is some(text) { io.save("findings.csv", text) }
  var findings = parse("findings.csv", before, grid)

  Fs.failing_changes = [Fs.changes_tried + each(0..12)]
  _ = findings.mark(grid, 1, :down) catch _ {
    expect findings.by_span[1] == :unchecked and saved("findings.csv") == before

    // The disk works again, and so does the same key.
    expect findings.mark(grid, 1, :down)
  }

  expect findings.by_span[1] == :down and saved("findings.csv") == "{before else headings}A,down\n"
}

test "a file that something else has made, changed or removed is left alone" {
  texts: List<Text?> = [none, "pole,status\n", "pole,status\nA,down\n", "pole,status\nB,down\n"]
  (grid, before, now) = (survey_of(short_line).grid, texts[each(0..4)], texts[each(0..4)])
  if before == now { return }

  var findings = parse("findings.csv", before, grid)
  if now is some(text) { io.save("findings.csv", text) }
  expect findings.mark(grid, 3, :down) fails :changed
  expect findings.by_span[3] == :unchecked and saved("findings.csv") == now
}

test "colleagues can read a new file" {
  grid = survey_of(short_line).grid
  var findings = parse("findings.csv", none, grid)
  expect findings.mark(grid, 1, :down)
    and file_details.metadata("findings.csv", follow: true)?.mode == 0o644
}

test "of three runs that mark at the same time, exactly one is saved" {
  grid = survey_of(short_line).grid
  outcomes = simulate(only: [], () => tasks.map_index(3, run => {
    var findings = parse("findings.csv", none, grid)
    findings.mark(grid, run + 1, :down) catch :changed { false }
  }))

  winner = outcomes.find(true) else panic("none was saved")
  expect outcomes.count(is_saved => is_saved) == 1
  expect saved("findings.csv") == "{headings}{grid.poles[winner + 1].name},down\n"
}
