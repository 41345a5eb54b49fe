import file_details
import system { FakeDisk }
import tasks
import ./findings
import ./helpers { sample_rows, sample_survey, saved, short_line, survey_of }

with Fs, Disk, FileInfo, FileControl = FakeDisk.new()

// Returns the sheet for the top of the ranking, with nothing found yet.
fn first_sheet(survey: Survey) -> Text {
  text(survey, survey.ranked.first_items(10), load => Status.new(load, 100, :unchecked))
}

test "a sheet has each span's facts and a blank, and its total counts nobody twice" {
  expect first_sheet(survey_of(short_line)) == """
    Spans for a crew
    ESTIMATE: every wind is estimated, none is measured

     1. From B to C at 0.59900, 125.00200
        Estimated crosswind 98 km/h, rated 50, load 196%
        Status: suspect, with 4,000 customers beyond it
        Crew found: ________________________________________________________

     2. From S to A at 0.60100, 125.00000
        Estimated crosswind 98 km/h, rated 90, load 108%
        Status: suspect, with 4,320 customers beyond it
        Crew found: ________________________________________________________

     3. From A to B at 0.60100, 125.00200
        Estimated crosswind 75 km/h, rated 90, load 83%
        Status: unchecked, with 4,300 customers beyond it
        Crew found: ________________________________________________________

    The total counts each customer once.
    3 spans, 4,320 customers beyond them

    """
}

test "the total has the singular for one span or one customer" {
  (rows, line) = each(
    ("A,S,0.601,125,90,1", "1 span, 1 customer beyond it"),
    ("A,S,0.601,125,90,0", "1 span, 0 customers beyond it"),
    ("A,S,0.601,125,90,0\nB,A,0.602,125,90,1", "2 spans, 1 customer beyond them"),
  )
  expect first_sheet(survey_of("S,,0.599,125,,7\n{rows}")).ends_with("\n{line}\n")
}

test "a short track's warning is on the sheet, and ten spans still fit on a page" {
  lines = first_sheet(sample_survey(sample_rows("track.csv")[5..7])).lines().map(line => "{line}")
  expect lines[2] == "Track starts 54 km and ends 1 km from the lines: winds may be too low"
  expect lines.size <= 60 and lines.all(line => line.size <= 72)
}

test "long names are whole, each on a line of its own" {
  (near, far) = ("S".repeat(each(30, 500)), each("ñ", "風").repeat(each(30, 500)))
  expect first_sheet(survey_of("{near},,0.599,125,,0\n{far},{near},0.601,125,90,1"))
    .contains("\n 1. From {near}\n    to {far}\n    at 0.60100, 125.00000\n")
}

test "a name can't put a color code or a line of its own on the sheet" {
  survey = survey_of("S\x1b[31m,,0.599,125,,0\n\"A\nB\tC\",S\x1b[31m,0.601,125,90,1")
  expect first_sheet(survey).contains("\n 1. From S\u{fffd}[31m to A\u{fffd}B\u{fffd}C at ")
}

fn destination(take path: Path) -> Destination {
  Destination { path, inputs: ["poles.csv", "findings.csv"] }
}

test "a sheet never replaces an input, however it's named" {
  io.save("findings.csv", "pole,status\nA,down\n")
  io.make_folders("crews")
  file_details.make_symlink("findings.csv", "link")
  Fs.ignores_case = true

  path = each<Path>("findings.csv", "crews/../findings.csv", "link", "Findings.csv")
  expect destination(path).save("a sheet") fails IsAnInput {}
  expect saved("findings.csv") == "pole,status\nA,down\n"
}

test "a sheet doesn't take the name of findings that have no file yet" {
  io.make_folders("crews")
  path = each<Path>("findings.csv", "./findings.csv", "crews/../findings.csv")
  expect destination(path).save("a sheet") fails IsAnInput {}
  expect Fs.files.is_empty()
}

test "a link to findings that have no file yet isn't noticed, but it loses no finding" {
  grid = survey_of(short_line).grid
  var found = findings.parse("findings.csv", none, grid)
  file_details.make_symlink("findings.csv", "link")
  destination("link").save("a sheet")
  expect found.mark(grid, 1, :down) fails :changed
}

test "an input that can no longer be reached doesn't stop a save" {
  io.save("stick", "")
  Fs.denied = ["poles.csv"]
  Destination { path: "sheet.txt", inputs: ["poles.csv", "stick/track.csv"] }.save("a sheet")
  expect saved("sheet.txt") == "a sheet"
}

test "a failing disk can't make an input pass for another file" {
  io.save("findings.csv", "pole,status\nA,down\n")
  simulate(() => destination("findings.csv").save("a sheet") catch _ {})
  expect saved("findings.csv") == "pole,status\nA,down\n"
}

test "whichever step of a save fails, the sheet is the earlier one or all of the new one" {
  (before, page) = (each<Text?>(none, "the earlier sheet"), "a new sheet\n".repeat(1000))
  if before is some(earlier) { io.save("sheet.txt", earlier) }

  Fs.failing_changes = [Fs.changes_tried + each(0..12)]
  destination("sheet.txt").save(page) catch io.Error(_) {
    expect saved("sheet.txt") == before or saved("sheet.txt") == page

    // The disk works again, and so does the same key.
    destination("sheet.txt").save(page)
  }

  expect saved("sheet.txt") == page and Fs.files.size == 1
}

test "a disk with room for half a sheet keeps the earlier one" {
  io.save("sheet.txt", "the earlier sheet")
  Fs.free_bytes = 6000
  expect destination("sheet.txt").save("a new sheet\n".repeat(1000)) fails io.Error {
    reason: :full,
    ..,
  }

  expect saved("sheet.txt") == "the earlier sheet" and Fs.files.size == 1
}

test "of three runs that save at the same time, one's whole sheet is left" {
  pages = ["a".repeat(9000), "b".repeat(5000), "c".repeat(10)]
  _ = simulate(only: [], () => tasks.map_index(3, run => destination("sheet.txt").save(pages[run])))
  expect pages.any(page => saved("sheet.txt") == page)
}
