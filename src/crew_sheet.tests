import file_details
import system { FakeDisk }
import tasks
import ./findings
import ./helpers { sample_rows, sample_survey, saved, short_line, survey_of }
import ./model { Branches, Desk }
import ./screens { Viewer, down, end, frame_after, selected_in, with_both_options, words_on }
import ./steps { Steps, survey_and_desk, take_step }

with Fs, Disk, FileInfo, FileControl = FakeDisk.new()

// Returns the sheet for the top of the ranking, with nothing found yet.
fn first_sheet(survey: Survey) -> Text {
  text(survey, survey.ranked.first_items(10), load => Status.new(load, 100, :unchecked))
}

test "a sheet has each span's facts and a blank, and its total counts nobody twice" {
  expect first_sheet(survey_of(short_line)) == """
    Spans for a crew
    ESTIMATE: every wind is estimated, none is measured

     1. From B to C at 0.59900, 125.00200
        Estimated crosswind 98 km/h, rated 50, load 196%
        Status: suspect, with 4,000 customers beyond it
        Crew found: ________________________________________________________

     2. From S to A at 0.60100, 125.00000
        Estimated crosswind 98 km/h, rated 90, load 108%
        Status: suspect, with 4,320 customers beyond it
        Crew found: ________________________________________________________

     3. From A to B at 0.60100, 125.00200
        Estimated crosswind 75 km/h, rated 90, load 83%
        Status: unchecked, with 4,300 customers beyond it
        Crew found: ________________________________________________________

    The total counts each customer once.
    3 spans, 4,320 customers beyond them

    """
}

test "the total has the singular for one span or one customer" {
  (rows, line) = each(
    ("A,S,0.601,125,90,1", "1 span, 1 customer beyond it"),
    ("A,S,0.601,125,90,0", "1 span, 0 customers beyond it"),
    ("A,S,0.601,125,90,0\nB,A,0.602,125,90,1", "2 spans, 1 customer beyond them"),
  )
  expect first_sheet(survey_of("S,,0.599,125,,7\n{rows}")).ends_with("\n{line}\n")
}

test "a short track's warning is on the sheet, and ten spans still fit on a page" {
  lines = first_sheet(sample_survey(sample_rows("track.csv")[5..7])).lines().map(line => "{line}")
  expect lines[2] == "Track starts 54 km and ends 1 km from the lines: winds may be too low"
  expect lines.size <= 60 and lines.all(line => line.size <= 72)
}

test "long names are whole, each on a line of its own" {
  (near, far) = ("S".repeat(each(30, 500)), each("ñ", "風").repeat(each(30, 500)))
  expect first_sheet(survey_of("{near},,0.599,125,,0\n{far},{near},0.601,125,90,1"))
    .contains("\n 1. From {near}\n    to {far}\n    at 0.60100, 125.00000\n")
}

test "a name can't put a color code or a line of its own on the sheet" {
  survey = survey_of("S\x1b[31m,,0.599,125,,0\n\"A\nB\tC\",S\x1b[31m,0.601,125,90,1")
  expect first_sheet(survey).contains("\n 1. From S\u{fffd}[31m to A\u{fffd}B\u{fffd}C at ")
}

fn destination(take path: Path) -> Destination {
  Destination { path, inputs: ["poles.csv", "findings.csv"] }
}

test "a sheet never replaces an input, however it's named" {
  io.save("findings.csv", "pole,status\nA,down\n")
  io.make_folders("crews")
  file_details.make_symlink("findings.csv", "link")
  Fs.ignores_case = true

  path = each<Path>("findings.csv", "crews/../findings.csv", "link", "Findings.csv")
  expect destination(path).save("a sheet") fails IsAnInput {}
  expect saved("findings.csv") == "pole,status\nA,down\n"
}

test "a sheet doesn't take the name of findings that have no file yet" {
  io.make_folders("crews")
  path = each<Path>("findings.csv", "./findings.csv", "crews/../findings.csv")
  expect destination(path).save("a sheet") fails IsAnInput {}
  expect Fs.files.is_empty()
}

test "a link to findings that have no file yet isn't noticed, but it loses no finding" {
  grid = survey_of(short_line).grid
  var crew_findings = findings.parse("findings.csv", none, grid)
  file_details.make_symlink("findings.csv", "link")
  destination("link").save("a sheet")
  expect crew_findings.mark(grid, 1, :down) fails :changed
}

test "an input that can no longer be reached doesn't stop a save" {
  io.save("stick", "")
  Fs.denied = ["poles.csv"]
  Destination { path: "sheet.txt", inputs: ["poles.csv", "stick/track.csv"] }.save("a sheet")
  expect saved("sheet.txt") == "a sheet"
}

test "a failing disk can't make an input pass for another file" {
  io.save("findings.csv", "pole,status\nA,down\n")
  simulate(() => destination("findings.csv").save("a sheet") catch _ {})
  expect saved("findings.csv") == "pole,status\nA,down\n"
}

test "whichever step of a save fails, the sheet is the earlier one or all of the new one" {
  (before, page) = (each<Text?>(none, "the earlier sheet"), "a new sheet\n".repeat(1000))
  if before is some(earlier) { io.save("sheet.txt", earlier) }

  Fs.failing_changes = [Fs.changes_tried + each(0..12)]
  destination("sheet.txt").save(page) catch io.Error(_) {
    expect saved("sheet.txt") == before or saved("sheet.txt") == page

    // The disk works again, and so does the same key.
    destination("sheet.txt").save(page)
  }

  expect saved("sheet.txt") == page and Fs.files.size == 1
}

test "a disk with room for half a sheet keeps the earlier one" {
  io.save("sheet.txt", "the earlier sheet")
  Fs.free_bytes = 6000
  expect destination("sheet.txt").save("a new sheet\n".repeat(1000)) fails io.Error {
    reason: :full,
    ..,
  }

  expect saved("sheet.txt") == "the earlier sheet" and Fs.files.size == 1
}

test "of three runs that save at the same time, one's whole sheet is left" {
  pages = ["a".repeat(9000), "b".repeat(5000), "c".repeat(10)]
  _ = simulate(only: [], () => tasks.map_index(3, run => destination("sheet.txt").save(pages[run])))
  expect pages.any(page => saved("sheet.txt") == page)
}

fn saved_sheet() -> Text { io.read_text("sheet.txt") }

// Returns each span's names, place, numbers and status, without their labels, and then the total.
fn facts_on_sheet() -> List<Text> {
  labels = "From to at Estimated crosswind km/h rated load Status: with customer customers"
  page = saved_sheet()
  blocks = page.split_text("\n\n").list()
  spans = blocks[1..blocks.size - 1].map(block => {
    words = block.cut_text(" beyond it").0.words().map(word => word.trim_suffix(","))
    words[1..].filter(word => not labels.words().has(word)).join(" ")
  })

  spans + ["{page.lines().last() else panic("it has a total")}"]
}

const first_facts: List<Text> = [
  "A5 A6 13.63920 124.30130 197 180 109% suspect 6,109",
  "B1 B2 13.58680 124.16090 190 190 100% suspect 4,107",
  "D28 D29 13.71750 123.66320 191 170 112% suspect 1,773",
  "3 spans, 11,989 customers beyond them",
]

test "e saves the list from the selected span on, in the overview or a close-up" {
  var viewer = Viewer.new(sample_survey(), with_both_options)
  expect viewer.press("\te").ends_with("\nSaved 3 spans on the sheet")
  expect facts_on_sheet() == first_facts and selected_in(edit viewer) == "A5–A6"

  screen = viewer.press("{down}\re")
  expect screen.contains("Estimated history") and screen.ends_with("\nSaved 2 spans on the sheet")
  expect facts_on_sheet() == first_facts[1..3] + ["2 spans, 5,880 customers beyond them"]
}

test "a sheet has the findings so far, and u takes back a finding but not the sheet" {
  var viewer = Viewer.new(sample_survey(), with_both_options)
  _ = viewer.press("\troxe")
  facts = facts_on_sheet()
  expect facts[4..] == ["4 spans, 10,115 customers beyond them"]
  for row, (names, ending) in [
    ("B1 B2 ", " down 4,107"),
    ("A16 A17 ", " suspect 2,264"),
    ("C1 C2 ", " suspect 1,971"),
    ("D28 D29 ", " suspect 1,773"),
  ] {
    expect facts[row].starts_with(names) and facts[row].ends_with(ending)
  }

  page = saved_sheet()
  expect viewer.press("u").contains(" 190/190 100%! 4,107 ") and saved_sheet() == page
}

test "at the end of the ranking, a sheet has one span" {
  var viewer = Viewer.new(sample_survey(), with_both_options)
  expect viewer.press("{end}e").ends_with("\nSaved 1 span on the sheet")
  expect facts_on_sheet()
    == ["B6 B7 13.61600 124.07550 36 190 18% unchecked 3,200", "1 span, 3,200 customers beyond it"]
}

test "a sheet has ten spans at most, with names that the list has no room for" {
  prefix = "FICELCO-F2-VIRAC-SAN-ANDRES-"
  var rows: List<Text> = ["S,,13.58,124.2,,0"]
  for i in 1..=12 {
    rows.push("{prefix}{i},S,13.{580 + i},124.2,{100 + 10 * i},{i}")
  }

  var viewer = Viewer.new(sample_survey(rows: rows), with_both_options)
  for (keys, first, last, total) in [
    ("e", 1, 10, "10 spans, 55 customers beyond them"),
    ("{down.repeat(4)}e", 5, 12, "8 spans, 68 customers beyond them"),
  ] {
    _ = viewer.press(keys)
    facts = facts_on_sheet()
    for i in first..=last {
      expect facts[i - first].starts_with("S {prefix}{i} 13.{580 + i}00 ")
    }

    expect facts[last - first + 1] == total
  }
}

test "an empty work list has nothing to save, and leaves the earlier sheet" {
  var viewer = Viewer.new(sample_survey(), with_both_options)
  expect viewer.press("\te{"]".repeat(10)}e")
    .ends_with("\nThe work list is empty, so there's nothing to save")
  expect facts_on_sheet() == first_facts
}

test "e saves nothing in a search, in the help or without the option" {
  var viewer = Viewer.new(survey_of(short_line), with_both_options)
  expect viewer.press("?e?/e").ends_with("\nFind pole: e")
  expect words_on(frame_after("e", survey_of(short_line)))
    .ends_with("\nThat key needs --sheet FILE on the command line")
  expect Fs.files.is_empty()
}

test "whether or not it can save, e changes only the screen's last row" {
  var viewer = Viewer.new(survey_of(short_line), with_both_options)
  before = viewer.press(each("{down}+dd", "m{end}", "\t\r{screens.left}-w"))
  (room, words) = each((100_000, "Saved "), (0, "Couldn't save the sheet: "))
  Fs.free_bytes = room
  after = viewer.press("e")
  expect after.lines()[..23] == before.lines()[..23] and after.lines()[23].starts_with(words)
}

test "after any keys, a sheet has the model's spans and total, and the screen's numbers" (
  branches: Branches,
  steps: Steps,
) {
  (survey, fresh) = survey_and_desk(branches)
  var viewer = Viewer.new(survey, with_both_options), desk = fresh
  _ = viewer.press("e")
  for step in steps {
    (screen, earlier) = (take_step(edit viewer, edit desk, step), saved_sheet())
    _ = viewer.press("e")
    if desk.selected is none {
      expect saved_sheet() == earlier
    } else {
      expect_sheet_to_match(screen, desk)
    }
  }
}

fn expect_sheet_to_match(screen: Str, desk: Desk) {
  (lines, spans, facts) = (desk.lines, desk.sheet(), facts_on_sheet())
  expect facts[..facts.size - 1] == spans.map(((span, status)) => {
    (name, (north, east)) = (lines.span_name(span), lines.poles[span].place)
    place = "{north.to_fixed(5)} {(if east > 180.0 { east - 360.0 } else { east }).to_fixed(5)}"
    row = screen.cut_text("{name} ").1 else panic("it isn't on the screen")
    [.., winds, load] = row.cut('%').0.words().list() else panic("its row has no load")
    "{name.replace("–", " ")} {place} {winds.replace("/", " ")} {load}% {status} "
      + lines.cut_off([span]).with_commas()
  })

  customers = lines.cut_off(spans.map(span => span.0))
  expect facts[spans.size].starts_with("{spans.size} span")
    and facts[spans.size].contains(", {customers.with_commas()} customer")
}
