// These find a pole by its name, mostly by typing into the search box.
import system { FakeDisk }
import ./helpers { first_work, sample_survey, saved, short_line, survey_of }
import ./screens {
  Viewer, down, frame_after, selected_in, up, with_both_options, with_findings, work_on,
}
import ./spellings { Letter, plainly, spelled }

with Fs, Disk, FileInfo, FileControl = FakeDisk.new()

fn poles_matching(typed: Str) -> List<Text> {
  var rows = "S1,,0,125,,0"
  for i, name in ["A1", "a1", "BA1", "Peña 7", "Pen\u{303}a 17"] {
    rows.add("\n{name},S1,0.00{i + 1},125,100,1")
  }

  survey = survey_of(rows)
  survey.matches(typed).map(at => survey.grid.poles[survey.ranked[at].span].name).sorted()
}

test poles_matching {
  "A1"    => ["A1"]
  "a1"    => ["a1"]
  "ba1"   => ["BA1"]
  "1"     => ["A1", "BA1", "a1"]
  "S1"    => []
  "BA"    => []
  " 7"    => ["Peña 7"]
  "ÑA 17" => ["Pen\u{303}a 17"]
}

test "the end of a name finds a pole that has a utility's prefix, even without the option" {
  screen = frame_after("/c1\r\r", sample_survey(rows: helpers.prefixed_poles())).text()
  expect screen.contains("│to FICELCO-F2-VIRAC-C1 ")
}

test "blanks around a whole name are ignored" {
  var viewer = Viewer.new(sample_survey(), with_findings)
  _ = viewer.press("/{each("A6 ", " A6", " A6 ")}\r")
  expect selected_in(edit viewer) == "A5–A6"
}

test "a blank after an ending is ignored, but one before it has to match" {
  var viewer = Viewer.new(sample_survey(), with_both_options)
  expect viewer.press("/ a6\r").ends_with("\nNo pole matches \" a6\"")
  _ = viewer.press("/a6 \r")
  expect selected_in(edit viewer) == "A5–A6"
}

// `first` is a way to write San Jose-1.
fn start_in_town(first: Str) -> Viewer {
  var rows: List<Text> = ["S,,13.58,124.2,,0"]
  names = [first, "Upper San Jose-1", "Pen\u{303}a-1", "La Pen\u{303}a-1", "Pole 2", "Pole 22"]
  for i, name in names { rows.push("{name},S,13.58{i + 1},124.2,{200 - 20 * i},1") }
  Viewer.new(sample_survey(rows: rows), with_findings)
}

test "a name that's typed with the space bar finds its pole, whatever blanks the file has" {
  first = each("San\u{a0}Jose-1", "San  Jose-1", "San Jose-1\u{200b}")
  var viewer = start_in_town(first)
  _ = viewer.press("/San Jose-1\rx")
  expect saved("findings.csv") == "pole,status\n{first},down\n"
  for typed in ["san jose-1", "2"] {
    expect viewer.press("/{typed}\r").ends_with("\n2 poles match \"{typed}\"")
  }
}

test "the ñ key finds an ñ in two parts, and a leading blank counts in an ending" {
  (typed, name) =
    each(("Peña-1", "Pen\u{303}a-1"), ("a peña-1", "La Pen\u{303}a-1"), (" 2", "Pole 2"))
  var viewer = start_in_town("San\u{a0}Jose-1")
  expect viewer.press("/{typed}\rx").ends_with("\nMarked down: S–{name}")
}

fn selected_pole(viewer: Viewer) -> Text {
  viewer.survey.ends(viewer.state.selected_load(viewer.survey)).1.name
}

test "names that only show as what's typed all match, unless a pole really has that name" {
  var rows: List<Text> = [
    "S,,13.58,124.2,,0", "P\x011,S,13.581,124.2,100,1", "P\x021,S,13.582,124.2,150,1",
  ]
  var viewer = Viewer.new(sample_survey(rows: rows), with_both_options)
  expect viewer.press("/P?1\r").ends_with("\n2 poles match \"P?1\"")

  rows.push("P?1,S,13.583,124.2,200,1")
  viewer = Viewer.new(sample_survey(rows: rows), with_both_options)
  expect selected_pole(viewer) != "P?1"
  _ = viewer.press("/P?1\r")
  expect selected_pole(viewer) == "P?1"
}

// A source feeds each of these poles, and Z, whose span is selected.
fn start_with_poles(names: [Text]) -> Viewer {
  rows = names.map(name => "\"{name}\",S,40.001,10,99,1")
  Viewer.new(
    survey_of("S,,40,10,,0\nZ,S,40.002,10,99,2\n{rows.join("\n")}"),
    with_findings,
    (200, 12),
  )
}

type Letters = List<Letter> where it.size <= 4

test "however names are written and typed, a search goes by how they look" (
  any_names: [Letters; 4],
  skipped: u8,
) {
  // With only four kinds of letter, and a 1 after them, names often share an ending.
  drawn =
    any_names.map(letters => letters.map(letter => Letter { ..letter, kind: letter.kind % 4 }))
  var poles = Map<Text, Text>()
  for letters in drawn {
    poles[plainly(letters, "1")] = (spelled(letters, letter => letter.ways.0) + "1").trim()
  }

  var viewer = start_with_poles(poles.values())
  for letters in drawn {
    part = letters[skipped % (letters.size + 1)..]
    (name, typed) = (plainly(part, "1"), spelled(part, letter => letter.ways.1) + "1")
    ending = (if spelled(part, _ => 0).starts_with(" ") { " " } else { "" }) + name.lower_ascii()
    matching = poles.keys().filter(look => {
      if poles.has(name) { look == name } else { look.lower_ascii().ends_with(ending) }
    })

    screen = viewer.press("/Z\r/{typed}{" ".repeat(letters.size % 2)}\r")
    expect selected_pole(viewer) == if matching is [look] { poles[look] } else { "Z" }
    if matching.size > 1 { expect screen.contains("\n{matching.size} poles match") }
  }
}

type Kinds = List<u8> where it.size <= 4

test "a whole name that's read off the screen finds its pole, and no longer one" (kinds: Kinds) {
  oddities = "a ?\u{a0}\u{200b}\u{303}風\t\n\x01\u{96}\u{2028}\u{202e}\u{fff9}".char_list()
  name = "P{kinds.map(kind => "{oddities[kind % oddities.size]}").join("")}1"
  var viewer = start_with_poles([name])
  row = viewer.press("").cut_text("│2 S–").1 else panic("it isn't listed")
  shown = "{row.cut('1').0}1"

  viewer = start_with_poles([name, "Upper {shown}"])
  _ = viewer.press("/{shown}\r")
  expect selected_pole(viewer) == name
}

test "a search that finds several poles or none says so, and changes nothing else" {
  (typed, words) = each(
    ("7", "17 poles match"),
    ("East", "No pole matches"),
    ("qx", "No pole matches"),
    ("?/]m+wnptu", "No pole matches"),
  )
  var viewer = Viewer.new(sample_survey(), with_findings)
  before = viewer.press(each("{down}", "\t{down}"))
  expect viewer.press("/{typed}\t{down}").contains("\nFind pole: {typed}")

  after = viewer.press("\r")
  expect after.ends_with("\n{words} \"{typed}\"") and after.lines()[..23] == before.lines()[..23]
  expect viewer.press("{down}{up}") == before and viewer.state.selected_row() == 1
  expect not viewer.session.has_quit() and Fs.files.is_empty()
}

test "an empty or blank search just cancels" {
  var viewer = Viewer.new(sample_survey(), with_findings)
  before = viewer.press(down)
  expect viewer.press("/{each("", " ", "\u{a0}\u{200b} ")}\r") == before
  expect viewer.state.selected_row() == 1
}

test "in a search, Backspace edits and Esc cancels, and neither leaves a close-up" {
  var viewer = Viewer.new(survey_of(short_line), with_findings)
  before = viewer.press("\r")
  expect viewer.press("/A\x1b") == before
  expect viewer.press("/\x7fAñ\x7f\x7fb\r").contains("#3 A–B")
}

test "finding a span in the work list keeps that list, and gives it the keys back" {
  var viewer = Viewer.new(sample_survey(), with_findings)
  expect work_on(viewer.press("\t/b2\r{down}")) == first_work
    and selected_in(edit viewer) == "D28–D29"
}

test end_of {
  "\x01AAAAA10–\x01AAAAA11", 16 => "…AAAA10–\x01AAAAA11"
  "A3–x\ty\tZ1", 15             => "…y\tZ1"
  "A–B", 3                      => "A–B"
  "A–B", 1                      => "…"
}
