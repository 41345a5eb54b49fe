// These type into the view, with the findings and the sheet on a fake disk.
import system { FakeDisk }
import ./helpers { sample_survey, saved, short_line, survey_of }
import ./model { Branches, Desk, Lines }
import ./screens {
  Keys, Viewer, down, end, frame_after, selected_in, totals_on, up, with_both_options,
  with_findings, words_on, work_on,
}
import ./spellings { Letter, plainly, spelled }

with Fs, Disk, FileInfo, FileControl = FakeDisk.new()

const first_work: List<Text> = ["A5–A6 6,109/40", "B1–B2 4,107/180", "D28–D29 1,773/70"]

test "Tab shows the work list, with or without the option" {
  var viewer = Viewer.new(sample_survey(), with_findings)
  expect totals_on(viewer.press("")) == [0, 18, 0, 11_989]
  expect work_on(viewer.press("\t")) == first_work and selected_in(edit viewer) == "A5–A6"
  _ = viewer.press("q")
  expect viewer.session.has_quit() and Fs.files.is_empty()

  plain = words_on(frame_after("\t", sample_survey()))
  expect work_on(plain) == first_work
  expect plain.lines()[1]
    == "18 of 175 spans suspect (load ≥ 100%) · 11,989 of 24,404 customers beyond them"
}

test "the work list follows each mark, and is the same in the next run" {
  var viewer = Viewer.new(sample_survey(), with_findings), screen = viewer.press("\tx")
  expect totals_on(screen) == [1, 17, 6109, 5880] and work_on(screen) == first_work
  expect screen.contains("│A5–A6 down ↖ 197/180 109%x 6,109 40 ")

  screen = viewer.press("r")
  expect totals_on(screen) == [0, 17, 0, 11_949] and work_on(screen)[0] == "A6–A7 6,069/1,834"
  expect selected_in(edit viewer) == "A6–A7"

  screen = viewer.press("o")
  var next_run = Viewer.new(sample_survey(), with_findings)
  expect next_run.press("").contains("│ 7 A5–A6 repaired ↖ 197/180 ")
  for shown in [screen, next_run.press("\t"), next_run.press("u")] {
    expect totals_on(shown) == [0, 16, 0, 10_115]
    expect work_on(shown)
      == ["B1–B2 4,107/180", "A16–A17 2,264/2,264", "C1–C2 1,971/140", "D28–D29 1,773/70"]
  }

  expect saved("findings.csv") == "pole,status\nA6,repaired\nA7,sound\n"
}

test "Tab keeps the selected span if it can, and a span that leaves the list gives up its row" {
  (keys, name) = each(
    ("{down.repeat(4)}\t", "D28–D29"),
    ("{down}\t", "A5–A6"),
    ("\t{down}\t", "B1–B2"),
    ("\t{down}o", "B4–B5"),
    ("\t{end}]]]", "C3–C4"),
    ("\tm{end}{down}{up}m", "B1–B2"),
  )
  var viewer = Viewer.new(sample_survey(), with_findings)
  _ = viewer.press(keys)
  expect selected_in(edit viewer) == name
}

test "a close-up follows the work list, and ends when that's empty" {
  var viewer = Viewer.new(survey_of(short_line), with_findings)
  expect viewer.press("\t\r").contains("#2 S–A") and viewer.press("o").contains("#1 B–C")

  for key in ["o", "\r", "x", "p", "c", down, end] {
    screen = viewer.press(key)
    expect screen.contains("It's empty: no span is down or suspect.")
      and not screen.contains("history")
    expect saved("findings.csv") == "pole,status\nA,sound\nC,sound\n"
      and selected_in(edit viewer) is none
  }

  expect viewer.press("\t\r").contains("#1 B–C")
}

test "n brings back the ranking only for a span that's outside the work list" {
  (moves, name, is_listed) = each(("aa", "S–A", true), ("dd", "B–C", false))
  var viewer = Viewer.new(survey_of(short_line), with_findings)
  expect viewer.press("\t{moves}n").contains("Work list") == is_listed
  expect selected_in(edit viewer) == name
}

test "a search that finds several poles or none says so, and changes nothing else" {
  (typed, words) = each(
    ("7", "17 poles match"),
    ("East", "No pole matches"),
    ("qx", "No pole matches"),
    ("?/]m+wnptu", "No pole matches"),
  )
  var viewer = Viewer.new(sample_survey(), with_findings)
  before = viewer.press(each("{down}", "\t{down}"))
  expect viewer.press("/{typed}\t{down}").contains("\nFind pole: {typed}")

  after = viewer.press("\r")
  expect after.ends_with("\n{words} \"{typed}\"") and after.lines()[..23] == before.lines()[..23]
  expect viewer.press("{down}{up}") == before and viewer.state.selected_row() == 1
  expect not viewer.session.has_quit() and Fs.files.is_empty()
}

// `first` is a way to write San Jose-1.
fn start_in_town(first: Str) -> Viewer {
  var rows: List<Text> = ["S,,13.58,124.2,,0"]
  names = [first, "Upper San Jose-1", "Pen\u{303}a-1", "La Pen\u{303}a-1", "Pole 2", "Pole 22"]
  for i, name in names { rows.push("{name},S,13.58{i + 1},124.2,{200 - 20 * i},1") }
  Viewer.new(sample_survey(rows: rows), with_findings)
}

test "a name that's typed with the space bar finds its pole, whatever blanks the file has" {
  first = each("San\u{a0}Jose-1", "San  Jose-1", "San Jose-1\u{200b}")
  var viewer = start_in_town(first)
  _ = viewer.press("/San Jose-1\rx")
  expect saved("findings.csv") == "pole,status\n{first},down\n"
  for typed in ["san jose-1", "2"] {
    expect viewer.press("/{typed}\r").ends_with("\n2 poles match \"{typed}\"")
  }
}

test "the ñ key finds an ñ in two parts, and a leading blank counts in an ending" {
  (typed, name) =
    each(("Peña-1", "Pen\u{303}a-1"), ("a peña-1", "La Pen\u{303}a-1"), (" 2", "Pole 2"))
  var viewer = start_in_town("San\u{a0}Jose-1")
  expect viewer.press("/{typed}\rx").ends_with("\nMarked down: S–{name}")
}

test "blanks around a whole name are ignored" {
  var viewer = Viewer.new(sample_survey(), with_findings)
  _ = viewer.press("/{each("A6 ", " A6", " A6 ")}\r")
  expect selected_in(edit viewer) == "A5–A6"
}

test "a blank after an ending is ignored, but one before it has to match" {
  var viewer = Viewer.new(sample_survey(), with_both_options)
  expect viewer.press("/ a6\r").ends_with("\nNo pole matches \" a6\"")
  _ = viewer.press("/a6 \r")
  expect selected_in(edit viewer) == "A5–A6"
}

test "names that only show as what's typed all match, unless a pole really has that name" {
  var rows: List<Text> = [
    "S,,13.58,124.2,,0", "P\x011,S,13.581,124.2,100,1", "P\x021,S,13.582,124.2,150,1",
  ]
  var viewer = Viewer.new(sample_survey(rows: rows), with_both_options)
  expect viewer.press("/P?1\r").ends_with("\n2 poles match \"P?1\"")

  rows.push("P?1,S,13.583,124.2,200,1")
  viewer = Viewer.new(sample_survey(rows: rows), with_both_options)
  expect selected_pole(viewer) != "P?1"
  _ = viewer.press("/P?1\r")
  expect selected_pole(viewer) == "P?1"
}

test "an empty or blank search just cancels" {
  var viewer = Viewer.new(sample_survey(), with_findings)
  before = viewer.press(down)
  expect viewer.press("/{each("", " ", "\u{a0}\u{200b} ")}\r") == before
  expect viewer.state.selected_row() == 1
}

type Letters = List<Letter> where it.size <= 4

// A source feeds each of these poles, and Z, whose span is selected.
fn start_with_poles(names: [Text]) -> Viewer {
  rows = names.map(name => "\"{name}\",S,40.001,10,99,1")
  Viewer.new(
    survey_of("S,,40,10,,0\nZ,S,40.002,10,99,2\n{rows.join("\n")}"),
    with_findings,
    (200, 12),
  )
}

fn selected_pole(viewer: Viewer) -> Text {
  viewer.survey.ends(viewer.state.selected_load(viewer.survey)).1.name
}

test "however names are written and typed, a search goes by how they look" (
  any_names: [Letters; 4],
  skipped: u8,
) {
  // With only four kinds of letter, and a 1 after them, names often share an ending.
  drawn =
    any_names.map(letters => letters.map(letter => Letter { ..letter, kind: letter.kind % 4 }))
  var poles = Map<Text, Text>()
  for letters in drawn {
    poles[plainly(letters, "1")] = (spelled(letters, letter => letter.ways.0) + "1").trim()
  }

  var viewer = start_with_poles(poles.values())
  for letters in drawn {
    part = letters[skipped % (letters.size + 1)..]
    (name, typed) = (plainly(part, "1"), spelled(part, letter => letter.ways.1) + "1")
    ending = (if spelled(part, _ => 0).starts_with(" ") { " " } else { "" }) + name.lower_ascii()
    found = poles.keys().filter(look => {
      if poles.has(name) { look == name } else { look.lower_ascii().ends_with(ending) }
    })

    screen = viewer.press("/Z\r/{typed}{" ".repeat(letters.size % 2)}\r")
    expect selected_pole(viewer) == if found is [look] { poles[look] } else { "Z" }
    if found.size > 1 { expect screen.contains("\n{found.size} poles match") }
  }
}

type Kinds = List<u8> where it.size <= 4

test "a whole name that's read off the screen finds its pole, and no longer one" (kinds: Kinds) {
  oddities = "a ?\u{a0}\u{200b}\u{303}風\t\n\x01\u{96}\u{2028}\u{202e}\u{fff9}".char_list()
  name = "P{kinds.map(kind => "{oddities[kind % oddities.size]}").join("")}1"
  var viewer = start_with_poles([name])
  row = viewer.press("").cut_text("│2 S–").1 else panic("it isn't listed")
  shown = "{row.cut('1').0}1"

  viewer = start_with_poles([name, "Upper {shown}"])
  _ = viewer.press("/{shown}\r")
  expect selected_pole(viewer) == name
}

test "the end of a name finds a pole that has a utility's prefix, even without the option" {
  screen = frame_after("/c1\r\r", sample_survey(rows: helpers.prefixed_poles())).text()
  expect screen.contains("│to FICELCO-F2-VIRAC-C1 ")
}

test "in a search, Backspace edits and Esc cancels, and neither leaves a close-up" {
  var viewer = Viewer.new(survey_of(short_line), with_findings)
  before = viewer.press("\r")
  expect viewer.press("/A\x1b") == before
  expect viewer.press("/\x7fAñ\x7f\x7fb\r").contains("#3 A–B")
}

test "finding a span in the work list keeps that list, and gives it the keys back" {
  var viewer = Viewer.new(sample_survey(), with_findings)
  expect work_on(viewer.press("\t/b2\r{down}")) == first_work
    and selected_in(edit viewer) == "D28–D29"
}

fn saved_sheet() -> Text { io.read_text("sheet.txt") }

// Returns each span's names, place, numbers and status, without their labels, and then the total.
fn facts_on_sheet() -> List<Text> {
  labels = "From to at Estimated crosswind km/h rated load Status: with customer customers"
  page = saved_sheet()
  blocks = page.split_text("\n\n").list()
  spans = blocks[1..blocks.size - 1].map(block => {
    words = block.cut_text(" beyond it").0.words().map(word => word.trim_suffix(","))
    words[1..].filter(word => not labels.words().has(word)).join(" ")
  })

  spans + ["{page.lines().last() else panic("it has a total")}"]
}

const first_sheet: List<Text> = [
  "A5 A6 13.63920 124.30130 197 180 109% suspect 6,109",
  "B1 B2 13.58680 124.16090 190 190 100% suspect 4,107",
  "D28 D29 13.71750 123.66320 191 170 112% suspect 1,773",
  "3 spans, 11,989 customers beyond them",
]

test "e saves the list from the selected span on, in the overview or a close-up" {
  var viewer = Viewer.new(sample_survey(), with_both_options)
  expect viewer.press("\te").ends_with("\nSaved 3 spans on the sheet")
  expect facts_on_sheet() == first_sheet and selected_in(edit viewer) == "A5–A6"

  screen = viewer.press("{down}\re")
  expect screen.contains("Estimated history") and screen.ends_with("\nSaved 2 spans on the sheet")
  expect facts_on_sheet() == first_sheet[1..3] + ["2 spans, 5,880 customers beyond them"]
}

test "a sheet has the findings so far, and u takes back a finding but not the sheet" {
  var viewer = Viewer.new(sample_survey(), with_both_options)
  _ = viewer.press("\troxe")
  facts = facts_on_sheet()
  expect facts[4..] == ["4 spans, 10,115 customers beyond them"]
  for row, (names, ending) in [
    ("B1 B2 ", " down 4,107"),
    ("A16 A17 ", " suspect 2,264"),
    ("C1 C2 ", " suspect 1,971"),
    ("D28 D29 ", " suspect 1,773"),
  ] {
    expect facts[row].starts_with(names) and facts[row].ends_with(ending)
  }

  page = saved_sheet()
  expect viewer.press("u").contains(" 190/190 100%! 4,107 ") and saved_sheet() == page
}

test "at the end of the ranking, a sheet has one span" {
  var viewer = Viewer.new(sample_survey(), with_both_options)
  expect viewer.press("{end}e").ends_with("\nSaved 1 span on the sheet")
  expect facts_on_sheet()
    == ["B6 B7 13.61600 124.07550 36 190 18% unchecked 3,200", "1 span, 3,200 customers beyond it"]
}

test "a sheet has ten spans at most, with names that the list has no room for" {
  prefix = "FICELCO-F2-VIRAC-SAN-ANDRES-"
  var rows: List<Text> = ["S,,13.58,124.2,,0"]
  for i in 1..=12 {
    rows.push("{prefix}{i},S,13.{580 + i},124.2,{100 + 10 * i},{i}")
  }

  var viewer = Viewer.new(sample_survey(rows: rows), with_both_options)
  for (keys, first, last, total) in [
    ("e", 1, 10, "10 spans, 55 customers beyond them"),
    ("{down.repeat(4)}e", 5, 12, "8 spans, 68 customers beyond them"),
  ] {
    _ = viewer.press(keys)
    facts = facts_on_sheet()
    for i in first..=last {
      expect facts[i - first].starts_with("S {prefix}{i} 13.{580 + i}00 ")
    }

    expect facts[last - first + 1] == total
  }
}

test "an empty work list has nothing to save, and leaves the earlier sheet" {
  var viewer = Viewer.new(sample_survey(), with_both_options)
  expect viewer.press("\te{"]".repeat(10)}e")
    .ends_with("\nThe work list is empty, so there's nothing to save")
  expect facts_on_sheet() == first_sheet
}

test "e saves nothing in a search, in the help or without the option" {
  var viewer = Viewer.new(survey_of(short_line), with_both_options)
  expect viewer.press("?e?/e").ends_with("\nFind pole: e")
  expect words_on(frame_after("e", survey_of(short_line)))
    .ends_with("\nThat key needs --sheet FILE on the command line")
  expect Fs.files.is_empty()
}

test "whether or not it can save, e changes only the screen's last row" {
  var viewer = Viewer.new(survey_of(short_line), with_both_options)
  before = viewer.press(each("{down}+dd", "m{end}", "\t\r{screens.left}-w"))
  (room, words) = each((100_000, "Saved "), (0, "Couldn't save the sheet: "))
  Fs.free_bytes = room
  after = viewer.press("e")
  expect after.lines()[..23] == before.lines()[..23] and after.lines()[23].starts_with(words)
}

// A key, which may follow a search for a pole.
data Step { pole: u8?, key: u8 }

type Steps = List<Step> where it.size <= 14

fn survey_and_desk(branches: Branches) -> (Survey, Desk) {
  weather = model.passing_storm(false)
  var lines = Lines.new(weather.home(), branches)

  // These ratings put the loads on both sides of the threshold.
  for edit pole in lines.poles { pole.rating += 70 }
  survey = helpers.survey_under(weather, lines)
  loads = survey.ranked.map(load => {
    span = survey.grid.poles[load.span].name[1..].to_int() else panic("it's named by its number")
    (Size(span), load.percent())
  })

  (survey, Desk { lines, loads, selected: loads[0].0 })
}

// Returns the screen after the step.
fn take_step(edit viewer: Viewer, edit desk: Desk, step: Step) -> Text {
  if step.pole is some(pole) {
    span = 2 + pole % desk.loads.size
    desk.find(span)
    _ = viewer.press("/p{span}\r")
  }

  key = "\txorcpu[]".char_list()[step.key % 9]
  desk.press(key)
  viewer.press("{key}")
}

test "whatever is pressed, the totals, the lists, the selection and the file are the model's" (
  branches: Branches,
  steps: Steps,
) {
  (survey, fresh) = survey_and_desk(branches)
  var viewer = Viewer.new(survey, with_findings), desk = fresh
  for step in steps {
    expect_to_match(take_step(edit viewer, edit desk, step), desk)
    expect selected_in(edit viewer) == desk.selected.map(span => desk.lines.span_name(span))
    expect (saved("findings.csv") else "pole,status\n")
      == "pole,status\n" + desk.rows.map(((span, status)) => "P{span},{status}\n").join("")
  }
}

fn expect_to_match(screen: Str, desk: Desk) {
  (lines, fallen, troubles) = (desk.lines, desk.down(), desk.troubles())
  (out, either) = (lines.cut_off(fallen), lines.cut_off(troubles))
  expect totals_on(screen) == [fallen.size, troubles.size - fallen.size, out, either - out]
  if desk.shows_work_list {
    expect work_on(screen) == desk.list().map(span => {
      (beyond, clears) = (lines.cut_off([span]), lines.clears(span, troubles))
      "{lines.span_name(span)} {beyond.with_commas()}/{clears.with_commas()}"
    })
  } else {
    for position, (span, load) in desk.loads {
      expect screen.lines().any(line => {
        line.contains("│{position + 1} {lines.span_name(span)} ") and line.contains(" {load}%")
      })
    }
  }
}

test "after any keys, a sheet has the model's spans and total, and the screen's numbers" (
  branches: Branches,
  steps: Steps,
) {
  (survey, fresh) = survey_and_desk(branches)
  var viewer = Viewer.new(survey, with_both_options), desk = fresh
  _ = viewer.press("e")
  for step in steps {
    (screen, earlier) = (take_step(edit viewer, edit desk, step), saved_sheet())
    _ = viewer.press("e")
    if desk.selected is none {
      expect saved_sheet() == earlier
    } else {
      expect_sheet_to_match(screen, desk)
    }
  }
}

fn expect_sheet_to_match(screen: Str, desk: Desk) {
  (lines, spans, facts) = (desk.lines, desk.sheet(), facts_on_sheet())
  expect facts[..facts.size - 1] == spans.map(((span, status)) => {
    (name, (north, east)) = (lines.span_name(span), lines.poles[span].place)
    place = "{north.to_fixed(5)} {(if east > 180.0 { east - 360.0 } else { east }).to_fixed(5)}"
    row = screen.cut_text("{name} ").1 else panic("it isn't on the screen")
    [.., winds, load] = row.cut('%').0.words().list() else panic("its row has no load")
    "{name.replace("–", " ")} {place} {winds.replace("/", " ")} {load}% {status} "
      + lines.cut_off([span]).with_commas()
  })

  customers = lines.cut_off(spans.map(span => span.0))
  expect facts[spans.size].starts_with("{spans.size} span")
    and facts[spans.size].contains(", {customers.with_commas()} customer")
}

test "the map that's kept is the one that would be drawn afresh" (keys: Keys) {
  choices = ["x", "o", "p", "u", "]]", "\t", "\r", "\x1b", down, screens.left.repeat(4), "m", "d"]
  var viewer = Viewer.new(survey_of(short_line), with_findings)
  _ = viewer.press("++")
  for key in keys {
    kept = screens.cells_of(viewer.frame_after(choices[key % choices.size]))
    viewer.state.picture = none
    expect screens.cells_of(viewer.frame_after("")) == kept
  }
}
