// These type into the view, with the findings and the sheet on a fake disk.
import system { FakeDisk }
import ./helpers { first_work, sample_survey, saved, short_line, survey_of }
import ./model { Branches, Desk, Lines }
import ./screens {
  Keys, Viewer, down, end, frame_after, selected_in, totals_on, up, with_both_options,
  with_findings, words_on, work_on,
}

with Fs, Disk, FileInfo, FileControl = FakeDisk.new()

test "Tab shows the work list, with or without the option" {
  var viewer = Viewer.new(sample_survey(), with_findings)
  expect totals_on(viewer.press("")) == [0, 18, 0, 11_989]
  expect work_on(viewer.press("\t")) == first_work and selected_in(edit viewer) == "A5–A6"
  _ = viewer.press("q")
  expect viewer.session.has_quit() and Fs.files.is_empty()

  plain = words_on(frame_after("\t", sample_survey()))
  expect work_on(plain) == first_work
  expect plain.lines()[1]
    == "18 of 175 spans suspect (load ≥ 100%) · 11,989 of 24,404 customers beyond them"
}

test "the work list follows each mark, and is the same in the next run" {
  var viewer = Viewer.new(sample_survey(), with_findings), screen = viewer.press("\tx")
  expect totals_on(screen) == [1, 17, 6109, 5880] and work_on(screen) == first_work
  expect screen.contains("│A5–A6 down ↖ 197/180 109%x 6,109 40 ")

  screen = viewer.press("r")
  expect totals_on(screen) == [0, 17, 0, 11_949] and work_on(screen)[0] == "A6–A7 6,069/1,834"
  expect selected_in(edit viewer) == "A6–A7"

  screen = viewer.press("o")
  var next_run = Viewer.new(sample_survey(), with_findings)
  expect next_run.press("").contains("│ 7 A5–A6 repaired ↖ 197/180 ")
  for shown in [screen, next_run.press("\t"), next_run.press("u")] {
    expect totals_on(shown) == [0, 16, 0, 10_115]
    expect work_on(shown)
      == ["B1–B2 4,107/180", "A16–A17 2,264/2,264", "C1–C2 1,971/140", "D28–D29 1,773/70"]
  }

  expect saved("findings.csv") == "pole,status\nA6,repaired\nA7,sound\n"
}

test "Tab keeps the selected span if it can, and a span that leaves the list gives up its row" {
  (keys, name) = each(
    ("{down.repeat(4)}\t", "D28–D29"),
    ("{down}\t", "A5–A6"),
    ("\t{down}\t", "B1–B2"),
    ("\t{down}o", "B4–B5"),
    ("\t{end}]]]", "C3–C4"),
    ("\tm{end}{down}{up}m", "B1–B2"),
  )
  var viewer = Viewer.new(sample_survey(), with_findings)
  _ = viewer.press(keys)
  expect selected_in(edit viewer) == name
}

test "a close-up follows the work list, and ends when that's empty" {
  var viewer = Viewer.new(survey_of(short_line), with_findings)
  expect viewer.press("\t\r").contains("#2 S–A") and viewer.press("o").contains("#1 B–C")

  for key in ["o", "\r", "x", "p", "c", down, end] {
    screen = viewer.press(key)
    expect screen.contains("It's empty: no span is down or suspect.")
      and not screen.contains("history")
    expect saved("findings.csv") == "pole,status\nA,sound\nC,sound\n"
      and selected_in(edit viewer) is none
  }

  expect viewer.press("\t\r").contains("#1 B–C")
}

test "n brings back the ranking only for a span that's outside the work list" {
  (moves, name, is_listed) = each(("aa", "S–A", true), ("dd", "B–C", false))
  var viewer = Viewer.new(survey_of(short_line), with_findings)
  expect viewer.press("\t{moves}n").contains("Work list") == is_listed
  expect selected_in(edit viewer) == name
}

fn saved_sheet() -> Text { io.read_text("sheet.txt") }

// Returns each span's names, place, numbers and status, without their labels, and then the total.
fn facts_on_sheet() -> List<Text> {
  labels = "From to at Estimated crosswind km/h rated load Status: with customer customers"
  page = saved_sheet()
  blocks = page.split_text("\n\n").list()
  spans = blocks[1..blocks.size - 1].map(block => {
    words = block.cut_text(" beyond it").0.words().map(word => word.trim_suffix(","))
    words[1..].filter(word => not labels.words().has(word)).join(" ")
  })

  spans + ["{page.lines().last() else panic("it has a total")}"]
}

const first_sheet: List<Text> = [
  "A5 A6 13.63920 124.30130 197 180 109% suspect 6,109",
  "B1 B2 13.58680 124.16090 190 190 100% suspect 4,107",
  "D28 D29 13.71750 123.66320 191 170 112% suspect 1,773",
  "3 spans, 11,989 customers beyond them",
]

test "e saves the list from the selected span on, in the overview or a close-up" {
  var viewer = Viewer.new(sample_survey(), with_both_options)
  expect viewer.press("\te").ends_with("\nSaved 3 spans on the sheet")
  expect facts_on_sheet() == first_sheet and selected_in(edit viewer) == "A5–A6"

  screen = viewer.press("{down}\re")
  expect screen.contains("Estimated history") and screen.ends_with("\nSaved 2 spans on the sheet")
  expect facts_on_sheet() == first_sheet[1..3] + ["2 spans, 5,880 customers beyond them"]
}

test "a sheet has the findings so far, and u takes back a finding but not the sheet" {
  var viewer = Viewer.new(sample_survey(), with_both_options)
  _ = viewer.press("\troxe")
  facts = facts_on_sheet()
  expect facts[4..] == ["4 spans, 10,115 customers beyond them"]
  for row, (names, ending) in [
    ("B1 B2 ", " down 4,107"),
    ("A16 A17 ", " suspect 2,264"),
    ("C1 C2 ", " suspect 1,971"),
    ("D28 D29 ", " suspect 1,773"),
  ] {
    expect facts[row].starts_with(names) and facts[row].ends_with(ending)
  }

  page = saved_sheet()
  expect viewer.press("u").contains(" 190/190 100%! 4,107 ") and saved_sheet() == page
}

test "at the end of the ranking, a sheet has one span" {
  var viewer = Viewer.new(sample_survey(), with_both_options)
  expect viewer.press("{end}e").ends_with("\nSaved 1 span on the sheet")
  expect facts_on_sheet()
    == ["B6 B7 13.61600 124.07550 36 190 18% unchecked 3,200", "1 span, 3,200 customers beyond it"]
}

test "a sheet has ten spans at most, with names that the list has no room for" {
  prefix = "FICELCO-F2-VIRAC-SAN-ANDRES-"
  var rows: List<Text> = ["S,,13.58,124.2,,0"]
  for i in 1..=12 {
    rows.push("{prefix}{i},S,13.{580 + i},124.2,{100 + 10 * i},{i}")
  }

  var viewer = Viewer.new(sample_survey(rows: rows), with_both_options)
  for (keys, first, last, total) in [
    ("e", 1, 10, "10 spans, 55 customers beyond them"),
    ("{down.repeat(4)}e", 5, 12, "8 spans, 68 customers beyond them"),
  ] {
    _ = viewer.press(keys)
    facts = facts_on_sheet()
    for i in first..=last {
      expect facts[i - first].starts_with("S {prefix}{i} 13.{580 + i}00 ")
    }

    expect facts[last - first + 1] == total
  }
}

test "an empty work list has nothing to save, and leaves the earlier sheet" {
  var viewer = Viewer.new(sample_survey(), with_both_options)
  expect viewer.press("\te{"]".repeat(10)}e")
    .ends_with("\nThe work list is empty, so there's nothing to save")
  expect facts_on_sheet() == first_sheet
}

test "e saves nothing in a search, in the help or without the option" {
  var viewer = Viewer.new(survey_of(short_line), with_both_options)
  expect viewer.press("?e?/e").ends_with("\nFind pole: e")
  expect words_on(frame_after("e", survey_of(short_line)))
    .ends_with("\nThat key needs --sheet FILE on the command line")
  expect Fs.files.is_empty()
}

test "whether or not it can save, e changes only the screen's last row" {
  var viewer = Viewer.new(survey_of(short_line), with_both_options)
  before = viewer.press(each("{down}+dd", "m{end}", "\t\r{screens.left}-w"))
  (room, words) = each((100_000, "Saved "), (0, "Couldn't save the sheet: "))
  Fs.free_bytes = room
  after = viewer.press("e")
  expect after.lines()[..23] == before.lines()[..23] and after.lines()[23].starts_with(words)
}

// A key, which may follow a search for a pole.
data Step { pole: u8?, key: u8 }

type Steps = List<Step> where it.size <= 14

fn survey_and_desk(branches: Branches) -> (Survey, Desk) {
  weather = model.passing_storm(false)
  var lines = Lines.new(weather.home(), branches)

  // These ratings put the loads on both sides of the threshold.
  for edit pole in lines.poles { pole.rating += 70 }
  survey = helpers.survey_under(weather, lines)
  loads = survey.ranked.map(load => {
    span = survey.grid.poles[load.span].name[1..].to_int() else panic("it's named by its number")
    (Size(span), load.percent())
  })

  (survey, Desk { lines, loads, selected: loads[0].0 })
}

// Returns the screen after the step.
fn take_step(edit viewer: Viewer, edit desk: Desk, step: Step) -> Text {
  if step.pole is some(pole) {
    span = 2 + pole % desk.loads.size
    desk.find(span)
    _ = viewer.press("/p{span}\r")
  }

  key = "\txorcpu[]".char_list()[step.key % 9]
  desk.press(key)
  viewer.press("{key}")
}

test "whatever is pressed, the totals, the lists, the selection and the file are the model's" (
  branches: Branches,
  steps: Steps,
) {
  (survey, fresh) = survey_and_desk(branches)
  var viewer = Viewer.new(survey, with_findings), desk = fresh
  for step in steps {
    expect_to_match(take_step(edit viewer, edit desk, step), desk)
    expect selected_in(edit viewer) == desk.selected.map(span => desk.lines.span_name(span))
    expect (saved("findings.csv") else "pole,status\n")
      == "pole,status\n" + desk.rows.map(((span, status)) => "P{span},{status}\n").join("")
  }
}

fn expect_to_match(screen: Str, desk: Desk) {
  (lines, fallen, troubles) = (desk.lines, desk.down(), desk.troubles())
  (out, either) = (lines.cut_off(fallen), lines.cut_off(troubles))
  expect totals_on(screen) == [fallen.size, troubles.size - fallen.size, out, either - out]
  if desk.shows_work_list {
    expect work_on(screen) == desk.list().map(span => {
      (beyond, clears) = (lines.cut_off([span]), lines.clears(span, troubles))
      "{lines.span_name(span)} {beyond.with_commas()}/{clears.with_commas()}"
    })
  } else {
    for position, (span, load) in desk.loads {
      expect screen.lines().any(line => {
        line.contains("│{position + 1} {lines.span_name(span)} ") and line.contains(" {load}%")
      })
    }
  }
}

test "after any keys, a sheet has the model's spans and total, and the screen's numbers" (
  branches: Branches,
  steps: Steps,
) {
  (survey, fresh) = survey_and_desk(branches)
  var viewer = Viewer.new(survey, with_both_options), desk = fresh
  _ = viewer.press("e")
  for step in steps {
    (screen, earlier) = (take_step(edit viewer, edit desk, step), saved_sheet())
    _ = viewer.press("e")
    if desk.selected is none {
      expect saved_sheet() == earlier
    } else {
      expect_sheet_to_match(screen, desk)
    }
  }
}

fn expect_sheet_to_match(screen: Str, desk: Desk) {
  (lines, spans, facts) = (desk.lines, desk.sheet(), facts_on_sheet())
  expect facts[..facts.size - 1] == spans.map(((span, status)) => {
    (name, (north, east)) = (lines.span_name(span), lines.poles[span].place)
    place = "{north.to_fixed(5)} {(if east > 180.0 { east - 360.0 } else { east }).to_fixed(5)}"
    row = screen.cut_text("{name} ").1 else panic("it isn't on the screen")
    [.., winds, load] = row.cut('%').0.words().list() else panic("its row has no load")
    "{name.replace("–", " ")} {place} {winds.replace("/", " ")} {load}% {status} "
      + lines.cut_off([span]).with_commas()
  })

  customers = lines.cut_off(spans.map(span => span.0))
  expect facts[spans.size].starts_with("{spans.size} span")
    and facts[spans.size].contains(", {customers.with_commas()} customer")
}

test "the map that's kept is the one that would be drawn afresh" (keys: Keys) {
  choices = ["x", "o", "p", "u", "]]", "\t", "\r", "\x1b", down, screens.left.repeat(4), "m", "d"]
  var viewer = Viewer.new(survey_of(short_line), with_findings)
  _ = viewer.press("++")
  for key in keys {
    kept = screens.cells_of(viewer.frame_after(choices[key % choices.size]))
    viewer.state.picture = none
    expect screens.cells_of(viewer.frame_after("")) == kept
  }
}
