// These check how the lists and the selection follow the keys.
import system { FakeDisk }
import ./helpers { first_work, sample_survey, saved, short_line, survey_of }
import ./model { Branches, Desk }
import ./screens {
  Viewer, down, end, frame_after, selected_in, totals_on, up, with_findings, words_on, work_on,
}
import ./steps { Steps, survey_and_desk, take_step }

with Fs, Disk, FileInfo, FileControl = FakeDisk.new()

test "Tab shows the work list, with or without the option" {
  var viewer = Viewer.new(sample_survey(), with_findings)
  expect totals_on(viewer.press("")) == [0, 18, 0, 11_989]
  expect work_on(viewer.press("\t")) == first_work and selected_in(edit viewer) == "A5–A6"
  _ = viewer.press("q")
  expect viewer.session.has_quit() and Fs.files.is_empty()

  plain = words_on(frame_after("\t", sample_survey()))
  expect work_on(plain) == first_work
  expect plain.lines()[1]
    == "18 of 175 spans suspect (load ≥ 100%) · 11,989 of 24,404 customers beyond them"
}

test "the work list follows each mark, and is the same in the next run" {
  var viewer = Viewer.new(sample_survey(), with_findings), screen = viewer.press("\tx")
  expect totals_on(screen) == [1, 17, 6109, 5880] and work_on(screen) == first_work
  expect screen.contains("│A5–A6 down ↖ 197/180 109%x 6,109 40 ")

  screen = viewer.press("r")
  expect totals_on(screen) == [0, 17, 0, 11_949] and work_on(screen)[0] == "A6–A7 6,069/1,834"
  expect selected_in(edit viewer) == "A6–A7"

  screen = viewer.press("o")
  var next_run = Viewer.new(sample_survey(), with_findings)
  expect next_run.press("").contains("│ 7 A5–A6 repaired ↖ 197/180 ")
  for shown in [screen, next_run.press("\t"), next_run.press("u")] {
    expect totals_on(shown) == [0, 16, 0, 10_115]
    expect work_on(shown)
      == ["B1–B2 4,107/180", "A16–A17 2,264/2,264", "C1–C2 1,971/140", "D28–D29 1,773/70"]
  }

  expect saved("findings.csv") == "pole,status\nA6,repaired\nA7,sound\n"
}

test "Tab keeps the selected span if it can, and a span that leaves the list gives up its row" {
  (keys, name) = each(
    ("{down.repeat(4)}\t", "D28–D29"),
    ("{down}\t", "A5–A6"),
    ("\t{down}\t", "B1–B2"),
    ("\t{down}o", "B4–B5"),
    ("\t{end}]]]", "C3–C4"),
    ("\tm{end}{down}{up}m", "B1–B2"),
  )
  var viewer = Viewer.new(sample_survey(), with_findings)
  _ = viewer.press(keys)
  expect selected_in(edit viewer) == name
}

test "a close-up follows the work list, and ends when that's empty" {
  var viewer = Viewer.new(survey_of(short_line), with_findings)
  expect viewer.press("\t\r").contains("#2 S–A") and viewer.press("o").contains("#1 B–C")

  for key in ["o", "\r", "x", "p", "c", down, end] {
    screen = viewer.press(key)
    expect screen.contains("It's empty: no span is down or suspect.")
      and not screen.contains("history")
    expect saved("findings.csv") == "pole,status\nA,sound\nC,sound\n"
      and selected_in(edit viewer) is none
  }

  expect viewer.press("\t\r").contains("#1 B–C")
}

test "n brings back the ranking only for a span that's outside the work list" {
  (moves, name, is_listed) = each(("aa", "S–A", true), ("dd", "B–C", false))
  var viewer = Viewer.new(survey_of(short_line), with_findings)
  expect viewer.press("\t{moves}n").contains("Work list") == is_listed
  expect selected_in(edit viewer) == name
}

test "whatever is pressed, the totals, the lists, the selection and the file are the model's" (
  branches: Branches,
  steps: Steps,
) {
  (survey, fresh) = survey_and_desk(branches)
  var viewer = Viewer.new(survey, with_findings), desk = fresh
  for step in steps {
    expect_to_match(take_step(edit viewer, edit desk, step), desk)
    expect selected_in(edit viewer) == desk.selected.map(span => desk.lines.span_name(span))
    expect (saved("findings.csv") else "pole,status\n")
      == "pole,status\n" + desk.rows.map(((span, status)) => "P{span},{status}\n").join("")
  }
}

fn expect_to_match(screen: Str, desk: Desk) {
  (lines, fallen, troubles) = (desk.lines, desk.down(), desk.troubles())
  (out, either) = (lines.cut_off(fallen), lines.cut_off(troubles))
  expect totals_on(screen) == [fallen.size, troubles.size - fallen.size, out, either - out]
  if desk.shows_work_list {
    expect work_on(screen) == desk.list().map(span => {
      (beyond, clears) = (lines.cut_off([span]), lines.clears(span, troubles))
      "{lines.span_name(span)} {beyond.with_commas()}/{clears.with_commas()}"
    })
  } else {
    for position, (span, load) in desk.loads {
      expect screen.lines().any(line => {
        line.contains("│{position + 1} {lines.span_name(span)} ") and line.contains(" {load}%")
      })
    }
  }
}
