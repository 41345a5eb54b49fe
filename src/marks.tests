// These press the keys that mark a span or a patrol, with the findings on a fake disk.
import io
import system { FakeDisk }
import extra/term_ui as ui
import ./helpers { findings_file, sample_survey, saved, short_line, survey_of }
import ./screens {
  Viewer, down, end, frame_after, selected_in, totals_on, up, with_findings, words_on, work_on,
}

with Fs, Disk, FileInfo, FileControl = FakeDisk.new()

test "each key marks the selected span and saves it, in the overview or a close-up" {
  var viewer = Viewer.new(survey_of(short_line), with_findings)
  expect viewer.press("{each("", "m", "\r")}{down}c").ends_with("\nAlready unchecked: S–A")
  expect saved("findings.csv") is none
  for (key, word, status, totals) in [
    ("x", "down", "down", [1, 1, 4320, 0]),
    ("r", "repaired", "repaired", [0, 1, 0, 4000]),
    ("c", "unchecked", "", [0, 2, 0, 4320]),
    ("o", "sound", "sound", [0, 1, 0, 4000]),
  ] {
    screen = viewer.press(key)
    expect totals_on(screen) == totals and screen.ends_with("\nMarked {word}: S–A")
    expect saved("findings.csv") == "pole,status\nA,{status}\n"
  }

  expect viewer.press(up).ends_with("q quit")
}

test "without the option, the keys for findings only say that they need it" {
  (survey, first) = (survey_of(short_line), each("", "\r"))
  before = words_on(frame_after(first, survey))
  after = words_on(frame_after(first + each("o", "x", "r", "c", "p", "u"), survey))
  expect after.lines()[..23] == before.lines()[..23] and Fs.files.is_empty()
  expect after.ends_with("\nThat key needs --findings FILE on the command line")
}

test "the file keeps its rows' order and its other columns" {
  io.save("findings.csv", "note,status,pole\n\"tree, 2 poles\",down,A6\n,sound,B2\n")
  var viewer = Viewer.new(sample_survey(), with_findings)
  expect totals_on(viewer.press("")) == [1, 16, 6109, 5700]
  expect totals_on(viewer.press("{down.repeat(6)}c{up}{up}x")) == [1, 16, 1773, 10_036]
  expect saved("findings.csv") == "note,status,pole\n\"tree, 2 poles\",,A6\n,sound,B2\n,down,D29\n"
}

test "nothing is saved or marked once something else has changed the file" {
  var viewer = Viewer.new(sample_survey(), with_findings)
  _ = viewer.press("{down.repeat(6)}x")
  io.append_lines("findings.csv", "B2,sound\n")
  screen = viewer.press("{up}{up}x")
  expect screen.contains("\nThe findings file has changed, so nothing was saved.")
  expect totals_on(screen) == [1, 17, 6109, 5880]
    and saved("findings.csv") == "pole,status\nA6,down\nB2,sound\n"
}

test "nothing is marked if the file's folder doesn't exist" {
  var viewer = Viewer.new(sample_survey(), screens.Options { findings: "gone/findings.csv" })
  screen = viewer.press("x")
  expect screen.ends_with("\nCouldn't save, so no finding changed: no such file or folder")
  expect totals_on(screen) == [0, 18, 0, 11_989] and Fs.files.is_empty()
}

test "if the disk fails again while the old file is put back, the screen doesn't say that it was" {
  io.save("findings.csv", findings_file(""))
  var viewer = Viewer.new(survey_of(short_line), with_findings)
  Fs.syncs_before_failure = 1
  screen = viewer.press("x")
  expect screen.contains("\nCouldn't save, though the file may have the change.")
  expect totals_on(screen) == [0, 2, 0, 4320] and saved("findings.csv") == "pole,status\nC,down\n"
}

test "a patrol marks only the unchecked spans on its way, from the source outward" {
  var viewer = Viewer.new(
    survey_of("{short_line}\nD,A,0.603,125,500,1\nE,C,0.597,125.002,500,1"),
    with_findings,
  )
  expect viewer.press("{down}{down}x{up}{up}p")
    .ends_with("\nMarked 2 spans sound, on a patrol to B–C")
  expect saved("findings.csv") == "pole,status\nB,down\nA,sound\nC,sound\n"
}

test "crews report two spans down by name, and then a patrol" {
  var viewer = Viewer.new(sample_survey(), with_findings)
  expect totals_on(viewer.press("{end}/c7\rx")) == [1, 17, 1062, 10_927]
  expect totals_on(viewer.press("/C4\rx")) == [2, 16, 1831, 10_158]

  screen = viewer.press("/C7\rp")
  expect totals_on(screen) == [2, 13, 1831, 8144] and screen.contains("Marked 21 spans sound")
  expect work_on(viewer.press("\t"))
    == ["B1–B2 4,107/180", "A16–A17 2,264/2,264", "C3–C4 1,831/769", "D28–D29 1,773/70"]

  closeup = viewer.press("/C7\r\r")
  expect closeup.contains("#1 C6–C7") and closeup.contains("Found down")
  expect closeup.contains("1 down, 0 suspect spans nearer the source")
  expect totals_on(viewer.press("p")) == [2, 13, 1831, 8144]
  expect totals_on(viewer.press("u")) == [2, 16, 1831, 10_158]
}

test "a span under its rating can be down, at any threshold" {
  var viewer = Viewer.new(sample_survey(), with_findings), screen = viewer.press("\t/G5\r")
  expect not screen.contains("Work list") and selected_in(edit viewer) == "G4–G5"
  expect ui.highlighted_text(viewer.frame_after("")).contains(" 95/180 ")
  expect totals_on(viewer.press("x")) == [1, 18, 3214, 11_989]
  expect work_on(viewer.press("\t")) is [_, _, "G4–G5 3,214/3,214", _]

  screen = viewer.press("]".repeat(10))
  expect totals_on(screen) == [1, 0, 3214, 0] and work_on(screen) == ["G4–G5 3,214/3,214"]
  expect viewer.press("r").contains("It's empty") and totals_on(viewer.press("x")) == [0, 0, 0, 0]
  expect work_on(viewer.press("u")) == ["G4–G5 3,214/3,214"] and selected_in(edit viewer) == "G4–G5"
}
