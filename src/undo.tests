// These press u, with the findings on a fake disk.
import io
import system { FakeDisk }
import ./helpers { findings_file, sample_survey, saved, short_line, survey_of }
import ./screens {
  Keys, Viewer, down, end, selected_in, totals_on, with_both_options, with_findings,
}

with Fs, Disk, FileInfo, FileControl = FakeDisk.new()

test "u puts the file back as it was before each key that changed it, as far as this run's start" {
  io.save("findings.csv", "pole,status,note\nB,,leaning\nC,down,\n")
  var viewer = Viewer.new(survey_of(short_line), with_findings), past = List<(List<Int>, Text?)>()
  for key in ["r", "c", "p", "x"] {
    past.push((totals_on(viewer.press("")), saved("findings.csv")))
    _ = viewer.press(key.repeat(2))
  }

  while past.pop() is some(before) {
    expect (totals_on(viewer.press("u")), saved("findings.csv")) == before
  }

  expect viewer.press("u").ends_with("\nThis run has nothing to undo")
  expect saved("findings.csv") == "pole,status,note\nB,,leaning\nC,down,\n"
}

test "a patrol that marks nothing isn't a step to undo" {
  var viewer = Viewer.new(sample_survey(), with_both_options)
  for (key, message) in [
    ("p", "Marked 23 spans sound, on a patrol to C6–C7"),
    ("p", "Marked 0 spans sound, on a patrol to C6–C7"),
    ("u", "Undid the change to 23 spans, at C6–C7"),
    ("u", "This run has nothing to undo"),
  ] {
    expect viewer.press(key).ends_with("\n{message}")
  }
}

test "a key that couldn't be saved neither adds a step to undo nor uses one up" {
  var viewer = Viewer.new(survey_of(short_line), with_findings)
  marked = totals_on(viewer.press("x"))
  room = Fs.free_bytes
  Fs.free_bytes = 0
  screen = viewer.press(each("u", "p", "r"))
  expect screen.contains("\nCouldn't save") and totals_on(screen) == marked

  Fs.free_bytes = room
  expect totals_on(viewer.press("u")) == [0, 2, 0, 4320]
    and saved("findings.csv") == "pole,status\n"
}

test "the selection stays if u can't save, or has nothing to undo" {
  var viewer = Viewer.new(survey_of(short_line), with_findings)
  before = viewer.press(each("x", "") + each(end, "\t"))
  Fs.free_bytes = 0
  name = selected_in(edit viewer)
  expect viewer.press("u").lines()[..23] == before.lines()[..23]
  expect selected_in(edit viewer) == name and name != "B–C"
}

test "a mark after u corrects the span that was marked, though the work list had moved on" {
  var viewer = Viewer.new(sample_survey(), with_findings)
  screen = viewer.press("\trou")
  expect screen.contains("Work list") and selected_in(edit viewer) == "A6–A7"
  expect screen.ends_with("\nUndid the change to 1 span, at A6–A7")
  expect totals_on(viewer.press("x")) == [1, 16, 6069, 5880]
  expect saved("findings.csv") == "pole,status\nA6,repaired\nA7,down\n"

  for (name, ending) in [("A6–A7", "A6–A7"), ("A5–A6", "A5–A6"), ("A5–A6", "nothing to undo")] {
    expect viewer.press("u").ends_with(ending) and selected_in(edit viewer) == name
  }
}

test "u brings back the ranking for a span that's outside the work list" {
  var viewer = Viewer.new(sample_survey(), with_findings)
  screen = viewer.press("p\tu")
  expect not screen.contains("Work list") and selected_in(edit viewer) == "C6–C7"
  expect totals_on(screen) == [0, 18, 0, 11_989]
  expect screen.ends_with("\nUndid the change to 23 spans, at C6–C7")
}

test "a close-up stays open if u empties the work list" {
  io.save("findings.csv", findings_file("A,sound\nC,sound\n"))
  var viewer = Viewer.new(survey_of(short_line), with_findings)
  screen = viewer.press("x\t\ru")
  expect screen.contains("#1 B–C") and screen.contains("Found sound")
  expect not viewer.press("\x1b").contains("Work list")
}

test "u goes back to each key's span, in the overview or a close-up, and a mark then goes there" (
  keys: Keys,
) {
  choices = ["x", "o", "r", "c", "p", "]]", "\t", "\r", "m", down, "/B\r"]
  io.save("findings.csv", findings_file(""))
  var viewer = Viewer.new(survey_of(short_line), with_findings), poles = List<Text>()
  _ = viewer.press(each("", "\t"))
  for key in keys {
    (before, selected) = (saved("findings.csv"), viewer.state.selected)
    _ = viewer.press(choices[key % choices.size])
    if saved("findings.csv") != before and selected is some(position) {
      poles.push(viewer.survey.ends(viewer.survey.ranked[position]).1.name)
    }
  }

  while poles.pop() is some(pole) {
    was_close = viewer.press("").contains("Estimated history")
    screen = viewer.press("u")
    expect screen.contains("Estimated history") == was_close

    before = saved("findings.csv")
    expect viewer.press("x").ends_with("–{pole}") and screen.ends_with("–{pole}")
    expect io.read_text("findings.csv").contains("\n{pole},down\n")
    if saved("findings.csv") != before { _ = viewer.press("u") }
  }
}
