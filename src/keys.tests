import system { FakeDisk }
import ./geo
import ./helpers { sample_survey, short_line, survey_of }
import ./screens {
  Viewer, down, end, frame_after, home, left, page_down, page_up, right, screen_after, up,
  with_both_options, with_findings,
}

with Fs, Disk, FileInfo, FileControl = FakeDisk.new()

test "Down selects the next span" {
  expect ui.highlighted_text(frame_after(down, survey_of(short_line))).contains("S–A")
}

// Returns the rank of the span that's selected after these keys, on a line of 25 spans.
fn rank_after(keys: Str) -> Int {
  spans = List.filled_by(25, i => "P{i + 1},P{i},0.6,125.{(i + 1).zero_pad(3)},{50 + i},1")
  survey = survey_of("P0,,0.6,125,,0\n{spans.join("\n")}")
  var viewer = Viewer.new(survey)
  _ = viewer.frame_after(keys)
  viewer.state.selected_position() + 1
}

test "the keys that select a span work whether or not the ranking is on the screen" {
  start = each("", "m", "\r", "\rm")
  expect rank_after("{start}{end}") == 25 and rank_after("{start}{end}{home}") == 1
  expect rank_after("{start}{end}{down}{up}") == 24 and rank_after("{start}{up}{down}") == 2
  expect rank_after("{start}{page_down.repeat(3)}") == 25
  expect rank_after("{start}{end}{page_up.repeat(3)}") == 1
}

test "while the ranking is hidden, a page is ten spans" {
  start = each("m", "\r")
  expect rank_after("{start}{page_down}") == 11 and rank_after("{start}{end}{page_up}") == 15
}

test "a close-up that has no room for the ranking follows End to the last span" {
  screen = screen_after("\r{end}")
  expect screen.contains("#3 A–B") and not screen.contains("Est/rated")
}

test "m gives the map the whole width, and gives the ranking back" {
  expect not screen_after("m").contains("Est/rated") and screen_after("mm") == screen_after("")
}

test "= zooms as + does, and in the overview, Left, Right and Esc change nothing" {
  (keys, same_keys) = each(("=", "+"), (left, ""), (right, ""), ("\x1b", ""))
  shown = [keys, same_keys].map(typed => {
    var viewer = Viewer.new(sample_survey(), with_both_options)
    screens.cells_of(viewer.frame_after(typed))
  })

  expect shown[0] == shown[1]
}

test "Enter says what the wind did even if the ranking was hidden" {
  expect screen_after("m\r") == screen_after("\r")
}

test "a close-up moves on with the selection, and Esc brings the map back as it was" {
  expect screen_after("\r{down}{down}{down}").contains("Not suspect: est. 83% of its rating")
  expect screen_after("-d\r{down}+w{each("\x1b", "\x7f")}") == screen_after("-d{down}")
}

test "n selects the span that's nearest the middle of the map" {
  for (moves, name) in [("aa", "S–A"), ("dd", "B–C"), ("w", "A–B")] {
    expect ui.highlighted_text(frame_after("{moves}n", survey_of(short_line))).contains(name)
  }
}

test "n doesn't select a span that only points at the middle of the map" {
  survey = survey_of("S,,0,125,,0\nA,S,0,125.001,1,1\nB,A,0.02,125.001,1,1\nC,B,0.02,125.002,1,1")
  expect survey.name(survey.ranked[survey.nearest(geo.point(0.0001, 125.01))]) == "A–B"
}

test "the map follows the selection only when it's out of sight" {
  expect screen_after("d{down}").contains("0.600°N 125.002°E")
  expect screen_after("{"d".repeat(20)}{down}").contains("0.600°N 125.000°E")
}

test "the key hints point to Tab, / and the help, and with the option, to the keys that mark" {
  keys = each("", "\r")
  var viewer = Viewer.new(survey_of(short_line), with_findings)
  expect viewer.press(keys).ends_with(" Tab work list / find oxrcp mark u undo ? help q quit")
  expect viewer.press("\t").contains(" Tab ranking / find ")

  plain = screen_after(keys)
  expect plain.contains(" Tab work list / find ") and plain.ends_with(" ? help q quit")
  expect not plain.contains("undo")
}
