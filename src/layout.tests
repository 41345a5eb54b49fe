// These look at what a screen keeps when it's short of room.
import system { FakeDisk }
import extra/tui
import ./helpers { sample_rows, sample_survey, survey_of }
import ./screens { Viewer, frame_after, side_of, warning_on, with_both_options }

with Fs, Disk, FileInfo, FileControl = FakeDisk.new()

test "a close-up keeps the ranking once there's room for it below the facts" {
  for (rows, has_ranking) in [(31, false), (32, true)] {
    screen = frame_after("\r", survey_of(helpers.short_line), (80, rows)).text()
    expect screen.contains("Est/rated") == has_ranking
  }
}

// These include the line about the time that's shown.
fn facts_on(frame: tui.Frame) -> List<Text> {
  side_of(frame)
    + frame.text().lines().filter(line => line.contains(" across")).map(line => "{line}")
}

test "the warning displaces no fact of a close-up, however little room the names leave" {
  (near, far) = each((1, 1), (37, 37), (42, 37), (42, 42), (80, 42), (80, 80))
  (source, pole) = ("S".repeat(near), "A".repeat(far))
  rows = "{source},,0.599,125,,0\n{pole},{source},0.601,125,50,{each(1, 1_250_000)}"
  size = (80, each(24, 25, 32))

  // A lone source under the last report brings the warning, and changes no wind.
  plain = frame_after("\r", survey_of(rows), size)
  warned = frame_after("\r", survey_of("{rows}\nT,,0,122,,0"), size)
  expect warning_on(plain) is none
  expect warning_on(warned) == "Track ends 0 km from the lines: winds may be too low"
  expect facts_on(warned) == facts_on(plain) and facts_on(plain).size >= 9
  expect warned.text().lines()[..2] == plain.text().lines()[..2]
  for part in ["▲", "3 Nov 06:00 UTC", "+ est. 100 km/h", "Est. peak wind, km/h"] {
    expect warned.text().contains(part)
  }
}

test "the key hints are left out only when the warning needs their row" {
  (source, pole) = ("S".repeat(42), "A".repeat(42))
  long_names = "{source},,0.599,125,,0\n{pole},{source},0.601,125,50,1"
  expect frame_after("\r", survey_of(long_names), (80, each(8, 12, 24))).text().contains("q quit")

  warned = survey_of("{long_names}\nT,,0,122,,0")
  expect frame_after("\r", warned, (80, 25)).text().contains("q quit")
  expect not frame_after("\r", warned, (80, 24)).text().contains("q quit")
}

// Returns whether a close-up has its last fact, the legend and the key hints.
fn last_parts_on(frame: tui.Frame) -> List<Bool> {
  ["Worst at", "Est. peak wind, km/h", "q quit"].map(part => frame.text().contains(part))
}

test "with findings, a short close-up loses the key hints and then the legend, and keeps its facts" {
  (rows, kept) =
    each((20, [true, true, true]), (19, [true, true, false]), (18, [true, false, false]))
  var viewer = Viewer.new(sample_survey(), with_both_options, (80, rows))
  expect last_parts_on(viewer.frame_after("\r")) == kept
}

test "without findings, a short close-up loses its last fact, unless there's a warning" {
  expect last_parts_on(frame_after("\r", sample_survey(), (80, each(19, 18))))
    == [false, true, true]

  warned = sample_survey(sample_rows("track.csv")[..6])
  expect last_parts_on(frame_after("\r", warned, (80, 20))) == [true, true, false]
}

test "the overview keeps its footer, even with no room for the panels" {
  screen = frame_after("", sample_survey(), (80, each(4..=8)))
  expect last_parts_on(screen) == [false, true, true]
}
