import system { FakeDisk }
import ./geo
import ./helpers { sample_survey, short_line, survey_of }
import ./screens {
  Viewer, down, end, frame_after, home, left, page_down, page_up, right, screen_after, up,
  with_both_options, with_findings, words_on,
}

with Fs, Disk, FileInfo, FileControl = FakeDisk.new()

test "Down selects the next span" {
  expect ui.highlighted_text(frame_after(down, survey_of(short_line))).contains("S–A")
}

// Returns the rank of the span that's selected after these keys, on a line of 25 spans.
fn rank_after(keys: Str) -> Int {
  spans = List.filled_by(25, i => "P{i + 1},P{i},0.6,125.{(i + 1).zero_pad(3)},{50 + i},1")
  survey = survey_of("P0,,0.6,125,,0\n{spans.join("\n")}")
  var viewer = Viewer.new(survey)
  _ = viewer.frame_after(keys)
  viewer.state.selected_position() + 1
}

test "the keys that select a span work whether or not the ranking is on the screen" {
  start = each("", "m", "\r", "\rm")
  expect rank_after("{start}{end}") == 25 and rank_after("{start}{end}{home}") == 1
  expect rank_after("{start}{end}{down}{up}") == 24 and rank_after("{start}{up}{down}") == 2
  expect rank_after("{start}{page_down.repeat(3)}") == 25
  expect rank_after("{start}{end}{page_up.repeat(3)}") == 1
}

test "while the ranking is hidden, a page is ten spans" {
  start = each("m", "\r")
  expect rank_after("{start}{page_down}") == 11 and rank_after("{start}{end}{page_up}") == 15
}

test "a close-up that has no room for the ranking follows End to the last span" {
  screen = screen_after("\r{end}")
  expect screen.contains("#3 A–B") and not screen.contains("Est/rated")
}

test "the map gives the peak wind at its middle, as it moves" {
  expect screen_after("").contains("+ est. 100 km/h 0.600°N 125.001°E")
  expect screen_after("tsl") == screen_after("")

  // The table gives 187.51 km/h here.
  expect screen_after("-".repeat(12) + "sss").contains("+ est. 188 km/h 0.250°N 125.001°E")
}

test "a source that feeds nothing is left out when the map is fitted" {
  keys = each("", "t", "tl")
  rows = each("T,,0,0,,0\n{short_line}", "{short_line}\nT,,0,0,,0")
  expect words_on(frame_after(keys, survey_of(rows))) == screen_after(keys)
}

test "m gives the map the whole width, and gives the ranking back" {
  expect not screen_after("m").contains("Est/rated") and screen_after("mm") == screen_after("")
}

test "= zooms as + does, and in the overview, Left, Right and Esc change nothing" {
  (keys, same_keys) = each(("=", "+"), (left, ""), (right, ""), ("\x1b", ""))
  shown = [keys, same_keys].map(typed => {
    var viewer = Viewer.new(sample_survey(), with_both_options)
    screens.cells_of(viewer.frame_after(typed))
  })

  expect shown[0] == shown[1]
}

test "the map has the lines, and when it's close enough, the poles and each span's wind" {
  map = screen_after("m++")
  for part in ["■S", "●A", "●B", "●C", "←", "↙", "⣿"] { expect map.contains(part) }

  far = screen_after("mt")
  expect far.contains("○") and far.contains("←") and not far.contains("●")
}

test "Enter zooms to the span, and says what the wind did and who's beyond it" {
  screen = screen_after("\r")
  for line in [
    "#1 B–C",
    "Suspect: est. 196% of its rating",
    "Est. crosswind 98 km/h, rated 50",
    "at 3 Nov 03:09, pushing it W",
    "in a wind of 99 km/h ← from the E",
    "4,000 customers beyond it",
    "1 suspect span nearer the source",
    "Runs S for 222 m",
  ] {
    expect screen.contains(line)
  }
}

test "Enter says what the wind did even if the ranking was hidden" {
  expect screen_after("m\r") == screen_after("\r")
}

test "a close-up moves on with the selection, and Esc brings the map back as it was" {
  expect screen_after("\r{down}{down}{down}").contains("Not suspect: est. 83% of its rating")
  expect screen_after("-d\r{down}+w{each("\x1b", "\x7f")}") == screen_after("-d{down}")
}

test "the history starts at the peak, and Left and Right step through the storm" {
  expect screen_after("\r").contains("3 Nov 03:09 est. 99 km/h ← from the E, 98 km/h across")
  expect screen_after("\r{left}{right}") == screen_after("\r")
  expect screen_after("\r{left.repeat(4)}")
    .contains("3 Nov 02:09 est. 68 km/h ↓ from the N, 18 km/h across")
  expect screen_after("\r{right.repeat(20)}").contains("3 Nov 06:00 est. 0 km/h, 0 km/h across")
}

test "the chart shows the rating, and the wind turning as the storm goes by" {
  screen = screen_after("\r")
  expect screen.contains("│ 50 ┄┄┄") and screen.contains("3 Nov 00:00 3 Nov 06:00 UTC")

  arrows =
    screen.lines().first_where(line => line.starts_with("│wind")) else panic("there's no row")
  var turns = arrows.char_list().filter(char => "↓↙←↖↑↗→↘".char_list().has(char))
  turns.dedup()
  expect turns == ['↓', '↙', '←', '↖']
}

test "n selects the span that's nearest the middle of the map" {
  for (moves, name) in [("aa", "S–A"), ("dd", "B–C"), ("w", "A–B")] {
    expect ui.highlighted_text(frame_after("{moves}n", survey_of(short_line))).contains(name)
  }
}

test "n doesn't select a span that only points at the middle of the map" {
  survey = survey_of("S,,0,125,,0\nA,S,0,125.001,1,1\nB,A,0.02,125.001,1,1\nC,B,0.02,125.002,1,1")
  expect survey.name(survey.ranked[survey.nearest(geo.point(0.0001, 125.01))]) == "A–B"
}

test "the map follows the selection only when it's out of sight" {
  expect screen_after("d{down}").contains("0.600°N 125.002°E")
  expect screen_after("{"d".repeat(20)}{down}").contains("0.600°N 125.000°E")
}

test "? opens the help, and Esc closes it" {
  expect screen_after("?").contains("step through that history")
  expect screen_after("\r?\x1b") == screen_after("\r")
}

test "the help explains the findings, the work list and finding a pole" {
  page = screen_after("?") + screen_after("?{page_down}") + screen_after("?{end}")
  for part in ["--findings FILE", "o x r c", "patrol", "undo", "find a pole", "×× down", "Clears"] {
    expect page.contains(part)
  }
}

test "the key hints point to Tab, / and the help, and with the option, to the keys that mark" {
  keys = each("", "\r")
  var viewer = Viewer.new(survey_of(short_line), with_findings)
  expect viewer.press(keys).ends_with(" Tab work list / find oxrcp mark u undo ? help q quit")
  expect viewer.press("\t").contains(" Tab ranking / find ")

  plain = screen_after(keys)
  expect plain.contains(" Tab work list / find ") and plain.ends_with(" ? help q quit")
  expect not plain.contains("undo")
}

test "the help explains the sheet, and with the option, so do the key hints" {
  page = screen_after("?") + screen_after("?{page_down}")
  expect page.contains("--sheet FILE") and page.contains("e save the selected span")

  keys = each("", "\r")
  var viewer = Viewer.new(survey_of(short_line), with_findings, (100, 24))
  expect not viewer.press(keys).contains("e sheet")
  viewer = Viewer.new(survey_of(short_line), with_both_options, (100, 24))
  expect viewer.press(keys).contains(" u undo e sheet ")
}

test "without color, the map has contours and numbers" {
  var viewer = Viewer.new(survey_of(short_line), has_color: false)
  screen = viewer.frame_after("mt").text()
  expect screen.contains("··120··") and not screen.contains("▀")
  expect screen.contains("Est. peak wind in km/h, with a contour every 25")

  // All along the track the wind is 200 km/h, and the dashes mustn't turn that into 2 or 20.
  row = screen.lines().first_where(line => line.contains("○")) else panic("there's no track")
  expect not row.replace("200", "").bytes.any(byte => byte.is_digit())
}

const every_key = [
  "\r",
  "\x1b",
  up,
  down,
  left,
  right,
  home,
  end,
  page_up,
  page_down,
  "w",
  "a",
  "s",
  "d",
  "+",
  "-",
  "l",
  "t",
  "m",
  "n",
  "[",
  "]",
  "?",
  "\t",
  "x",
  "/",
]

// The lines are an ordinary one, one that's out of the storm's reach and one that rings the Earth.
const odd_lines = [
  short_line,
  "S,,90,0,,0\nA,S,89.999998,0,1,4294967295\nB,A,89.99,170,2000,4294967295",
  "S,,0,125,,0\nA,S,0,125.001,1,1\nT,,0,-55,,0\nB,T,0.001,-55,1,1\nU,,-90,0,,0",
]

type Presses = List<(u8, u8)> where it.size <= 8

test "whatever is pressed, on a screen of any size, the winds are labeled as estimates" (
  presses: Presses,
  line: u8,
  size: (u8, u8),
  has_color: Bool,
) {
  survey = survey_of(odd_lines[line % odd_lines.size])
  (columns, rows) = (Int(size.0) % 90 + 1, Int(size.1) % 30 + 1)
  var viewer = Viewer.new(survey, size: (columns, rows), has_color: has_color)
  for (key, repeats) in presses {
    for _ in 0..=repeats % 3 { viewer.session.send_keys(every_key[key % every_key.size]) }
    expect is_labeled(viewer.frame_after(""))
  }
}

// A screen that doesn't say it's an estimate may have no number and no arrow on it.
fn is_labeled(frame: tui.Frame) -> Bool {
  text = frame.text()
  text.starts_with(" ESTIMATE")
    or not text.char_list().any(char => char.is_digit() or "↓↙←↖↑↗→↘".char_list().has(char))
}

test "a screen that's too narrow for the label shows no wind" {
  frame = frame_after(each("", "m", "\r", "?"), survey_of(short_line), (each(1..=12), 24))
  expect is_labeled(frame)
}

// These last a millisecond, last 10,000 years, stand still over a span, and are as large and as
// strong as a track may be.
const odd_tracks = [
  "2026-11-03 00:00:00,0,125.2,200,20\n2026-11-03 00:00:00.001,0,124.8,200,20",
  "0000-01-01T23:00+23:00,0,128,200,20\n9999-12-31T23:59Z,0,122,200,20",
  "2026-11-03 00:00,0.6,125,200,0.1\n2026-11-03 06:00,0.6,125,200,0.1",
  "2026-11-03 00:00,90,0,1000,10000\n2026-11-09 00:00,-89,0,1000,10000",
]

test "a history can be stepped to each end under any track" {
  survey = survey_of(short_line, odd_tracks[each(0..odd_tracks.size)], "0,200\n1,200\n9,10")
  keys = "\r{each("", left.repeat(30), right.repeat(30))}t"
  screen = frame_after(keys, survey, (60, 24)).text()
  expect screen.starts_with(" ESTIMATE") and screen.contains("▲")
}

test "the map can be zoomed and moved as far as it goes" {
  survey = survey_of(odd_lines[each(0, 1, 2)])
  keys = "{each("", "\r", "t")}m{each("+", "-").repeat(40)}{each("w", "s", "d").repeat(12)}n"
  expect frame_after(keys, survey, (40, 16)).text().contains("+ est. ")
}
