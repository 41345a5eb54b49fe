import ./helpers { short_line, survey_of }
import ./screens { Viewer, down, end, frame_after, home, left, page_down, page_up, right, up }

const every_key = [
  "\r",
  "\x1b",
  up,
  down,
  left,
  right,
  home,
  end,
  page_up,
  page_down,
  "w",
  "a",
  "s",
  "d",
  "+",
  "-",
  "l",
  "t",
  "m",
  "n",
  "[",
  "]",
  "?",
  "\t",
  "x",
  "/",
]

// The lines are an ordinary one, one that's out of the storm's reach and one that rings the Earth.
const odd_lines = [
  short_line,
  "S,,90,0,,0\nA,S,89.999998,0,1,4294967295\nB,A,89.99,170,2000,4294967295",
  "S,,0,125,,0\nA,S,0,125.001,1,1\nT,,0,-55,,0\nB,T,0.001,-55,1,1\nU,,-90,0,,0",
]

type Presses = List<(u8, u8)> where it.size <= 8

test "whatever is pressed, on a screen of any size, the winds are labeled as estimates" (
  presses: Presses,
  line: u8,
  size: (u8, u8),
  has_color: Bool,
) {
  survey = survey_of(odd_lines[line % odd_lines.size])
  (columns, rows) = (Int(size.0) % 90 + 1, Int(size.1) % 30 + 1)
  var viewer = Viewer.new(survey, size: (columns, rows), has_color: has_color)
  for (key, repeats) in presses {
    for _ in 0..=repeats % 3 { viewer.session.send_keys(every_key[key % every_key.size]) }
    expect is_labeled(viewer.frame_after(""))
  }
}

// A screen that doesn't say it's an estimate may have no number and no arrow on it.
fn is_labeled(frame: tui.Frame) -> Bool {
  text = frame.text()
  text.starts_with(" ESTIMATE")
    or not text.char_list().any(char => char.is_digit() or "↓↙←↖↑↗→↘".char_list().has(char))
}

test "a screen that's too narrow for the label shows no wind" {
  frame = frame_after(each("", "m", "\r", "?"), survey_of(short_line), (each(1..=12), 24))
  expect is_labeled(frame)
}

test "the map can be zoomed and moved as far as it goes" {
  survey = survey_of(odd_lines[each(0, 1, 2)])
  keys = "{each("", "\r", "t")}m{each("+", "-").repeat(40)}{each("w", "s", "d").repeat(12)}n"
  expect frame_after(keys, survey, (40, 16)).text().contains("+ est. ")
}
