// These type into the view, with the findings on a fake disk.
import system { FakeDisk }
import ./helpers { sample_survey, short_line, survey_of }
import ./screens { Viewer, down, frame_after, up, words_on }

with Fs, Disk, FileInfo, FileControl = FakeDisk.new()

fn saved() -> Text? {
  Fs.files.get("findings.csv").map(contents => contents.utf8_lossy())
}

// Starts on the findings that are on the disk.
fn start(take survey: Survey) -> Viewer { Viewer.new(survey, saved()) }

// Returns the down and suspect spans, and the customers who are out and at risk.
fn totals_on(screen: Str) -> List<Int> {
  words = screen.replace(",", "").words().map(word => "{word}")
  ["down", "suspect", "out", "at"].map(label => {
    at = words.find_where(word => word == label) else panic("the total has no {label}")
    words[at - 1].to_int() else panic("it has no number")
  })
}

test "each key marks the selected span and saves it, in the overview or a close-up" {
  var viewer = start(survey_of(short_line))
  expect viewer.press("{each("", "m", "\r")}{down}c").ends_with("\nAlready unchecked: S–A")
  expect saved() is none
  for (key, word, status, totals) in [
    ("x", "down", "down", [1, 1, 4320, 0]),
    ("r", "repaired", "repaired", [0, 1, 0, 4000]),
    ("c", "unchecked", "", [0, 2, 0, 4320]),
    ("o", "sound", "sound", [0, 1, 0, 4000]),
  ] {
    screen = viewer.press(key)
    expect totals_on(screen) == totals and screen.ends_with("\nMarked {word}: S–A")
    expect saved() == "pole,status\nA,{status}\n"
  }

  expect viewer.press(up).ends_with("q quit")
}

test "without the option, the keys for findings only say that they need it" {
  (survey, first) = (survey_of(short_line), each("", "\r"))
  before = words_on(frame_after(first, survey))
  after = words_on(frame_after(first + each("o", "x", "r", "c", "p", "u"), survey))
  expect after.lines()[..23] == before.lines()[..23] and Fs.files.is_empty()
  expect after.ends_with("\nThat key needs --findings FILE on the command line")
}

test "the file keeps its rows' order and its other columns" {
  io.save("findings.csv", "note,status,pole\n\"tree, 2 poles\",down,A6\n,sound,B2\n")
  var viewer = start(sample_survey())
  expect totals_on(viewer.press("")) == [1, 16, 6109, 5700]
  expect totals_on(viewer.press("{down.repeat(6)}c{up}{up}x")) == [1, 16, 1773, 10_036]
  expect saved() == "note,status,pole\n\"tree, 2 poles\",,A6\n,sound,B2\n,down,D29\n"
}

test "nothing is saved or marked once something else has changed the file" {
  var viewer = start(sample_survey())
  _ = viewer.press("{down.repeat(6)}x")
  io.append_lines("findings.csv", "B2,sound\n")
  screen = viewer.press("{up}{up}x")
  expect screen.contains("\nThe findings file has changed, so nothing was saved.")
  expect totals_on(screen) == [1, 17, 6109, 5880] and saved() == "pole,status\nA6,down\nB2,sound\n"
}

test "nothing is marked if the file's folder doesn't exist" {
  var viewer = start(sample_survey())
  viewer.state.findings = findings.parse("gone/findings.csv", none, viewer.survey.grid)
  screen = viewer.press("x")
  expect screen.ends_with("\nCouldn't save, so no finding changed: no such file or folder")
  expect totals_on(screen) == [0, 18, 0, 11_989] and Fs.files.is_empty()
}

test "a patrol marks only the unchecked spans on its way, from the source outward" {
  var viewer = start(survey_of("{short_line}\nD,A,0.603,125,500,1\nE,C,0.597,125.002,500,1"))
  expect viewer.press("{down}{down}x{up}{up}p")
    .ends_with("\nMarked 2 spans sound, on a patrol to B–C")
  expect saved() == "pole,status\nB,down\nA,sound\nC,sound\n"
}

test "u puts the file back as it was before each key that changed it, as far as this run's start" {
  io.save("findings.csv", "pole,status,note\nB,,leaning\nC,down,\n")
  var viewer = start(survey_of(short_line)), past = List<(List<Int>, Text?)>()
  for key in ["r", "c", "p", "x"] {
    past.push((totals_on(viewer.press("")), saved()))
    _ = viewer.press(key.repeat(2))
  }

  while past.pop() is some(before) { expect (totals_on(viewer.press("u")), saved()) == before }
  expect viewer.press("u").ends_with("\nThis run has nothing to undo")
  expect saved() == "pole,status,note\nB,,leaning\nC,down,\n"
}

test "a key that couldn't be saved neither adds a step to undo nor uses one up" {
  var viewer = start(survey_of(short_line))
  marked = totals_on(viewer.press("x"))
  room = Fs.free_bytes
  Fs.free_bytes = 0
  screen = viewer.press(each("u", "p", "r"))
  expect screen.contains("\nCouldn't save") and totals_on(screen) == marked

  Fs.free_bytes = room
  expect totals_on(viewer.press("u")) == [0, 2, 0, 4320] and saved() == "pole,status\n"
}
