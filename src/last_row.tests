import io
import system { FakeDisk }
import ./helpers { sample_survey, survey_of }
import ./screens { Keys, Viewer, frame_after, with_both_options, with_findings }

with Fs, Disk, FileInfo, FileControl = FakeDisk.new()

test "with long names, each message still names the pole that the span feeds" {
  survey = sample_survey(rows: helpers.prefixed_poles("FICELCO-F2-VIRAC-SAN-ANDRES-POLE-"))
  (keys, words, pole) = each(
    ("\tr", "Marked repaired: ", "POLE-A6"),
    ("p", "Marked 23 spans sound, on a patrol to ", "POLE-C7"),
    ("pu", "Undid the change to 23 spans, at ", "POLE-C7"),
    ("pux", "Marked down: ", "POLE-C7"),
    ("puxx", "Already down: ", "POLE-C7"),
  )
  var viewer = Viewer.new(survey, with_findings)
  message = viewer.press(keys).lines()[23]
  expect message.starts_with(words) and message.ends_with(pole)
}

type Prefix = List<u8> where it.size <= 12

test "any message keeps the end of its span's name, and from 80 columns up, its other words" (
  prefix: Prefix,
  keys: Keys,
  extra_columns: u8,
) {
  letters = ["POLE-", "ñ", "n\u{303}", "台風", "\x01"]
  written = prefix.map(kind => letters[kind % letters.size]).join("").repeat(3)
  survey = survey_of("{written}S,,40,10,,0\n{written}A6,{written}S,40.001,10,99,1")
  name = "{written}S–{written}A6".replace("\x01", "?")
  columns = 12 + Int(extra_columns) % 120
  whole = messages_after(keys, survey, 500)
  for i, message in messages_after(keys, survey, columns) {
    if tui.display_width(whole[i]) <= columns {
      expect message == whole[i]
    } else if whole[i].strip_suffix(name) is some(words) {
      expect message.ends_with("A6")
      if columns < 80 { continue }

      // A wide letter may leave one column empty.
      expect message.strip_prefix("{words}…") is some(kept) and name.ends_with(kept)
      expect tui.display_width(message) >= columns - 1
    }
  }
}

fn messages_after(keys: [u8], survey: Survey, columns: Int) -> List<Text> {
  io.remove("findings.csv")
  var viewer = Viewer.new(survey, with_findings, (columns, 4))
  keys.map(key => "{viewer.frame_after("{"oxrcpu".char_list()[key % 6]}").text().lines()[3]}")
}

// Returns the screen's last row, and the color that all its words have.
fn message_on(frame: tui.Frame) -> (Text, tui.Color) {
  cells = screens.cells_of(frame)[frame.rows - 1]
  expect cells.all(cell => cell.char == ' ' or cell.style.color == cells[0].style.color)
  (screens.text_of(cells).trim(), cells[0].style.color)
}

const empty_the_work_list = "\t]]]]]]]]]]"

test "in an empty work list, a key that needs a span is refused in red, but u isn't" {
  var viewer = Viewer.new(sample_survey(), with_both_options)
  _ = viewer.press(empty_the_work_list)
  for key in ["\r", "x", "p"] {
    expect message_on(viewer.frame_after(key))
      == ("The work list is empty, so no span is selected", :red)
  }

  expect message_on(viewer.frame_after("u")) == ("This run has nothing to undo", :usual)
}

test "a key says that it needs its option before it says that the work list is empty" {
  (key, words) = each(
    ("\r", "The work list is empty, so no span is selected"),
    ("x", "That key needs --findings FILE on the command line"),
    ("p", "That key needs --findings FILE on the command line"),
    ("u", "That key needs --findings FILE on the command line"),
    ("e", "That key needs --sheet FILE on the command line"),
  )
  expect message_on(frame_after(empty_the_work_list + key, sample_survey())) == (words, :red)
}
