// Runs the view with no terminal, for the tests of what's drawn.
import extra/term_ui as ui
import extra/tui { Frame, Style }
import ./app { App }
import ./findings { Findings }
import ./survey { Survey }
import ./view

pub const up = "\x1b[A"
pub const down = "\x1b[B"
pub const right = "\x1b[C"
pub const left = "\x1b[D"
pub const home = "\x1b[H"
pub const end = "\x1b[F"
pub const page_up = "\x1b[5~"
pub const page_down = "\x1b[6~"

// One run of the program, to type into.
pub data Viewer { survey: Survey, state: App, session: ui.Session }

// Starts as if with `--findings findings.csv`, where that file has this text or is missing.
pub fn Viewer.new(
  take survey: Survey,
  text: Str? = none,
  size: (Int, Int) = (80, 24),
  has_color: Bool = true,
) -> Viewer {
  state = App.new(survey, findings.parse("findings.csv", text, survey.grid), none, has_color)
  Viewer { survey, state, session: ui.Session.new(size) }
}

pub fn Viewer.frame_after(edit self, keys: Str) -> Frame {
  @session.send_keys(keys)
  @session.render((edit provider) => with ui.View = edit provider {
    view.show(edit @state, @survey)
  })
}

// Returns the words on the screen after these keys.
pub fn Viewer.press(edit self, keys: Str) -> Text { words_on(@frame_after(keys)) }

// Returns the state and the screen after these keys, without `--findings`.
pub fn play(
  keys: Str,
  survey: Survey,
  size: (Int, Int) = (80, 24),
  has_color: Bool = true,
) -> (App, Frame) {
  state = App.new(survey, Findings.without_file(survey.grid), none, has_color)
  var viewer = Viewer { survey, state, session: ui.Session.new(size) }
  frame = viewer.frame_after(keys)
  (viewer.state, frame)
}

pub fn frame_after(keys: Str, survey: Survey, size: (Int, Int) = (80, 24)) -> Frame {
  play(keys, survey, size).1
}

// Returns the text on the screen, with each run of spaces made one.
pub fn words_on(frame: Frame) -> Text {
  frame.text().lines().map(line => line.words().list().join(" ")).join("\n")
}

pub data Cell { char: Char, style: Style }

// Returns the screen's rows, without the blanks at their ends.
pub fn cells_of(frame: Frame) -> List<List<Cell>> {
  frame.runs().map(runs => runs.flat_map(run => run.text.char_list()
    .map(char => Cell { char, style: run.style })))
}

// Returns the cells inside the panel at the screen's left edge whose title starts like this.
pub fn panel_of(frame: Frame, title: Str) -> List<List<Cell>> {
  rows = cells_of(frame)
  top = rows.find_where(row => text_of(row).starts_with("╭ {title}"))
    else panic("there's no {title}")
  edge = rows[top].find_where(cell => cell.char == '╮') else panic("it has no right edge")
  height = rows[top..].find_where(row => row[0].char == '╰') else panic("it has no bottom edge")
  rows[top + 1..top + height].map(row => copy row[1..edge])
}

pub fn text_of(cells: [Cell]) -> Text { cells.map(cell => "{cell.char}").join("") }
