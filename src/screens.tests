// Runs the view with no terminal, for the tests of what's drawn.
import extra/term_ui as ui
import extra/tui { Frame, Style }
import ./app { App }
import ./crew_sheet { Destination }
import ./findings { Findings }
import ./helpers
import ./survey { Survey }
import ./view

pub const up = "\x1b[A"
pub const down = "\x1b[B"
pub const right = "\x1b[C"
pub const left = "\x1b[D"
pub const home = "\x1b[H"
pub const end = "\x1b[F"
pub const page_up = "\x1b[5~"
pub const page_down = "\x1b[6~"

// The files that `--findings` and `--sheet` name.
pub data Options { findings: Path? = none, sheet: Path? = none }

pub const with_findings = Options { findings: "findings.csv" }
pub const with_both_options = Options { findings: "findings.csv", sheet: "sheet.txt" }

fn Options.read_findings(self, survey: Survey) -> Findings {
  path = @findings else return Findings.without_file(survey.grid)
  findings.parse(path, helpers.saved(path), survey.grid)
}

fn Options.destination(self) -> Destination? {
  Destination { path: try @sheet, inputs: if @findings is some(input) { [input] } else { [] } }
}

// One run of the program, to type into.
pub data Viewer { survey: Survey, state: App, session: ui.Session }

// Starts as the program does, on the findings that the test's fake disk has.
pub fn Viewer.new(
  take survey: Survey,
  options: Options = Options {},
  size: (Int, Int) = (80, 24),
  has_color: Bool = true,
) -> Viewer {
  state = App.new(survey, options.read_findings(survey), options.destination(), has_color)
  Viewer { survey, state, session: ui.Session.new(size) }
}

pub fn Viewer.frame_after(edit self, keys: Str) -> Frame {
  @session.send_keys(keys)
  @session.render((edit provider) => with ui.View = edit provider {
    view.show(edit @state, @survey)
  })
}

// Returns the words on the screen after these keys.
pub fn Viewer.press(edit self, keys: Str) -> Text { words_on(@frame_after(keys)) }

// Returns the screen after these keys, in a new run with neither option.
pub fn frame_after(keys: Str, survey: Survey, size: (Int, Int) = (80, 24)) -> Frame {
  var viewer = Viewer.new(survey, size: size)
  viewer.frame_after(keys)
}

// Returns the text on the screen, with each run of spaces made one.
pub fn words_on(frame: Frame) -> Text {
  frame.text().lines().map(line => line.words().list().join(" ")).join("\n")
}

pub data Cell { char: Char, style: Style }

// Returns the screen's rows, without the blanks at their ends.
pub fn cells_of(frame: Frame) -> List<List<Cell>> {
  frame.runs().map(runs => runs.flat_map(run => run.text.char_list()
    .map(char => Cell { char, style: run.style })))
}

// Returns the cells inside the panel at the screen's left edge whose title starts like this.
pub fn panel_of(frame: Frame, title: Str) -> List<List<Cell>> {
  rows = cells_of(frame)
  top = rows.find_where(row => text_of(row).starts_with("╭ {title}"))
    else panic("there's no {title}")
  edge = rows[top].find_where(cell => cell.char == '╮') else panic("it has no right edge")
  height = rows[top..].find_where(row => row[0].char == '╰') else panic("it has no bottom edge")
  rows[top + 1..top + height].map(row => copy row[1..edge])
}

pub fn text_of(cells: [Cell]) -> Text { cells.map(cell => "{cell.char}").join("") }

// Returns the lines in the panel beside the map.
pub fn side_of(frame: Frame) -> List<Text> {
  frame.text().lines().filter_map(line => line.cut_text("││").1.map(side => "{side}"))
}

pub fn warning_on(frame: Frame) -> Text? {
  frame.text().lines().first_where(line => line.contains("Track ")).map(line => "{line}")
}

// Returns the words on the screen after these keys, on `short_line` and with neither option.
pub fn screen_after(keys: Str) -> Text {
  words_on(frame_after(keys, helpers.survey_of(helpers.short_line)))
}

// Generated keys, as positions in a list of choices.
pub type Keys = List<u8> where it.size <= 10

// Returns the down and suspect spans, and the customers who are out and at risk.
pub fn totals_on(screen: Str) -> List<Int> {
  words = screen.replace(",", "").words().map(word => "{word}")
  ["down", "suspect", "out", "at"].map(label => {
    at = words.find_where(word => word == label) else panic("the total has no {label}")
    words[at - 1].to_int() else panic("it has no number")
  })
}

// Returns the work list's rows, each with its span's name and Beyond/Clears.
pub fn work_on(screen: Str) -> List<Text> {
  expect screen.contains("╭ Work list")
  rows = screen.lines().filter_map(line => line.cut_text("││").1)
  rows[1..].filter_map(row => {
    cells = row.trim_suffix("│").words().list()
    if cells.is_empty() { return none }
    some("{cells[0]} {cells[cells.size - 2]}/{cells[cells.size - 1]}")
  })
}

// Returns the name in the row that's highlighted. The span's mark on the map is highlighted too,
// and comes just before that row if they're level.
pub fn selected_in(edit viewer: Viewer) -> Text? {
  var text = ui.highlighted_text(viewer.frame_after(""))
  for mark in "↑↗→↘↓↙←↖·×".chars { text = text.replace("{mark}", " ") }
  text.words().first_where(word => word.contains("–")).map(name => "{name}")
}
