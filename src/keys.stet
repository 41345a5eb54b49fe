// What each key does, and the hints that say so.
import extra/term_ui as ui
import extra/tui
import ./app { App }
import ./findings { Finding }
import ./survey { Survey }

const zoom_step = 1.5

// How many spans Page Up and Page Down move by, while the list isn't on the screen.
const hidden_page = 10

// These work even on a screen that's too narrow for a page.
pub fn on_any_screen(edit state: App) {
  // A message stays until the next key.
  ui.intercept_keys(_ => {
    state.notice = none
    false
  })

  if state.search is none and ui.is_pressed(:char('q')) { ui.quit() }
  if state.search is not none and ui.is_pressed(:escape) { state.search = none }
}

pub fn on_help_page(edit state: App) {
  if ui.is_pressed(:escape) or ui.is_pressed(:char('?')) { state.is_help_open = false }
}

pub fn on_main_page(edit state: App, survey: Survey) {
  if state.search is not none { return }

  span_keys(edit state, survey)
  finding_keys(edit state, survey)
  map_keys(edit state, survey)
  if ui.is_pressed(:char('?')) { state.is_help_open = true }
}

fn span_keys(edit state: App, survey: Survey) {
  // The list takes these six first, when it's on the screen.
  (row, last) = (state.selected_row(), state.row_count(survey) - 1)
  if ui.is_pressed(:up) { state.select_row(survey, row - 1) }
  if ui.is_pressed(:down) { state.select_row(survey, row + 1) }
  if ui.is_pressed(:page_up) { state.select_row(survey, max(row - hidden_page, 0)) }
  if ui.is_pressed(:page_down) { state.select_row(survey, min(row + hidden_page, last)) }
  if ui.is_pressed(:home) { state.select_row(survey, 0) }
  if ui.is_pressed(:end) { state.select_row(survey, last) }

  if ui.is_pressed(:tab) { state.switch_lists(survey) }
  if ui.is_pressed(:char('/')) { state.search = "" }
  if ui.is_pressed(:char('e')) { state.save_sheet(survey) }
  if ui.is_pressed(:left) { state.step_time(-1) }
  if ui.is_pressed(:right) { state.step_time(1) }
  if ui.is_pressed(:enter) { state.zoom_to_span(survey) }
  if ui.is_pressed(:escape) or ui.is_pressed(:backspace) { state.go_back() }
  if ui.is_pressed(:char('n')) {
    state.select(survey, survey.nearest(state.viewport.center()))
  }

  if ui.is_pressed(:char('[')) { state.change_threshold(survey, -app.threshold_step) }
  if ui.is_pressed(:char(']')) { state.change_threshold(survey, app.threshold_step) }
}

fn finding_keys(edit state: App, survey: Survey) {
  for finding in Finding.all {
    if ui.is_pressed(:char(finding.key)) { state.change_findings(survey, :mark(finding)) }
  }

  if ui.is_pressed(:char('p')) { state.change_findings(survey, :patrol) }
  if ui.is_pressed(:char('u')) { state.change_findings(survey, :undo) }
}

fn map_keys(edit state: App, survey: Survey) {
  if ui.is_pressed(:char('w')) { state.viewport.pan(0, 1) }
  if ui.is_pressed(:char('a')) { state.viewport.pan(-1, 0) }
  if ui.is_pressed(:char('s')) { state.viewport.pan(0, -1) }
  if ui.is_pressed(:char('d')) { state.viewport.pan(1, 0) }
  if ui.is_pressed(:char('+')) or ui.is_pressed(:char('=')) { state.viewport.zoom(zoom_step) }
  if ui.is_pressed(:char('-')) { state.viewport.zoom(1.0 / zoom_step) }
  if ui.is_pressed(:char('l')) { state.show_lines(survey) }
  if ui.is_pressed(:char('t')) { state.show_storm(survey) }
  if ui.is_pressed(:char('m')) { state.is_map_alone = not state.is_map_alone }
}

pub const help_hints = "↑↓ scroll  Esc back  q quit"

// The last hints are left out if there's no room for them, so that help and quit still show.
pub fn main_hints(state: App, columns: Size) -> Text {
  var hints: List<Text> = if state.closeup is none {
    ["↑↓ span", "Enter zoom"]
  } else {
    ["←→ time", "Esc back"]
  }

  hints += [if state.shows_work_list { "Tab ranking" } else { "Tab work list" }, "/ find"]
  if state.findings.has_file() { hints += ["oxrcp mark", "u undo"] }
  if state.sheet is not none { hints += ["e sheet"] }
  hints += if state.closeup is none {
    ["wasd move", "+- zoom", "t track", "l lines"]
  } else {
    ["↑↓ span", "wasd move", "+- zoom"]
  }

  always = "? help  q quit"
  var text = ""
  for hint in hints {
    if tui.display_width("{text}{hint}  {always}") > columns { break }
    text.add("{hint}  ")
  }

  text + always
}
