// What the screen shows, and what each key does.
import extra/term_ui as ui
import extra/tui { Style }
import ./app { App, Notice }
import ./findings { Finding }
import ./header
import ./help
import ./history_view
import ./last_row
import ./layout { Layout, Room }
import ./list_view
import ./map_view
import ./span_view { Facts }
import ./survey { Survey }

const hint_style = Style { dim: true }
const zoom_step = 1.5

// How many spans Page Up and Page Down move by, while the list isn't on the screen.
const hidden_page = 10

// This runs again after every key, so it changes the state only inside a handler.
pub fn show(edit state: App, survey: Survey) {
  ui.intercept_keys(_ => {
    state.notice = none
    false
  })

  // No wind is shown without the label that calls it an estimate.
  ui.with_size((columns, rows) => {
    if columns < header.estimate_label.size {
      ui.text("Too narrow")
    } else {
      page(edit state, survey, rows)
    }
  })

  if state.search is none and ui.is_pressed(:char('q')) { ui.quit() }
  if state.search is not none and ui.is_pressed(:escape) { state.search = none }
}

fn page(edit state: App, survey: Survey, screen_rows: Size) {
  header.show(state, survey)
  if state.is_help_open {
    help_page(edit state)
  } else {
    main_page(edit state, survey, screen_rows)
  }

  if state.search is none and ui.is_pressed(:char('?')) {
    state.is_help_open = not state.is_help_open
  }
}

// The last hints are left out if there's no room for them, so that help and quit still show.
fn key_hints(state: App, columns: Size) {
  var hints: List<Text> = if state.closeup is none {
    ["↑↓ span", "Enter zoom"]
  } else {
    ["←→ time", "Esc back"]
  }

  hints += [if state.shows_work_list { "Tab ranking" } else { "Tab work list" }, "/ find"]
  if state.findings.has_file() { hints += ["oxrcp mark", "u undo"] }
  if state.sheet is not none { hints += ["e sheet"] }
  hints += if state.closeup is none {
    ["wasd move", "+- zoom", "t track", "l lines"]
  } else {
    ["↑↓ span", "wasd move", "+- zoom"]
  }

  always = "? help  q quit"
  var text = ""
  for hint in hints {
    if tui.display_width("{text}{hint}  {always}") > columns { break }
    text.add("{hint}  ")
  }

  ui.label(text + always, style: hint_style)
}

fn help_page(edit state: App) {
  help.show()
  ui.label("↑↓ scroll  Esc back  q quit", style: hint_style)
  if ui.is_pressed(:escape) { state.is_help_open = false }
}

fn main_page(edit state: App, survey: Survey, screen_rows: Size) {
  ui.with_size((columns, rows) => panels(edit state, survey, columns, rows, screen_rows))

  // On a screen of one row, this would cover the label that calls the winds estimates.
  if screen_rows > 1 { last_row.show(edit state, survey) }
  if state.search is not none { return }

  span_keys(edit state, survey)
  finding_keys(edit state, survey)
  map_keys(edit state, survey)
}

fn panels(edit state: App, survey: Survey, columns: Size, rows: Size, screen_rows: Size) {
  side_columns = layout.side_columns(columns)
  has_facts = state.closeup is not none and not state.is_map_alone
  facts = if has_facts { some(Facts.new(state, survey, side_columns)) } else { none }
  plan = Layout.new(Room {
    screen_rows,
    rows_below_header: rows,
    facts_rows: facts?.rows(),
    has_warning: survey.warning is not none,
    has_findings: state.findings.has_file(),
  })

  // A plain column would grow to fit its panels' borders, and push the footer off a short screen.
  ui.with_size((_, _) => {
    ui.row(height: :fill, () => {
      map_view.show(edit state, survey)
      if state.is_map_alone { return }
      ui.with_size(width: :fixed(side_columns), (_, _) => {
        if facts is some(shown) { shown.show() }
        if plan.fits_list { list_view.show(edit state, survey) }
      })
    })

    if state.closeup is some(closeup) {
      history_view.show(state, closeup, survey, plan.history_rows)
    }
  })

  if plan.fits_legend { map_view.legend(state) }
  if plan.fits_hints { key_hints(state, columns) }
}

fn span_keys(edit state: App, survey: Survey) {
  // The list takes these six first, when it's on the screen.
  (row, last) = (state.selected_row(), state.row_count(survey) - 1)
  if ui.is_pressed(:up) { state.select_row(survey, row - 1) }
  if ui.is_pressed(:down) { state.select_row(survey, row + 1) }
  if ui.is_pressed(:page_up) { state.select_row(survey, max(row - hidden_page, 0)) }
  if ui.is_pressed(:page_down) { state.select_row(survey, min(row + hidden_page, last)) }
  if ui.is_pressed(:home) { state.select_row(survey, 0) }
  if ui.is_pressed(:end) { state.select_row(survey, last) }

  if ui.is_pressed(:tab) { state.switch_lists(survey) }
  if ui.is_pressed(:char('/')) { state.search = "" }
  if ui.is_pressed(:char('e')) { state.save_sheet(survey) }
  if ui.is_pressed(:left) { state.step_time(-1) }
  if ui.is_pressed(:right) { state.step_time(1) }
  if ui.is_pressed(:enter) { state.zoom_to_span(survey) }
  if ui.is_pressed(:escape) or ui.is_pressed(:backspace) { state.go_back() }
  if ui.is_pressed(:char('n')) {
    state.select(survey, survey.nearest(state.viewport.center()))
  }

  if ui.is_pressed(:char('[')) { state.change_threshold(survey, -app.threshold_step) }
  if ui.is_pressed(:char(']')) { state.change_threshold(survey, app.threshold_step) }
}

fn finding_keys(edit state: App, survey: Survey) {
  for finding in Finding.all {
    if ui.is_pressed(:char(finding.key)) { state.change_findings(survey, :mark(finding)) }
  }

  if ui.is_pressed(:char('p')) { state.change_findings(survey, :patrol) }
  if ui.is_pressed(:char('u')) { state.change_findings(survey, :undo) }
}

fn map_keys(edit state: App, survey: Survey) {
  if ui.is_pressed(:char('w')) { state.viewport.pan(0, 1) }
  if ui.is_pressed(:char('a')) { state.viewport.pan(-1, 0) }
  if ui.is_pressed(:char('s')) { state.viewport.pan(0, -1) }
  if ui.is_pressed(:char('d')) { state.viewport.pan(1, 0) }
  if ui.is_pressed(:char('+')) or ui.is_pressed(:char('=')) { state.viewport.zoom(zoom_step) }
  if ui.is_pressed(:char('-')) { state.viewport.zoom(1.0 / zoom_step) }
  if ui.is_pressed(:char('l')) { state.show_lines(survey) }
  if ui.is_pressed(:char('t')) { state.show_storm(survey) }
  if ui.is_pressed(:char('m')) { state.is_map_alone = not state.is_map_alone }
}
