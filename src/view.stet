// Puts the screen together from its parts.
import extra/term_ui as ui
import extra/tui { Style }
import ./app { App }
import ./header
import ./help
import ./history_view
import ./keys
import ./last_row
import ./layout { Layout, Room }
import ./list_view
import ./map_view
import ./span_view { Facts }
import ./survey { Survey }

const hint_style = Style { dim: true }

// This runs again after every key, so it changes the state only inside a handler.
pub fn show(edit state: App, survey: Survey) {
  ui.with_size((columns, rows) => {
    // No wind is shown without the label that calls it an estimate.
    if columns < header.estimate_label.size { return ui.text("Too narrow") }

    header.show(state, survey)
    if state.is_help_open { help_page(edit state) } else { main_page(edit state, survey, rows) }
  })

  keys.on_any_screen(edit state)
}

fn help_page(edit state: App) {
  help.show()
  ui.label(keys.help_hints, style: hint_style)
  keys.on_help_page(edit state)
}

fn main_page(edit state: App, survey: Survey, screen_rows: Size) {
  ui.with_size((columns, rows) => panels(edit state, survey, columns, rows, screen_rows))

  // On a screen of one row, this would cover the label that calls the winds estimates.
  if screen_rows > 1 { last_row.show(edit state, survey) }
  keys.on_main_page(edit state, survey)
}

fn panels(edit state: App, survey: Survey, columns: Size, rows: Size, screen_rows: Size) {
  side_columns = layout.side_columns(columns)
  has_facts = state.closeup is not none and not state.is_map_alone
  facts = if has_facts { some(Facts.new(state, survey, side_columns)) } else { none }
  plan = Layout.new(Room {
    screen_rows,
    rows_below_header: rows,
    facts_rows: facts?.rows(),
    has_warning: survey.warning is not none,
    has_findings: state.findings.has_file(),
  })

  // A plain column would grow to fit its panels' borders, and push the footer off a short screen.
  ui.with_size((_, _) => {
    ui.row(height: :fill, () => {
      map_view.show(edit state, survey)
      if state.is_map_alone { return }
      ui.with_size(width: :fixed(side_columns), (_, _) => {
        if facts is some(shown) { shown.show() }
        if plan.fits_list { list_view.show(edit state, survey) }
      })
    })

    if state.closeup is some(closeup) {
      history_view.show(state, closeup, survey, plan.history_rows)
    }
  })

  if plan.fits_legend { map_view.legend(state) }
  if plan.fits_hints { ui.label(keys.main_hints(state, columns), style: hint_style) }
}
