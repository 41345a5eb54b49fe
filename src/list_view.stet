// The list beside the map, which is the ranking or the work list.
import extra/term_ui as ui
import extra/tui { Style }
import ./app { App }
import ./findings { Finding }
import ./names
import ./survey { Survey }

table Column | title: Str {
  rank       | "#"
  name       | "Span"
  wind       | "Est/rated"
  load       | "Load"
  beyond     | "Beyond"
  clears     | "Clears"
}

const ranking_columns: [Column; 5] = [:rank, :name, :wind, :load, :beyond]
const work_columns: [Column; 5] = [:name, :wind, :load, :beyond, :clears]

pub fn show(edit state: App, survey: Survey) {
  (title, columns) = if state.shows_work_list {
    ("Work list: est. crosswind, km/h", work_columns)
  } else {
    ("Estimated crosswind, km/h", ranking_columns)
  }

  ui.panel(title, height: :fill, () => {
    if state.row_count(survey) == 0 { return ui.text("It's empty: no span is down or suspect.") }
    chosen = ui.table_list(
      title,
      columns.map(heading),
      state.row_count(survey),
      state.selected_row(),
      (row, column) => cell(state, survey, row, columns[column]),
    )
    state.select_row(survey, chosen)
  })
}

fn heading(column: Column) -> ui.TableColumn {
  if column == :name { return ui.TableColumn { title: column.title } }
  ui.TableColumn { title: column.title, width: :fit, align: :right }
}

fn cell(state: App, survey: Survey, row: Size, column: Column) {
  load = survey.ranked[state.position_of_row(row)]
  status = state.status(load)
  text = match column {
    :rank => "{row + 1}"
    :name => return name_cell(survey.name(load), state.finding(load))
    :wind =>
      survey.crossing(load).wind.arrow() + "{load.crosswind_kmh}/{load.rating_kmh}".pad_start(8)
    :load => "{load.percent()}%{status.mark}"
    :beyond => load.customers_beyond.with_commas()
    :clears => state.triage.work[row].clears.with_commas()
  }

  style = Style { color: if status.needs_work and column == :load { :red } else { :usual } }
  ui.label(text, style: style, align: :right)
}

// A finding has its mark beside the load, so it's spelled out only where that cuts no name.
fn name_cell(name: Str, finding: Finding) {
  ui.with_size(height: :fixed(1), (columns, _) => {
    both = "{name} {finding.word}"
    ui.label(if tui.display_width(both) <= columns { both } else { names.end_of(name, columns) })
  })
}
