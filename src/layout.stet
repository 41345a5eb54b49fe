// How the rows below the header are shared out.
//
// The map and the panel beside it are at the top, then a close-up's history, and then the footer,
// which has the legend and the key hints. A close-up's facts are in that panel, above the list.
// When they need room, the list gives way first, then the history, then the hints and then the
// legend, as far as `least_footer_rows` allows. If that isn't enough, the last facts are cut off.
import ./history_view

const least_side_columns = 44
const least_list_rows = 5
const history_percent = 42
const whole_footer_rows = 2

// All that the layout depends on.
pub data Room {
  screen_rows: Size,
  rows_below_header: Size,
  // This is none if no facts are showing.
  facts_rows: Int?,
  has_warning: Bool,
  has_findings: Bool,
}

pub data Layout {
  fits_list: Bool,
  // Only a close-up has a history.
  history_rows: Size,
  fits_legend: Bool,
  fits_hints: Bool,
}

pub fn Layout.new(room: Room) -> Layout {
  has_facts = room.facts_rows is not none
  spare_rows = room.rows_below_header - (room.facts_rows else 0)
  footer_rows = if has_facts { room.footer_rows(spare_rows) } else { whole_footer_rows }
  history_rows = room.history_rows(spare_rows - footer_rows)
  Layout {
    fits_list: not has_facts or spare_rows - footer_rows - history_rows >= least_list_rows,
    history_rows,
    fits_legend: footer_rows > 0,
    fits_hints: footer_rows == whole_footer_rows,
  }
}

// The footer shrinks only once the history can't.
fn Room.footer_rows(self, spare_rows: Int) -> Int {
  least = least_footer_rows(@has_findings, @has_warning)
  (spare_rows - history_view.least_rows).clamp(least, whole_footer_rows)
}

// The footer gives up a row for the warning, so that no fact has to. Findings can lengthen both the
// total and the facts, so for them it gives up both.
table least_footer_rows(has_findings: Bool, has_warning: Bool) -> Int {
  false | false => 2
  false | true  => 1
  true  | _     => 0
}

// The history has its share of the screen, less the warning's row, and shrinks if the facts need it
// to. A share that's already too small for the chart stays as it is.
fn Room.history_rows(self, spare_rows: Int) -> Size {
  share = @screen_rows * history_percent / 100
  if share <= history_view.least_rows { return share }
  spare_rows.clamp(history_view.least_rows, if @has_warning { share - 1 } else { share })
}

// The width of the panel beside the map.
pub fn side_columns(screen_columns: Size) -> Size {
  max(least_side_columns, screen_columns * 2 / 5)
}
