// The chart of a span's wind through the storm.
import extra/term_ui as ui
import extra/tui { Frame, Style }
import ./app { App, Closeup }
import ./history { Bar }
import ./ranking { Load }
import ./span_view
import ./storm
import ./survey { Crossing, Survey }
import ./track { Period, Track }

// The scale's numbers are on the left, and the wind's arrows and the times are below.
const scale_columns = 5
const rows_below = 2

// This is one row of bars, the rows below them, the line about the time that's shown and a border.
pub const least_rows = 6

const eighths = [" ", "▁", "▂", "▃", "▄", "▅", "▆", "▇", "█"]
const muted = Style { dim: true }
const cursor_style = Style { color: :cyan, bold: true }

pub fn show(state: App, closeup: Closeup, survey: Survey, rows: Size) {
  load = state.selected_load(survey)
  crossing = survey.crossing(load)
  title = "Estimated history, km/h:  █ crosswind  ░ whole wind  ┄ rating"
  ui.panel(title, height: :fixed(rows), () => {
    ui.canvas((edit frame) => {
      if frame.columns <= scale_columns or frame.rows <= rows_below { return }
      bars = history.bars(survey.storm, crossing, closeup.period, frame.columns - scale_columns)
      draw_bars(edit frame, bars, crossing, load)
      draw_arrows(edit frame, bars, closeup.time)
      draw_times(edit frame, survey.storm.track, closeup.period)
    })

    wind = survey.storm.wind(crossing.site, closeup.time)
    across = storm.whole_kmh(wind.across(crossing.axis))
    time = survey.storm.track.time_text(closeup.time)
    ui.label("{time}  est. {span_view.describe(wind)}, {across} km/h across", style: cursor_style)
  })
}

fn draw_bars(edit frame: Frame, bars: [Bar], crossing: Crossing, load: Load) {
  rows = frame.rows - rows_below
  var top = load.rating_kmh
  for bar in bars { top = max(top, Int(storm.whole_kmh(bar.strongest.kmh))) }

  // Levels are rows of the chart, counted from the bottom.
  rating_level = (load.rating_kmh * rows).ceil_div(top) - 1
  frame.put(0, rows - 1, "0".pad_start(scale_columns - 1), muted)
  frame.put(0, 0, "{top}".pad_start(scale_columns - 1), muted)
  frame.put(0, rows - 1 - rating_level, "{load.rating_kmh}".pad_start(scale_columns - 1), Style {})

  for index, bar in bars {
    across = Int(storm.whole_kmh(bar.most_across.across(crossing.axis)))
    whole = Int(storm.whole_kmh(bar.strongest.kmh))
    bar_style = Style { color: if across >= load.rating_kmh { :red } else { :blue } }
    for level in 0..rows {
      filled = (across * rows * 8 / top - level * 8).clamp(0, 8)
      (text, style) = if filled > 0 {
        (eighths[filled], bar_style)
      } else if level == rating_level {
        ("┄", Style {})
      } else if whole * rows * 2 > (level * 2 + 1) * top {
        ("░", muted)
      } else {
        continue
      }

      frame.put(scale_columns + index, rows - 1 - level, text, style)
    }
  }
}

fn draw_arrows(edit frame: Frame, bars: [Bar], cursor: Moment) {
  row = frame.rows - rows_below
  frame.put(0, row, "wind", muted)
  for index in 0..bars.size by 2 {
    frame.put(scale_columns + index, row, bars[index].most_across.arrow(), Style {})
  }

  at = bars.find_where(bar => cursor <= bar.period.end) else panic("the bars cover the period")
  frame.put(scale_columns + at, row, "▲", cursor_style)
}

fn draw_times(edit frame: Frame, track: Track, period: Period) {
  row = frame.rows - 1
  last = "{track.time_text(period.end)} {track.clock_name()}"
  first = track.time_text(period.start)
  if scale_columns + first.size + last.size < frame.columns {
    frame.put(scale_columns, row, first, muted)
  }

  if last.size <= frame.columns { frame.put(frame.columns - last.size, row, last, muted) }
}
