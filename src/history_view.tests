// These read the chart off the screen, as a user would, and compare it with a model.
import extra/tui { Color }
import ./helpers { hours_at, short_line, survey_of, survey_under }
import ./model
import ./screens { Cell, Viewer, down, frame_after, left, panel_of, right, screen_after, text_of }

// Returns how many eighths of a cell a character fills.
fn fill_of(cell: Cell) -> Int {
  "▁▂▃▄▅▆▇█".char_list().find(cell.char).map(at => at + 1) else 0
}

test "each bar is the peak crosswind of its time, and is red if that reached the rating" {
  weather = model.passing_storm(each(false, true))
  lines = model.crooked_line(weather.home())
  survey = survey_under(weather, lines)
  var viewer = Viewer.new(survey, size: (60, 50))
  frame = viewer.frame_after("\r{down.repeat(each(0, 1, 2))}")
  span = viewer.state.selected_load(survey).span
  [(middle, bearing)] = lines.pieces(span) else panic("it has one piece")
  rating = F64(lines.poles[span].rating)

  // Below the plot are the arrows, the times and the line about the time that's shown.
  panel = panel_of(frame, "Estimated history")
  (plot, arrows) = (panel[..panel.size - 3], panel[panel.size - 3])
  top = text_of(plot[0][..5]).trim().to_float() else panic("the scale has no top")
  (row_kmh, count) = (top / F64(plot.size), plot[0].size - 5)

  // The rating's line is in the row that the rating falls in.
  rated_row =
    plot.find_where(row => row.any(cell => cell.char == '┄')) else panic("there's no line")
  expect text_of(plot[rated_row][..5]).trim().to_float() == rating
  expect F64(plot.size - rated_row) == (rating / row_kmh).ceil()

  var reds = 0, spared = 0, strongest = 0.0
  for bar in 0..count {
    (from, to) = (2.0 * F64(bar) / F64(count), 2.0 * F64(bar + 1) / F64(count))
    wind = weather.most_across(middle, bearing, from, to).1
    (across, whole) = (wind.across(bearing).round(), weather.strongest(middle, from, to).round())
    cells = plot.map(row => row[5 + bar])
    expect F64(cells.sum(fill_of)) == (across * 8.0 * F64(plot.size) / top).floor()
    for row, cell in cells {
      if fill_of(cell) > 0 {
        expect cell.style.color == if across >= rating { Color.red } else { :blue }
      } else if row != rated_row {
        // The shade covers the rows whose middle the whole wind passed.
        expect (cell.char == '░') == (whole > (F64(plot.size - row) - 0.5) * row_kmh)
      }
    }

    arrow = arrows[5 + bar].char
    if bar % 2 == 0 and arrow != '▲' { expect "{arrow}" == model.arrow(wind.toward) }
    if across >= rating { reds += 1 } else if whole >= rating { spared += 1 }
    strongest = max(strongest, whole)
  }

  // Some bars are blue only because their wind was along the wires.
  expect top == strongest and reds > 0 and spared > 0
}

test "the mark under the chart, and the line below it, are for the time that's shown" {
  weather = model.passing_storm(false)
  lines = model.crooked_line(weather.home())
  survey = survey_under(weather, lines)
  (steps, keys) =
    each((0, ""), (-2, left.repeat(2)), (1, right), (-9, left.repeat(9)), (9, right.repeat(9)))
  var viewer = Viewer.new(survey)
  frame = viewer.frame_after("\r{keys}")
  load = viewer.state.selected_load(survey)
  hours = (hours_at(survey, survey.crossing(load).wind.time) + F64(steps) / 4.0).clamp(0.0, 2.0)

  panel = panel_of(frame, "Estimated history")
  arrows = panel[panel.size - 3][5..]
  mark = arrows.find_where(cell => cell.char == '▲') else panic("there's no mark")
  expect F64(mark) <= hours / 2.0 * F64(arrows.size) <= F64(mark + 1)

  [(middle, bearing)] = lines.pieces(load.span) else panic("it has one piece")
  wind = weather.wind(middle, hours)
  expect text_of(panel[panel.size - 1]).trim()
    == "{model.clock(hours)}  est. {wind.kmh.round()} km/h {model.arrow(wind.toward)} from the "
      + "{model.compass(wind.toward + 180.0)}, {wind.across(bearing).round()} km/h across"
}

test "a bar that just reaches the rating is red" {
  // The crosswind peaks at 98 km/h.
  for (rating, is_red) in [(98, true), (99, false)] {
    frame = frame_after("\r", helpers.survey_of("S,,0.599,125,,0\nA,S,0.601,125,{rating},1"))
    cells = panel_of(frame, "Estimated history").flat_map(row => copy row)
    expect cells.any(cell => cell.style.color == :red) == is_red
  }
}

test "the chart covers the times that are written under it" {
  longer =
    "2026-11-02 18:00,0,134,200,22.239\n{helpers.westbound}\n2026-11-03 18:00,0,116,200,22.239"
  charts = [longer, helpers.westbound].map(reports => {
    frame = frame_after("\r", helpers.survey_of(helpers.short_line, reports))
    panel_of(frame, "Estimated history").map(row => text_of(row))
  })

  // The legs that were added bring no wind.
  expect charts[0] == charts[1]
}

test "on a narrow screen, one time isn't written over the other" {
  survey = helpers.survey_of(helpers.short_line)
  for (columns, times) in [(34, "3 Nov 00:00 3 Nov 06:00 UTC"), (33, "3 Nov 06:00 UTC")] {
    panel = panel_of(frame_after("\r", survey, (columns, 24)), "Estimated history")
    expect text_of(panel[panel.size - 2]).trim() == times
  }
}

test "a time that has no room isn't cut down to another day's" {
  reports = "2026-11-13 00:00,0,128,200,22.239\n2026-11-13 06:00,0,122,200,22.239"
  survey = helpers.survey_of(helpers.short_line, reports)
  for (columns, times) in [(18, "13 Nov 06:00 UTC"), (17, "")] {
    panel = panel_of(frame_after("\r", survey, (columns, 24)), "Estimated")
    expect text_of(panel[panel.size - 2]).trim() == times
  }
}

test "at any width, the times under the chart are whole" {
  reports = "2026-11-13T08:00+08:00,0,128,200,22.239\n2026-11-13T14:00+08:00,0,122,200,22.239"
  frame = frame_after("\r", helpers.survey_of(helpers.short_line, reports), (each(10..=45), 30))
  rows = screens.cells_of(frame)
  bottom = rows.find_last_where(row => row[0].char == '╰') else panic("there's no chart")
  times = text_of(rows[bottom - 2]).replace("│", "").words().list().join(" ")
  expect ["", "13 Nov 14:00 UTC+08:00", "13 Nov 08:00 13 Nov 14:00 UTC+08:00"].has(times)
}

test "the history starts at the peak, and Left and Right step through the storm" {
  expect screen_after("\r").contains("3 Nov 03:09 est. 99 km/h ← from the E, 98 km/h across")
  expect screen_after("\r{left}{right}") == screen_after("\r")
  expect screen_after("\r{left.repeat(4)}")
    .contains("3 Nov 02:09 est. 68 km/h ↓ from the N, 18 km/h across")
  expect screen_after("\r{right.repeat(20)}").contains("3 Nov 06:00 est. 0 km/h, 0 km/h across")
}

test "the chart shows the rating, and the wind turning as the storm goes by" {
  screen = screen_after("\r")
  expect screen.contains("│ 50 ┄┄┄") and screen.contains("3 Nov 00:00 3 Nov 06:00 UTC")

  arrows =
    screen.lines().first_where(line => line.starts_with("│wind")) else panic("there's no row")
  var turns = arrows.char_list().filter(char => "↓↙←↖↑↗→↘".char_list().has(char))
  turns.dedup()
  expect turns == ['↓', '↙', '←', '↖']
}

// These last a millisecond, last 10,000 years, stand still over a span, and are as large and as
// strong as a track may be.
const odd_tracks = [
  "2026-11-03 00:00:00,0,125.2,200,20\n2026-11-03 00:00:00.001,0,124.8,200,20",
  "0000-01-01T23:00+23:00,0,128,200,20\n9999-12-31T23:59Z,0,122,200,20",
  "2026-11-03 00:00,0.6,125,200,0.1\n2026-11-03 06:00,0.6,125,200,0.1",
  "2026-11-03 00:00,90,0,1000,10000\n2026-11-09 00:00,-89,0,1000,10000",
]

test "a history can be stepped to each end under any track" {
  survey = survey_of(short_line, odd_tracks[each(0..odd_tracks.size)], "0,200\n1,200\n9,10")
  keys = "\r{each("", left.repeat(30), right.repeat(30))}t"
  screen = frame_after(keys, survey, (60, 24)).text()
  expect screen.starts_with(" ESTIMATE") and screen.contains("▲")
}
