// Draws the map.
import extra/term_ui as ui
import extra/tui { Color, Frame, Run, Style }
import ./app { App }
import ./dots { Dots, Ink, cross }
import ./geo { Point, Site }
import ./network { Pole }
import ./ranking { Load }
import ./storm { Storm }
import ./survey { Survey }
import ./swath { Swath }
import ./viewport { Spot }

const band_kmh = 25

// A color for each band of wind, from calm up. They're all dark enough for lines to stand out.
const band_colors: [u8; 11] = [233, 17, 24, 29, 64, 94, 130, 124, 89, 54, 57]

const bright: Color = :numbered(231)

table ink_style(ink: Ink) -> Style {
  :track    => Style { color: :numbered(250) }
  :plain    => Style { color: bright }
  :suspect  => Style { color: :numbered(226), bold: true }
  :down     => Style { color: :numbered(213), bold: true }
  :selected => Style { color: :numbered(51), bold: true }
}

// A span has its wind's arrow and its poles' names once it's this many columns long.
const columns_for_details = 8.0

fn band(kmh: u16) -> Size { min(Int(kmh) / band_kmh, band_colors.size - 1) }

pub fn show(edit state: App, survey: Survey) {
  title = if state.closeup is some(closeup) {
    "Est. peak; arrows {survey.storm.track.time_text(closeup.time)}"
  } else {
    "Estimated peak wind"
  }

  ui.panel(title, width: :fill, height: :fill, () => {
    ui.canvas((edit frame) => {
      if frame.columns == 0 or frame.rows == 0 { return }
      swath = state.swath_for(survey, frame.columns, frame.rows)
      scene = state.scene(swath.projection)
      if state.picture is some((drawn, picture)) and drawn == scene {
        frame.put_frame(0, 0, picture)
      } else {
        frame = draw(state, survey, swath)
        state.picture = (scene, frame)
      }
    })

    center = Site.new(state.viewport.center())
    peak = survey.storm.peak(center, :speed, survey.storm.track.period())
    ui.label("+ est. {storm.whole_kmh(peak.kmh)} km/h {geo.describe(center.point)}")
  })
}

fn draw(state: App, survey: Survey, swath: Frozen<Swath>) -> Frame {
  frame = Frame.new((swath.projection.columns, swath.projection.rows))
  var canvas = Canvas { frame, swath, has_color: state.has_color }
  if state.has_color { canvas.paint_swath() } else { canvas.draw_contours() }
  if state.closeup is some(closeup) { canvas.draw_wind_field(survey.storm, closeup.time) }
  canvas.draw_lines(state, survey)
  canvas.mark_storm(state, survey.storm)
  canvas.write_at(state.viewport.center(), "+", Style { color: bright, bold: true })
  canvas.mark_spans(state, survey)
  canvas.draw_scale()
  canvas.name_poles(state, survey)
  if not state.has_color { canvas.write_winds() }
  canvas.frame
}

pub fn legend(state: App) {
  if not state.has_color {
    return ui.label("Est. peak wind in km/h, with a contour every {band_kmh}")
  }

  var runs: List<Run> = [Run { text: "Est. peak wind, km/h " }]
  for index, color in band_colors {
    text = "{index * band_kmh}{if index == band_colors.size - 1 { "+" } else { "" }}".pad_end(5)
    runs.push(Run { text, style: Style { color: bright, background: :numbered(color) } })
  }

  ui.styled_text(runs, wraps: false)
}

// What a cell has over the color of the wind. A name may cover only a backdrop, which is a line
// that isn't down or one of a close-up's field of arrows.
type Layer = backdrop | pole | mark

// A frame on which everything is drawn over the color of the wind.
type Canvas {
  frame: Frame,
  swath: Frozen<Swath>,
  has_color: Bool,
  written: Map<(Int, Int), Layer> = Map(),
}

fn Canvas.paint_swath(edit self) {
  for row in 0..@frame.rows {
    for column in 0..@frame.columns {
      (upper, lower) = @swath.cell(column, row)
      (color, background) = (band_colors[band(upper)], band_colors[band(lower)])
      style = Style { color: :numbered(color), background: :numbered(background) }
      @frame.put(column, row, if color == background { " " } else { "▀" }, style)
    }
  }
}

// Without color, dots mark where the band changes.
fn Canvas.draw_contours(edit self) {
  for row in 1..@frame.rows {
    for column in 1..@frame.columns {
      here = band(@swath.cell(column, row).0)
      if here != band(@swath.cell(column - 1, row).0)
          or here != band(@swath.cell(column, row - 1).0) {
        @frame.put(column, row, "·", Style { dim: true })
      }
    }
  }
}

// Without color, numbers give the wind here and there. They go in last, where there's room, since
// one that had lost a digit would be misread.
fn Canvas.write_winds(edit self) {
  for row in 1..@frame.rows by 3 {
    for column in 3..@frame.columns - 2 by 12 {
      if List.filled_by(5, i => (column - 2 + i, row)).any(cell => @written.has(cell)) { continue }
      @write(column - 1, row, "{@swath.cell(column, row).0}", Style { dim: true })
    }
  }
}

// Shows which way the wind blew all over the map at one moment.
fn Canvas.draw_wind_field(edit self, typhoon: Storm, time: Moment) {
  for row in 1..@frame.rows by 3 {
    for column in 2..@frame.columns by 6 {
      place = @swath.projection.place(Spot { column: F64(column) + 0.5, row: F64(row) + 0.5 })
      arrow = typhoon.wind(Site.new(place), time).arrow()
      @write(column, row, arrow, ink_style(:track), :backdrop)
    }
  }
}

fn Canvas.draw_lines(edit self, state: App, survey: Survey) {
  var dots = Dots.new(@frame.columns, @frame.rows)
  (projection, reports) = (@swath.projection, survey.storm.track.reports)
  for leg in 1..reports.size {
    if projection.line(reports[leg - 1].center, reports[leg].center) is some((from, to)) {
      dots.line(from, to, :track)
    }
  }

  for position, load in survey.ranked {
    (near, far) = survey.ends(load)
    (from, to) = projection.line(near.place, far.place) else continue
    status = state.status(load)
    ink: Ink = if position == state.selected {
      :selected
    } else if status == :suspect {
      :suspect
    } else {
      :plain
    }

    dots.line(from, to, ink, is_thick: status == :suspect)
    if status == :down { dots.line(from, to, :down) }
  }

  for row in 0..@frame.rows {
    for column in 0..@frame.columns {
      if dots.glyph(column, row) is some((char, ink)) {
        @write(column, row, "{char}", ink_style(ink), if char == cross { :mark } else { :backdrop })
      }
    }
  }
}

fn Canvas.mark_storm(edit self, state: App, typhoon: Storm) {
  for report in typhoon.track.reports { @write_at(report.center, "○", ink_style(:track)) }
  if state.closeup is some(closeup) {
    @write_at(typhoon.track.at(closeup.time).center, "◉", ink_style(:selected))
  }
}

fn Canvas.mark_spans(edit self, state: App, survey: Survey) {
  for load in survey.ranked {
    if @is_long_enough(survey, load) {
      @mark_ends(survey, load, ink_style(:plain))
      @mark_wind(state, survey, load, Style { color: bright, bold: true })
    }
  }

  for pole in survey.grid.poles {
    if pole.feed is none { @write_at(pole.place, "■", ink_style(:plain), :pole) }
  }

  // A source or another mark could hide the whole of a small span.
  for load in survey.ranked {
    if @is_small_and_down(state, survey, load) {
      @write_at(survey.middle(load), "{cross}", ink_style(:down))
    }
  }

  // This shows where the selected span is, however small it's drawn.
  if state.selected is none { return }
  selected = state.selected_load(survey)
  if @is_long_enough(survey, selected) { @mark_ends(survey, selected, ink_style(:selected)) }
  style = Style { ..ink_style(:selected), reverse: true }
  if @is_small_and_down(state, survey, selected) {
    @write_at(survey.middle(selected), "{cross}", style)
  } else {
    @mark_wind(state, survey, selected, style)
  }
}

fn Canvas.is_small_and_down(self, state: App, survey: Survey, load: Load) -> Bool {
  state.finding(load) == :down and not @is_long_enough(survey, load)
}

fn Canvas.is_long_enough(self, survey: Survey, load: Load) -> Bool {
  (near, far) = survey.ends(load)
  geo.distance_km(near.place, far.place) >= columns_for_details * @swath.projection.km_per_column
}

fn Canvas.mark_ends(edit self, survey: Survey, load: Load, style: Style) {
  (near, far) = survey.ends(load)
  @write_at(near.place, "●", style, :pole)
  @write_at(far.place, "●", style, :pole)
}

// Names go in after the marks, and the selected span's get the first choice of room.
fn Canvas.name_poles(edit self, state: App, survey: Survey) {
  var named = Set<Text>()
  if state.selected is not none {
    @name_ends(survey, state.selected_load(survey), ink_style(:selected), edit named)
  }

  for load in survey.ranked { @name_ends(survey, load, ink_style(:plain), edit named) }
}

fn Canvas.name_ends(edit self, survey: Survey, load: Load, style: Style, edit named: Set<Text>) {
  if not @is_long_enough(survey, load) { return }
  (near, far) = survey.ends(load)
  @name_pole(near, style, edit named)
  @name_pole(far, style, edit named)
}

// A name goes to the right of its pole, or else just above or below it. If there's no room there,
// it's left out, since a part of it could be another pole's name.
fn Canvas.name_pole(edit self, pole: Pole, style: Style, edit named: Set<Text>) {
  spot = @swath.projection.spot(pole.place) else return
  (column, row) = spot.cell()
  if @written.get((column, row)) != :pole or not named.add(pole.name) { return }

  // It needs a gap around it, so that it can't run into another name or seem to be another pole's.
  last = column + tui.display_width(pole.name)
  if last >= @frame.columns { return }
  if @are_free(column + 1, last + 1, row) { return @write(column + 1, row, pole.name, style) }
  for (next, corner) in [(row - 1, "╭"), (row + 1, "╰")] {
    if 0 <= next < @frame.rows and @are_free(column - 1, last + 1, next) {
      return @write(column, next, "{corner}{pole.name}", style)
    }
  }
}

fn Canvas.are_free(self, first: Int, last: Int, row: Int) -> Bool {
  for column in first..=last {
    if @written.get((column, row)) is some(:pole | :mark) { return false }
  }

  true
}

// The arrow is for the span's strongest crosswind, or in a close-up, for the moment that's shown.
fn Canvas.mark_wind(edit self, state: App, survey: Survey, load: Load, style: Style) {
  crossing = survey.crossing(load)
  wind = if state.closeup is some(closeup) {
    survey.storm.wind(crossing.site, closeup.time)
  } else {
    crossing.wind
  }

  @write_at(survey.middle(load), wind.arrow(), style)
}

// Draws a bar of a round length in the bottom left corner, if the whole of it fits.
fn Canvas.draw_scale(edit self) {
  km_per_column = @swath.projection.km_per_column
  most_km = km_per_column * 12.0
  power = 10.0.pow(most_km.log10().floor())
  km = power * if most_km >= power * 5.0 { 5.0 } else if most_km >= power * 2.0 { 2.0 } else { 1.0 }
  cells = (km / km_per_column).round().to_int_clamped(2, 12)
  scale = "└{"─".repeat(cells - 2)}┘ {geo.describe_length(km)}"
  if tui.display_width(scale) < @frame.columns {
    @write(1, @frame.rows - 1, scale, Style { color: bright })
  }
}

fn Canvas.write_at(edit self, place: Point, text: Str, style: Style, layer: Layer = :mark) {
  if @swath.projection.spot(place) is some(spot) {
    (column, row) = spot.cell()
    @write(column, row, text, style, layer)
  }
}

// The text's background is the color of the wind where it starts.
fn Canvas.write(edit self, column: Int, row: Int, text: Str, style: Style, layer: Layer = :mark) {
  if not (0 <= column < @frame.columns and 0 <= row < @frame.rows) { return }
  for offset in 0..tui.display_width(text) { @written[(column + offset, row)] = layer }
  if not @has_color {
    return @frame.put(column, row, text, Style { ..style, color: :usual })
  }

  (upper, lower) = @swath.cell(column, row)
  background: Color = :numbered(band_colors[band(max(upper, lower))])
  @frame.put(column, row, text, Style { ..style, background })
}
