// These read the map off the screen, as a user would, and compare it with a model.
import io
import system { FakeDisk }
import ./helpers { findings_file, hours_at, short_line, survey_of, survey_under }
import ./model { Place }
import ./screens {
  Cell, Keys, Viewer, cells_of, down, frame_after, left, panel_of, right, screen_after, text_of,
  with_findings, words_on,
}
import ./viewport { Projection }

with Fs, Disk, FileInfo, FileControl = FakeDisk.new()

data Chart { cells: List<List<Cell>>, projection: Projection }

// The projection comes from the viewport, so a swath that's left over from another won't match.
fn Chart.new(state: App, frame: Frame) -> Chart {
  var cells = panel_of(frame, "Est")
  _ = cells.pop()  // This is the line about the middle of the map.
  projection = state.viewport.projection(cells[0].size, cells.size)
  Chart { cells, projection }
}

// `depth` is how far down the cell the place is, from 0 to 1.
fn Chart.place(self, column: Int, row: Int, depth: F64 = 0.5) -> Place {
  point = @projection.place(Spot { column: F64(column) + 0.5, row: F64(row) + depth })
  (geo.latitude(point), geo.longitude(point))
}

fn Chart.cell_at(self, place: Place) -> Cell {
  spot = @projection.spot(geo.point(place.0, place.1)) else panic("it's off the map")
  (column, row) = spot.cell()
  @cells[row][column]
}

// It's strong enough to need every color.
const strong_storm = "2026-11-03 00:00,0,128,300,22.239\n2026-11-03 06:00,0,122,300,22.239"

// That storm doesn't change as it goes, so a place's peak depends only on how near the track it is.
fn strong_peak(place: Place) -> F64 {
  radii = model.course(place, (0.0, place.1.clamp(122.0, 128.0))).0 / 22.239
  if radii <= 3.0 {
    300.0 - 75.0 * max(radii - 1.0, 0.0)
  } else {
    150.0 * max(10.0 - radii, 0.0) / 7.0
  }
}

// Returns each color in the legend, with the wind that's written on it.
fn legend_of(frame: Frame) -> List<(Color, F64)> {
  row = cells_of(frame).first_where(row => text_of(row).starts_with("Est. peak wind, km/h"))
    else panic("there's no legend")
  var bands = List<(Color, F64)>()
  for swatch in row.chunks_by(cell => cell.style.background) {
    if text_of(swatch).trim_chars(ascii_set(" +")).to_float() is some(kmh) {
      bands.push((swatch[0].style.background, kmh))
    }
  }

  bands
}

test "each color on the map is the legend's for the peak wind there" {
  keys = each("mtdw", "tsm", "t+aa")
  var viewer = Viewer.new(survey_of(short_line, strong_storm))
  frame = viewer.frame_after(keys)
  (chart, bands) = (Chart.new(viewer.state, frame), legend_of(frame))
  expect bands.map(band => band.1) == List.filled_by(11, i => 25.0 * F64(i))

  var seen = Set<Size>()
  for row, cells in chart.cells[..chart.cells.size - 1] {  // The last row has the scale.
    for column, cell in cells {
      (upper, lower) =
        (strong_peak(chart.place(column, row, 0.25)), strong_peak(chart.place(column, row, 0.75)))
      painted: List<(Color, F64)> = match cell.char {
        '▀' => [(cell.style.color, upper), (cell.style.background, lower)]
        ' ' => [(cell.style.background, upper), (cell.style.background, lower)]
        else => [(cell.style.background, max(upper, lower))]
      }

      for (color, kmh) in painted {
        at = bands.find_where(band => band.0 == color) else panic("it isn't in the legend")

        // A pixel's peak is found to within 0.5, and then rounded.
        expect kmh >= bands[at].1 - 0.501
        if bands.get(at + 1) is some(next) { expect kmh < next.1 + 0.001 }
        seen.add(at)
      }
    }
  }

  // Where the wind falls steeply, a band can lie between two rows. This view has them all.
  if keys == "mtdw" { expect seen.size == bands.size }
}

test "without color, each number is the peak wind there, and contours mark where a band ends" {
  var viewer = Viewer.new(survey_of(short_line, strong_storm), has_color: false)
  frame = viewer.frame_after("mtdw")
  chart = Chart.new(viewer.state, frame)
  var numbers = 0, contours = 0
  for row in 1..chart.cells.size - 1 {
    cells = chart.cells[row]
    for column in 1..cells.size - 1 {
      peaks = [(column, row), (column - 1, row), (column, row - 1)].map(
        at => strong_peak(chart.place(at.0, at.1, 0.25))
      )

      // Whether the band changes here, for a pixel that's found exactly and one that's 0.5 low.
      changes = [0.5, 0.0].map(slack => {
        bands = peaks.map(kmh => min(((kmh + slack) / 25.0).floor(), 10.0))
        bands[0] != bands[1] or bands[0] != bands[2]
      })

      if cells[column].char == ' ' { expect changes.has(false) }
      if cells[column].char == '·' {
        expect changes.has(true)
        contours += 1
      }

      // A number starts one cell to the left of its place.
      if cells[column].char.is_digit() and not cells[column - 1].char.is_digit() {
        digits =
          cells[column..].chunks_by(cell => cell.char.is_digit()).first() else panic("it has one")
        peak = strong_peak(chart.place(column + 1, row, 0.25))
        expect text_of(digits).to_float() is some(kmh) and peak - 1.001 <= kmh <= peak + 0.501
        numbers += 1
      }
    }
  }

  expect numbers >= 20 and contours >= 200
}

test "the scale's bar is as long as it says" {
  var viewer = Viewer.new(survey_of(short_line), size: (40, 12))
  frame = viewer.frame_after("m{"-".repeat(each(0..16))}")
  chart = Chart.new(viewer.state, frame)
  row = chart.cells[chart.cells.size - 1]
  last = row.find_where(cell => cell.char == '┘') else panic("there's no scale")
  (number, some(unit)) = text_of(row[last + 2..]).cut(' ') else panic("it has no unit")
  km = (number.to_float() else panic("it has no length"))
    / if unit.starts_with("km") { 1.0 } else { 1000.0 }
  cell_km = model.course(chart.place(10, 2), chart.place(11, 2)).0
  expect row[1].char == '└' and F64(last).is_near(km / cell_km, 0.51)
}

test "a close-up's field of arrows and its center are for the time that's shown" {
  weather = model.passing_storm(each(false, true))
  survey = survey_under(weather, model.crooked_line(weather.home()))
  steps = each("", left.repeat(2), right.repeat(9))
  var viewer = Viewer.new(survey, size: (80, 40))
  frame = viewer.frame_after("\rmt-{steps}")
  closeup = viewer.state.closeup else panic("Enter zooms in")
  (chart, hours) = (Chart.new(viewer.state, frame), hours_at(survey, closeup.time))
  expect frame.text().contains("arrows {survey.storm.track.time_text(closeup.time)}")
  expect chart.cell_at(weather.center_at(hours)).char == '◉'

  var seen = Set<Char>()
  for row, cells in chart.cells {
    for column, cell in cells {
      // A span's own arrow is bold.
      if cell.style.bold or not "↑↗→↘↓↙←↖·".char_list().has(cell.char) { continue }
      wind = weather.wind(chart.place(column, row), hours)
      expect "{cell.char}" == if wind.kmh < 0.5 { "·" } else { model.arrow(wind.toward) }
      seen.add(cell.char)
    }
  }

  expect seen.size >= 8
}

test "a span's arrow is for its strongest crosswind, or in a close-up, for the time that's shown" {
  weather = model.passing_storm(each(false, true))
  lines = model.crooked_line(weather.home())
  survey = survey_under(weather, lines)
  var viewer = Viewer.new(survey, size: (120, 60))
  frame = viewer.frame_after(each("m++", "\rm---", "\rm---{left.repeat(3)}"))
  chart = Chart.new(viewer.state, frame)
  for span in 1..=3 {
    [(middle, bearing)] = lines.pieces(span) else panic("it has one piece")
    wind = if viewer.state.closeup is some(closeup) {
      weather.wind(middle, hours_at(survey, closeup.time))
    } else {
      weather.most_across(middle, bearing, 0.0, 2.0).1
    }

    expect "{chart.cell_at(middle).char}" == model.arrow(wind.toward)
  }
}

// Returns how S–A, A–B and B–C are drawn, a quarter of the way along each.
fn inks_after(keys: Str) -> List<Text> {
  var viewer = Viewer.new(survey_of(short_line), size: (120, 60))
  frame = viewer.frame_after("m+{keys}")
  chart = Chart.new(viewer.state, frame)
  [(0.5995, 125.0), (0.601, 125.0005), (0.6005, 125.002)].map(place => {
    match chart.cell_at(place).style.color {
      :numbered(231) => "white"
      :numbered(226) => "yellow"
      :numbered(51) => "cyan"
      else => "other"
    }
  })
}

test "a suspect span is yellow, by the threshold that's chosen, and the selected one is cyan" {
  expect inks_after("") == ["yellow", "white", "cyan"]
  expect inks_after("]]") == ["white", "white", "cyan"]
  expect inks_after("[[[[{down}") == ["cyan", "yellow", "yellow"]
}

test "without color, a suspect span is thick" {
  for (keys, dots) in [("m+", 2), ("m+[[[[", 4)] {
    var viewer = Viewer.new(survey_of(short_line), size: (120, 60), has_color: false)
    frame = viewer.frame_after(keys)
    braille = Int(Chart.new(viewer.state, frame).cell_at((0.601, 125.0005)).char) - 0x2800
    expect u8(braille).count_ones() == dots
  }
}

test "only a down span is drawn in crosses, with or without color, and even if it's selected" {
  io.save("findings.csv", findings_file("A,{each("sound", "repaired")}\nB,down"))
  has_color = each(false, true)
  var viewer = Viewer.new(survey_of(short_line), with_findings, (120, 60), has_color)
  for (keys, color) in [("m+", Color.numbered(213)), (screens.end, Color.numbered(51))] {
    frame = viewer.frame_after(keys)
    chart = Chart.new(viewer.state, frame)
    cells = [(0.5995, 125.0), (0.601, 125.0005), (0.6005, 125.002)].map(at => chart.cell_at(at))
    expect cells.map(cell => cell.char == '×') == [false, true, false]

    // S–A is over its rating, but has been checked.
    expect u8(Int(cells[0].char) - 0x2800).count_ones() == 4
    if has_color {
      expect cells[0].style.color == bright and cells[1].style.color == color
    }
  }
}

test "a down span shows however small it's drawn, even at a source" {
  rows = "{short_line}\nT,,1,124,,0\nU,T,1.0001,124,500,1"
  for (status, is_crossed) in [("down", true), ("repaired", false)] {
    io.save("findings.csv", findings_file("U,{status}"))
    var viewer = Viewer.new(survey_of(rows), with_findings, has_color: false)
    expect viewer.press("t").contains("×") == is_crossed
    expect viewer.press(screens.end).contains("×") == is_crossed
  }
}

test "the track is drawn through each report, and along every leg" {
  survey = survey_of(short_line, """
    2026-11-03 00:00,0,128,200,20
    2026-11-03 06:00,0,122,200,20
    2026-11-03 12:00,3,122,200,20
    """)
  var viewer = Viewer.new(survey, size: (120, 60))
  frame = viewer.frame_after("mt")
  chart = Chart.new(viewer.state, frame)
  for place in [(0.0, 128.0), (0.0, 122.0), (3.0, 122.0)] {
    expect chart.cell_at(place).char == '○'
  }

  // It's dashed, so some cells on the way are empty.
  for way in [
    List.filled_by(9, i => (0.0, 126.0 + F64(i) * 0.05)),
    List.filled_by(9, i => (1.0 + F64(i) * 0.05, 122.0)),
  ] {
    expect way.any(place => chart.cell_at(place).char is '⠁'..='⣿')
  }
}

test "a pole's name isn't cut down to another pole's" {
  survey =
    survey_of("104,,0.6,125,,0\n104228,104,0.6,125.0007,500,1\n104229,104228,0.6,125.0014,50,1")
  map = panel_of(frame_after("\r", survey), "Est. peak").map(row => text_of(row)).join("\n")
  expect map.contains("104228") and map.contains("104229")
}

test "a scale that has no room isn't cut down to a shorter length" {
  rows = panel_of(frame_after("t", survey_of(short_line), (61, 24)), "Est").map(row => text_of(row))
  expect rows.all(row => not row.contains("└") or row.contains(" km"))
}

// Returns the column and the text of each run of capitals in a row.
fn names_in(cells: [Cell]) -> List<(Int, Text)> {
  var names = List<(Int, Text)>(), column = 0
  for run in cells.chunks_by(cell => cell.char is 'A'..='Z') {
    if run[0].char is 'A'..='Z' { names.push((column, text_of(run))) }
    column += run.size
  }

  names
}

type Moves = List<u8> where it.size <= 5

test "whatever the map has room for, each name is whole and at its own pole, and so is the scale" (
  branches: model.Branches,
  lengths: [u8; 9],
  moves: Moves,
  size: (u8, u8),
  is_closeup: Bool,
  has_color: Bool,
) {
  weather = model.passing_storm(false)
  lines = model.Lines.new(weather.home(), branches)

  // Each name is a letter of its own, repeated, so a part of it can't pass for a whole one.
  names = List.filled_by(lines.poles.size, i => "ABCDEFGHI"[i..i + 1].repeat(lengths[i] % 14 + 1))
  survey = survey_of(lines.rows_named(names), weather.track_rows(), weather.table_rows())
  keys = moves.map(key => ["+", "-", "w", "a", "s", "d", "m", down][key % 8]).join("")
  (columns, rows) = (Int(size.0) % 50 + 56, Int(size.1) % 12 + 22)
  var viewer = Viewer.new(survey, size: (columns, rows), has_color: has_color)
  frame = viewer.frame_after(if is_closeup { "\r{keys}" } else { keys })

  chart = Chart.new(viewer.state, frame)
  for row, cells in chart.cells {
    for (column, name) in names_in(cells) {
      pole = names.find(name) else panic("{name} is no pole's name")
      (north, east) = lines.poles[pole].place
      spot = chart.projection.spot(geo.point(north, east)) else panic("it's off the map")
      (pole_column, pole_row) = spot.cell()
      expect chart.cells[pole_row][pole_column].char is '●' | '■'

      // A name follows its pole, or a corner that points at it.
      expect pole_column == column - 1
      expect pole_row == match cells[pole_column].char {
        '╭' => row + 1
        '╰' => row - 1
        else => row
      }
    }

    if text_of(cells).cut_text("└") is (_, some(scale)) {
      (bar, some(length)) = scale.cut_text("┘ ") else panic("the scale has no length")
      (number, some(unit)) = length.cut(' ') else panic("the scale has no unit")
      expect bar.char_list().all(char => char == '─') and number.to_int() is not none
      expect unit.starts_with("km") or unit.starts_with("m")
    }
  }
}

test "the map gives the peak wind at its middle, as it moves" {
  expect screen_after("").contains("+ est. 100 km/h 0.600°N 125.001°E")
  expect screen_after("tsl") == screen_after("")

  // The table gives 187.51 km/h here.
  expect screen_after("-".repeat(12) + "sss").contains("+ est. 188 km/h 0.250°N 125.001°E")
}

test "a source that feeds nothing is left out when the map is fitted" {
  keys = each("", "t", "tl")
  rows = each("T,,0,0,,0\n{short_line}", "{short_line}\nT,,0,0,,0")
  expect words_on(frame_after(keys, survey_of(rows))) == screen_after(keys)
}

test "the map has the lines, and when it's close enough, the poles and each span's wind" {
  map = screen_after("m++")
  for part in ["■S", "●A", "●B", "●C", "←", "↙", "⣿"] { expect map.contains(part) }

  far = screen_after("mt")
  expect far.contains("○") and far.contains("←") and not far.contains("●")
}

test "without color, the map has contours and numbers" {
  var viewer = Viewer.new(survey_of(short_line), has_color: false)
  screen = viewer.frame_after("mt").text()
  expect screen.contains("··120··") and not screen.contains("▀")
  expect screen.contains("Est. peak wind in km/h, with a contour every 25")

  // All along the track the wind is 200 km/h, and the dashes mustn't turn that into 2 or 20.
  row = screen.lines().first_where(line => line.contains("○")) else panic("there's no track")
  expect not row.replace("200", "").bytes.any(byte => byte.is_digit())
}

test "the map that's kept is the one that would be drawn afresh" (keys: Keys) {
  choices = ["x", "o", "p", "u", "]]", "\t", "\r", "\x1b", down, screens.left.repeat(4), "m", "d"]
  var viewer = Viewer.new(survey_of(short_line), with_findings)
  _ = viewer.press("++")
  for key in keys {
    kept = screens.cells_of(viewer.frame_after(choices[key % choices.size]))
    viewer.state.picture = none
    expect screens.cells_of(viewer.frame_after("")) == kept
  }
}
