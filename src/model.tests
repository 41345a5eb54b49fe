// A slow, plain model to compare the program with. It uses a navigator's formulas on latitudes and
// longitudes, and none of the program's code.

// A latitude and a longitude. These and all bearings are in degrees.
pub type Place = (F64, F64)

// Returns the distance from one place to another in km, and its bearing.
pub fn course(from: Place, to: Place) -> (F64, F64) {
  (a, b, turn) = (from.0.to_radians(), to.0.to_radians(), (to.1 - from.1).to_radians())
  haversine = ((b - a) / 2.0).sin().powi(2) + a.cos() * b.cos() * (turn / 2.0).sin().powi(2)
  bearing = (turn.sin() * b.cos()).atan2(a.cos() * b.sin() - a.sin() * b.cos() * turn.cos())
  (2.0 * haversine.sqrt().asin() * 6371.0, bearing.to_degrees())
}

pub fn sail(from: Place, km: F64, degrees: F64) -> Place {
  (a, angle, bearing) = (from.0.to_radians(), km / 6371.0, degrees.to_radians())
  b = (a.sin() * angle.cos() + a.cos() * angle.sin() * bearing.cos()).asin()
  turn = (bearing.sin() * angle.sin() * a.cos()).atan2(angle.cos() - a.sin() * b.sin())
  (b.to_degrees(), from.1 + turn.to_degrees())
}

pub data Wind { kmh: F64, toward: F64 }

pub fn Wind.across(self, bearing: F64) -> F64 {
  @kmh * (@toward - bearing).to_radians().sin().abs()
}

// Returns the turn from facing the center to facing downwind. Each report is a latitude and a wind.
pub fn downwind_turn(reports: [(F64, Int)]) -> F64 {
  var strongest = reports[0]
  for report in reports {
    if report.1 > strongest.1 { strongest = report }
  }

  if strongest.0 < 0.0 { -70.0 } else { 70.0 }
}

pub type Tenths = Int where -15 <= it <= 15
pub type Percent = Int where 0 <= it <= 100
pub type Percents = [Percent; 4] where it.any(percent => percent >= 10)
pub data Report { north: Tenths, east: Tenths, kmh: u8, size: Percent }

// A storm near a place on the date line.
pub data Weather { reports: [Report; 3], percents: Percents, is_southern: Bool }

const table_radii = [0.0, 0.5, 1.0, 3.0, 8.0]

pub fn Weather.home(self) -> Place {
  (if @is_southern { -25.0 } else { 25.0 }, 180.0)
}

fn Weather.center(self, report: Report) -> Place {
  (@home().0 + F64(report.north) / 10.0, @home().1 + F64(report.east) / 10.0 + 0.003)
}

// The reports are an hour apart, or as many hours as keep the storm under 150 km/h.
fn Weather.leg_hours(self) -> Int {
  centers = @reports.map(report => @center(report))
  km = max(course(centers[0], centers[1]).0, course(centers[1], centers[2]).0)
  1 + ((km / 150.0).floor().to_int() else panic("it's finite"))
}

// Returns the leg that the storm is on, this long after the first report, and the part that's done.
fn Weather.leg_at(self, hours: F64) -> (Size, F64) {
  legs = hours / F64(@leg_hours())
  if legs < 1.0 { (0, legs) } else { (1, legs - 1.0) }
}

// Every half minute of the track, in hours from its start.
pub fn Weather.half_minutes(self) -> List<F64> {
  List.filled_by(240 * @leg_hours() + 1, step => F64(step) / 120.0)
}

pub fn Weather.track_rows(self) -> Text {
  var rows = ""
  for i, report in @reports {
    (hour, (north, east)) = (i * @leg_hours(), @center(report))
    rows.add("2026-11-03 0{hour}:00,{north},{east},{report.kmh},{report.size + 5}\n")
  }

  rows
}

pub fn Weather.table_rows(self) -> Text {
  List.filled_by(4, i => "{table_radii[i + 1]},{@percents[i]}").join("\n")
}

pub fn Weather.wind(self, place: Place, hours: F64) -> Wind {
  (leg, part) = @leg_at(hours)
  (from, to) = (@reports[leg], @reports[leg + 1])
  (km, bearing) = course(place, @center_at(hours))
  radii = km / (F64(from.size) * (1.0 - part) + F64(to.size) * part + 5.0)

  var percent = 0.0
  for i in 0..4 {
    if not (table_radii[i] <= radii <= table_radii[i + 1]) { continue }
    outward = (radii - table_radii[i]) / (table_radii[i + 1] - table_radii[i])
    inner = if i == 0 { 0.0 } else { F64(@percents[i - 1]) }
    percent = inner * (1.0 - outward) + F64(@percents[i]) * outward
  }

  Wind {
    kmh: (F64(from.kmh) * (1.0 - part) + F64(to.kmh) * part) * percent / 100.0,
    toward: bearing + downwind_turn(@reports.map(report => (@center(report).0, Int(report.kmh)))),
  }
}

fn nearest_eighth(degrees: F64) -> Size {
  ((degrees / 45.0).round().to_int() else panic("it's an angle")).floor_mod(8)
}

pub fn arrow(degrees: F64) -> Text { "{"↑↗→↘↓↙←↖".char_list()[nearest_eighth(degrees)]}" }

pub fn compass(degrees: F64) -> Text {
  ["N", "NE", "E", "SE", "S", "SW", "W", "NW"][nearest_eighth(degrees)]
}

// Returns the time that's this long after a Weather's first report.
pub fn clock(hours: F64) -> Text {
  minutes = (hours * 60.0).round().to_int() else panic("it's finite")
  "3 Nov {(minutes / 60).zero_pad(2)}:{(minutes % 60).zero_pad(2)}"
}

pub type Thousandths = Int where -6 <= it <= 6

// A pole, placed this far from an earlier one that feeds it. Rows are written in order of `key`.
pub data Branch {
  feeder: u8,
  north: Thousandths,
  east: Thousandths,
  rating: Percent,
  customers: u16,
  key: u8,
}

pub type Branches = List<Branch> where 1 <= it.size <= 7

pub data Pole { place: Place, feeder: Size?, rating: Int, customers: Int, key: u8 = 0 }

// Pole i is named Pi unless a test names it, and span i is the one that feeds it.
pub data Lines { poles: List<Pole> }

// The branches grow from two sources near `home`.
pub fn Lines.new(home: Place, branches: Branches) -> Lines {
  var poles: List<Pole> = [
    Pole { place: home, feeder: none, rating: 0, customers: 3, key: 100 },
    Pole { place: (home.0 + 0.1, home.1 - 0.2), feeder: none, rating: 0, customers: 5, key: 1 },
  ]

  for branch in branches {
    feeder = branch.feeder % poles.size
    (north, east) = poles[feeder].place
    poles.push(Pole {
      place: (north + F64(branch.north) / 1000.0 + 0.0003, east + F64(branch.east) / 1000.0),
      feeder,
      rating: branch.rating + 1,
      customers: branch.customers,
      key: branch.key,
    })
  }

  Lines { poles }
}

pub fn Lines.rows(self) -> Text { @rows_named(List.filled_by(@poles.size, i => "P{i}")) }

pub fn Lines.rows_named(self, names: [Text]) -> Text {
  var rows = List<(u8, Text)>()
  for i, pole in @poles {
    (feeder, rating) = if pole.feeder is some(from) {
      ("{names[from]}", "{pole.rating}")
    } else {
      ("", "")
    }

    (north, east) = pole.place
    rows.push((pole.key, "{names[i]},{feeder},{north},{east},{rating},{pole.customers}"))
  }

  rows.sorted_by(row => row.0).map(row => row.1).join("\n")
}

// Returns the middle of each of a span's equal pieces of up to 250 m, and its bearing there.
pub fn Lines.pieces(self, span: Size) -> List<(Place, F64)> {
  feeder = @poles[span].feeder else panic("a source has no span")
  (from, to) = (@poles[feeder].place, @poles[span].place)
  (km, bearing) = course(from, to)
  var count = 1
  while km / F64(count) > 0.25 { count += 1 }
  List.filled_by(count, piece => {
    middle = sail(from, km * F64(2 * piece + 1) / F64(2 * count), bearing)
    (middle, course(middle, to).1)
  })
}

// Returns how many customers have no way to a source once these spans are down.
pub fn Lines.cut_off(self, spans: [Size]) -> Int {
  var has_power = List<Bool>(), total = 0
  for i, pole in @poles {
    has_power.push(
      if pole.feeder is some(from) { has_power[from] and not spans.has(i) } else { true }
    )
    if not has_power[i] { total += pole.customers }
  }

  total
}

// Returns a span and those between it and its source, from the source outward.
pub fn Lines.way_to(self, span: Size) -> List<Size> {
  if @poles[span].feeder is some(from) { @way_to(from) + [span] } else { [] }
}

// `troubles` has the down and suspect spans, in the ranking's order. Returns the work list's spans.
pub fn Lines.work_list(self, troubles: [Size]) -> List<Size> {
  troubles
    .filter(span => @way_to(span).all(other => other == span or not troubles.has(other)))
    .sorted_by(span => -@cut_off([span]))
}

// Returns how many customers would have nothing left to wait for, if this span were sound.
pub fn Lines.clears(self, span: Size, troubles: [Size]) -> Int {
  @cut_off(troubles) - @cut_off(troubles.filter(other => other != span))
}

pub fn Lines.span_name(self, span: Size) -> Text {
  "P{@poles[span].feeder else panic("a source has no span")}–P{span}"
}

// An engineer's list, kept by hand. `loads` has each span and its load, in the ranking's order.
pub data Desk {
  lines: Lines,
  loads: List<(Size, Int)>,
  selected: Size?,
  threshold: Int = 100,
  shows_work_list: Bool = false,
  // The file's rows, as spans and their statuses.
  rows: List<(Size, Text)> = [],
  // The rows before each change, and the span that its key was pressed on.
  past: List<(List<(Size, Text)>, Size)> = [],
}

fn Desk.status(self, span: Size) -> Text { @rows.first_where(row => row.0 == span)?.1 else "" }

pub fn Desk.down(self) -> List<Size> { @rows.filter(row => row.1 == "down").map(row => row.0) }

pub fn Desk.troubles(self) -> List<Size> {
  @loads
    .filter(
      ((span, load)) => @status(span) == "down" or (@status(span) == "" and load >= @threshold)
    )
    .map(load => load.0)
}

pub fn Desk.list(self) -> List<Size> {
  if @shows_work_list { @lines.work_list(@troubles()) } else { @loads.map(load => load.0) }
}

// Returns the spans that a crew would be handed, each with what's known of it.
pub fn Desk.sheet(self) -> List<(Size, Text)> {
  var spans = List<(Size, Text)>()
  for span in @list() {
    if span != @selected and not 0 < spans.size < 10 { continue }
    unchecked = if @troubles().has(span) { "suspect" } else { "unchecked" }
    spans.push((span, if @status(span) == "" { unchecked } else { @status(span) }))
  }

  spans
}

fn Desk.set(edit self, span: Size, status: Str) {
  if @rows.find_where(row => row.0 == span) is some(at) {
    @rows[at].1 = status
  } else if status != "" {
    @rows.push((span, status))
  }
}

pub fn Desk.find(edit self, span: Size) {
  @selected = span
  if not @list().has(span) { @shows_work_list = false }
}

pub fn Desk.press(edit self, key: Char) {
  (before, row) = (copy @rows, @list().find_where(span => span == @selected) else 0)
  match (key, @selected) {
    ('o', some(span)) => @set(span, "sound")
    ('x', some(span)) => @set(span, "down")
    ('r', some(span)) => @set(span, "repaired")
    ('c', some(span)) => @set(span, "")
    ('p', some(last)) => for span in @lines.way_to(last) {
      if @status(span) == "" { @set(span, "sound") }
    }
    ('u', _) => if @past.pop() is some((rows, span)) {
      @rows = rows
      @find(span)
    }
    ('\t', _) => @shows_work_list = not @shows_work_list
    ('[', _) => @threshold = max(@threshold - 5, 10)
    (']', _) => @threshold = min(@threshold + 5, 300)
    else => {}
  }

  if key != 'u' and @rows != before and @selected is some(span) { @past.push((before, span)) }
  list = @list()
  if not list.any(span => span == @selected) {
    @selected = list.get(if key == '\t' { 0 } else { row }) else list.last()
  }
}

fn Lines.nearest_km(self, place: Place) -> F64 {
  @poles.map(pole => course(place, pole.place).0).min() else panic("there's a source")
}

// Returns what's said of a track with these first and last centers.
pub fn Lines.warning(self, first: Place, last: Place) -> Text? {
  (start, end) = (@nearest_km(first), @nearest_km(last))
  ends = match (start <= 300.0, end <= 300.0) {
    (true, true) => "starts {start.round()} km and ends {end.round()} km"
    (true, false) => "starts {start.round()} km"
    (false, true) => "ends {end.round()} km"
    (false, false) => return none
  }

  "Track {ends} from the lines: winds may be too low"
}

// A storm that passes south of `home`, changing as it goes.
pub fn passing_storm(is_southern: Bool) -> Weather {
  reports = [
    Report { north: -8, east: 12, kmh: 180, size: 25 },
    Report { north: -4, east: 0, kmh: 220, size: 20 },
    Report { north: 3, east: -12, kmh: 150, size: 35 },
  ]

  Weather { reports, percents: [40, 100, 50, 20], is_southern }
}

// Three spans in a row, of one piece each, which run north, southeast and east.
pub fn crooked_line(home: Place) -> Lines {
  (north, east) = home
  Lines {
    poles: [
      Pole { place: home, feeder: none, rating: 0, customers: 1 },
      Pole { place: (north + 0.0013, east), feeder: 0, rating: 100, customers: 20 },
      Pole { place: (north, east + 0.0013), feeder: 1, rating: 95, customers: 300 },
      Pole { place: (north, east + 0.003), feeder: 2, rating: 80, customers: 4000 },
    ],
  }
}

// Returns where the center is, this long after the first report.
pub fn Weather.center_at(self, hours: F64) -> Place {
  (leg, part) = @leg_at(hours)
  (length, way) = course(@center(@reports[leg]), @center(@reports[leg + 1]))
  sail(@center(@reports[leg]), length * part, way)
}

fn times_between(from: F64, to: F64) -> List<F64> {
  List.filled_by(481, step => from + (to - from) * F64(step) / 480.0)
}

pub fn Weather.strongest(self, place: Place, from: F64, to: F64) -> F64 {
  speeds = times_between(from, to).map(hours => @wind(place, hours).kmh)
  speeds.max() else panic("some times were tried")
}

// Returns the time of the most crosswind between two others, and the wind then.
pub fn Weather.most_across(self, place: Place, bearing: F64, from: F64, to: F64) -> (F64, Wind) {
  winds = times_between(from, to).map(hours => (hours, @wind(place, hours)))
  winds.max_by(tried => tried.1.across(bearing)) else panic("some times were tried")
}
