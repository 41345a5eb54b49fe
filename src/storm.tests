import ./helpers { storm_of, westbound }

fn wind_at_three(north: F64, east: F64) -> Wind {
  storm = storm_of(westbound)
  storm.wind(Site.new(geo.point(north, east)), storm.track.start() + 3h)
}

test "the wind follows the table, scaled by the storm's strength and size" {
  expect wind_at_three(0.2, 125.0).kmh.is_near(200.0, 0.01)
  expect wind_at_three(0.0, 124.4).kmh.is_near(100.0, 0.01)
  expect wind_at_three(3.0, 125.0).kmh == 0.0
}

test "north of the equator, the wind circles counterclockwise and turns inward" {
  for (north, east, degrees) in [(0.2, 125.0, 250.0), (0.0, 125.2, 340.0), (-0.2, 125.0, 70.0)] {
    toward = wind_at_three(north, east).toward else panic("it's off the center")
    expect toward.along(Heading.of_degrees(degrees)).is_near(1.0, 1e-9)
  }
}

test "south of the equator, it circles clockwise" {
  storm = storm_of("2026-02-01 00:00,-17,178,200,20\n2026-02-01 06:00,-17,177,200,20")
  wind = storm.wind(Site.new(geo.point(-16.8, 178.0)), storm.track.start())
  expect wind.toward is some(toward) and toward.along(Heading.of_degrees(110.0)).is_near(1.0, 1e-9)
}

test "only the part of the wind that's across a span counts" {
  wind = wind_at_three(0.2, 125.0)  // It blows toward 250°.
  for (axis, kmh) in [(250.0, 0.0), (70.0, 0.0), (160.0, 200.0), (340.0, 200.0), (100.0, 100.0)] {
    expect wind.across(Heading.of_degrees(axis)).is_near(kmh, 0.01)
  }
}

test "if a table has wind at the very center, all of it counts against any span" {
  storm = storm_of(westbound, "0,100\n3,50")
  wind = storm.wind(Site.new(geo.point(0.0, 128.0)), storm.track.start())
  expect wind.toward is none and wind.across(Heading.of_degrees(each(0.0, 90.0))) == 200.0
}

fn peak_at(storm: Storm, north: F64, east: F64, measure: Measure = :speed) -> Wind {
  storm.peak(Site.new(geo.point(north, east)), measure, storm.track.period())
}

test "a place that's calm at both reports still gets the storm that passed between them" {
  storm = storm_of(westbound)
  site = Site.new(geo.point(0.6, 124.7))
  for report in storm.track.reports { expect storm.wind(site, report.time).kmh == 0.0 }

  peak = peak_at(storm, 0.6, 124.7)
  expect peak.kmh.is_near(100.0, fine_kmh)
  expect (peak.time - storm.track.start() - 198m).abs() < 2m
}

test "a tiny, fast storm with a thin ring of wind isn't stepped over" {
  storm =
    storm_of("2026-11-03 00:00,0,140,200,1\n2026-11-03 12:00,0,120,200,1", "0.9,0\n1,100\n1.1,0")
  expect peak_at(storm, 0.001, 131.2345).kmh > 195.0
}

test "a storm is followed over the date line, and not back around the world" {
  storm = storm_of("2026-11-03 00:00,0,-177,200,22.239\n2026-11-03 06:00,0,177,200,22.239")
  expect peak_at(storm, 0.2, 180.0).kmh.is_near(200.0, fine_kmh)
  expect peak_at(storm, 0.2, 0.0).kmh == 0.0
}

test "a storm that stands still has its peak found as it grows" {
  storm = storm_of("2026-11-03 00:00,0,125,200,5\n2026-11-03 06:00,0,125,200,100")
  expect peak_at(storm, 0.3, 125.0).kmh.is_near(200.0, fine_kmh)
}

test "the peak in a period leaves out the rest of the storm" {
  storm = storm_of(westbound)
  (site, start) = (Site.new(geo.point(0.0, 125.0)), storm.track.start())
  peak = storm.peak(site, :speed, Period { start: start + 216m, end: start + 5h })
  expect peak.time == start + 216m and peak.kmh.is_near(100.0, 0.01)
}

// The rest compares the search with a plain model, which tries every half minute. The model uses a
// navigator's formulas on latitudes and longitudes, and none of the program's code.
type Tenths = Int where -15 <= it <= 15
type Percent = Int where 0 <= it <= 100
data Report { north: Tenths, east: Tenths, kmh: u8, size: Percent }
data Case { reports: [Report; 3], percents: [Percent; 4], is_southern: Bool, span_degrees: u8 }

const model_radii = [0.0, 0.5, 1.0, 3.0, 8.0]

// The site is on the date line, and the reports are an hour apart.
fn Case.site(self) -> (F64, F64) {
  (if @is_southern { -25.0 } else { 25.0 }, 180.0)
}

fn Case.center(self, report: Report) -> (F64, F64) {
  (@site().0 + F64(report.north) / 10.0, @site().1 + F64(report.east) / 10.0 + 0.003)
}

fn Case.storm(self) -> Storm {
  var reports = "", steps = ""
  for hour, report in @reports {
    (north, east) = @center(report)
    reports.add("2026-11-03 0{hour}:00,{north},{east},{report.kmh},{report.size + 5}\n")
  }

  for i, percent in @percents { steps.add("{model_radii[i + 1]},{percent}\n") }
  storm_of(reports, steps)
}

// Returns the angle at the Earth's center between two places, and the bearing of the second.
fn course(from: (F64, F64), to: (F64, F64)) -> (F64, F64) {
  (a, b, turn) = (from.0.to_radians(), to.0.to_radians(), (to.1 - from.1).to_radians())
  haversine = ((b - a) / 2.0).sin().powi(2) + a.cos() * b.cos() * (turn / 2.0).sin().powi(2)
  bearing = (turn.sin() * b.cos()).atan2(a.cos() * b.sin() - a.sin() * b.cos() * turn.cos())
  (2.0 * haversine.sqrt().asin(), bearing)
}

fn sail(from: (F64, F64), angle: F64, bearing: F64) -> (F64, F64) {
  a = from.0.to_radians()
  b = (a.sin() * angle.cos() + a.cos() * angle.sin() * bearing.cos()).asin()
  turn = (bearing.sin() * angle.sin() * a.cos()).atan2(angle.cos() - a.sin() * b.sin())
  (b.to_degrees(), from.1 + turn.to_degrees())
}

// Returns the wind and the crosswind.
fn Case.model(self, hours: F64) -> (F64, F64) {
  (leg, part) = if hours < 1.0 { (0, hours) } else { (1, hours - 1.0) }
  (from, to) = (@reports[leg], @reports[leg + 1])
  (length, way) = course(@center(from), @center(to))
  (angle, bearing) = course(@site(), sail(@center(from), length * part, way))
  radii = angle * 6371.0 / (F64(from.size) * (1.0 - part) + F64(to.size) * part + 5.0)

  var percent = 0.0
  for i in 0..4 {
    if not (model_radii[i] <= radii <= model_radii[i + 1]) { continue }
    outward = (radii - model_radii[i]) / (model_radii[i + 1] - model_radii[i])
    inner = if i == 0 { 0.0 } else { F64(@percents[i - 1]) }
    percent = inner * (1.0 - outward) + F64(@percents[i]) * outward
  }

  kmh = (F64(from.kmh) * (1.0 - part) + F64(to.kmh) * part) * percent / 100.0
  toward = bearing.to_degrees() + if @is_southern { -70.0 } else { 70.0 }
  (kmh, kmh * (toward - F64(@span_degrees)).to_radians().sin().abs())
}

test "a peak is a wind that the model has, and the model has none stronger" (case: Case) {
  storm = case.storm()
  axis = Heading.of_degrees(F64(case.span_degrees))
  strongest = peak_at(storm, case.site().0, case.site().1)
  crossing = peak_at(storm, case.site().0, case.site().1, :across(axis))

  for peak in [strongest, crossing] {
    (kmh, across) = case.model((peak.time - storm.track.start()).float_seconds() / 3600.0)
    expect peak.kmh.is_near(kmh, 0.001) and peak.across(axis).is_near(across, 0.001)
  }

  for step in 0..=240 {
    (kmh, across) = case.model(F64(step) / 120.0)
    expect kmh <= strongest.kmh + 0.051 and across <= crossing.across(axis) + 0.051
  }
}
