import ./helpers { storm_of, westbound }
import ./model

fn wind_at_three(north: F64, east: F64) -> Wind {
  storm = storm_of(westbound)
  storm.wind(Site.new(geo.point(north, east)), storm.track.start() + 3h)
}

test "the wind follows the table, scaled by the storm's strength and size" {
  expect wind_at_three(0.2, 125.0).kmh.is_near(200.0, 0.01)
  expect wind_at_three(0.0, 124.4).kmh.is_near(100.0, 0.01)
  expect wind_at_three(3.0, 125.0).kmh == 0.0
}

test "north of the equator, the wind circles counterclockwise and turns inward" {
  for (north, east, degrees) in [(0.2, 125.0, 250.0), (0.0, 125.2, 340.0), (-0.2, 125.0, 70.0)] {
    toward = wind_at_three(north, east).toward else panic("it's off the center")
    expect toward.along(Heading.of_degrees(degrees)).is_near(1.0, 1e-9)
  }
}

test "south of the equator, it circles clockwise" {
  storm = storm_of("2026-02-01 00:00,-17,178,200,20\n2026-02-01 06:00,-17,177,200,20")
  wind = storm.wind(Site.new(geo.point(-16.8, 178.0)), storm.track.start())
  expect wind.toward is some(toward) and toward.along(Heading.of_degrees(110.0)).is_near(1.0, 1e-9)
}

test "a storm that crosses the equator at one strength keeps the spin that it started with" {
  for (first, degrees) in [(0.1, 250.0), (-0.1, 110.0)] {
    storm =
      storm_of("2026-02-01 00:00,{first},125,200,20\n2026-02-01 06:00,{-first * 50.0},125,200,20")
    wind = storm.wind(Site.new(geo.point(0.2 - first * 50.0, 125.0)), storm.track.end())
    expect wind.toward is some(toward)
      and toward.along(Heading.of_degrees(degrees)).is_near(1.0, 1e-9)
  }
}

type Reports = List<(u8, u8)> where 2 <= it.size <= 6

test "the strongest report sets the whole track's spin, and the earliest of those that tie" (
  drawn: Reports,
) {
  latitudes = [-20.0, -0.001, -0.0, 0.0, 0.001, 20.0]
  reports = drawn.map(((north, kmh)) => (latitudes[north % latitudes.size], Int(kmh % 3) * 100))
  var rows = ""
  for i, (north, kmh) in reports {
    rows.add("2026-11-{10 + 2 * i} 00:00,{north},125,{kmh},20\n")
  }

  storm = storm_of(rows)
  expected = Heading.of_degrees(180.0 + model.downwind_turn(reports))
  for i, (north, _) in reports {
    wind = storm.wind(Site.new(geo.point(north + 0.2, 125.0)), storm.track.start() + 48h * i)
    expect wind.toward is some(toward) and toward.along(expected).is_near(1.0, 1e-9)
  }
}

test "only the part of the wind that's across a span counts" {
  wind = wind_at_three(0.2, 125.0)  // It blows toward 250°.
  for (axis, kmh) in [(250.0, 0.0), (70.0, 0.0), (160.0, 200.0), (340.0, 200.0), (100.0, 100.0)] {
    expect wind.across(Heading.of_degrees(axis)).is_near(kmh, 0.01)
  }
}

test "if a table has wind at the very center, all of it counts against any span" {
  storm = storm_of(westbound, "0,100\n3,50")
  wind = storm.wind(Site.new(geo.point(0.0, 128.0)), storm.track.start())
  expect wind.toward is none and wind.across(Heading.of_degrees(each(0.0, 90.0))) == 200.0
}

fn peak_at(storm: Storm, north: F64, east: F64, measure: Measure = :speed) -> Wind {
  storm.peak(Site.new(geo.point(north, east)), measure, storm.track.period())
}

test "a place that's calm at both reports still gets the storm that passed between them" {
  storm = storm_of(westbound)
  site = Site.new(geo.point(0.6, 124.7))
  for report in storm.track.reports { expect storm.wind(site, report.time).kmh == 0.0 }

  peak = peak_at(storm, 0.6, 124.7)
  expect peak.kmh.is_near(100.0, fine_kmh)
  expect (peak.time - storm.track.start() - 198m).abs() < 2m
}

test "a tiny, fast storm with a thin ring of wind isn't stepped over" {
  storm =
    storm_of("2026-11-03 00:00,0,140,200,1\n2026-11-03 15:00,0,120,200,1", "0.9,0\n1,100\n1.1,0")
  expect peak_at(storm, 0.001, 131.2345).kmh > 195.0
}

test "a storm is followed over the date line, and not back around the world" {
  storm = storm_of("2026-11-03 00:00,0,-177,200,22.239\n2026-11-03 06:00,0,177,200,22.239")
  expect peak_at(storm, 0.2, 180.0).kmh.is_near(200.0, fine_kmh)
  expect peak_at(storm, 0.2, 0.0).kmh == 0.0
}

test "a storm that stands still has its peak found as it grows" {
  storm = storm_of("2026-11-03 00:00,0,125,200,5\n2026-11-03 06:00,0,125,200,100")
  expect peak_at(storm, 0.3, 125.0).kmh.is_near(200.0, fine_kmh)
}

test "the peak in a period leaves out the rest of the storm" {
  storm = storm_of(westbound)
  (site, start) = (Site.new(geo.point(0.0, 125.0)), storm.track.start())
  peak = storm.peak(site, :speed, Period { start: start + 216m, end: start + 5h })
  expect peak.time == start + 216m and peak.kmh.is_near(100.0, 0.01)
}

test "a peak is a wind that the model has, and the model has none stronger" (
  weather: model.Weather,
  span_degrees: u8,
) {
  storm = storm_of(weather.track_rows(), weather.table_rows())
  (home, bearing) = (weather.home(), F64(span_degrees))
  axis = Heading.of_degrees(bearing)
  strongest = peak_at(storm, home.0, home.1)
  crossing = peak_at(storm, home.0, home.1, :across(axis))

  for peak in [strongest, crossing] {
    wind = weather.wind(home, (peak.time - storm.track.start()).float_seconds() / 3600.0)
    expect peak.kmh.is_near(wind.kmh, 0.001)
      and peak.across(axis).is_near(wind.across(bearing), 0.001)
  }

  for hours in weather.half_minutes() {
    wind = weather.wind(home, hours)
    expect wind.kmh <= strongest.kmh + 0.051
      and wind.across(bearing) <= crossing.across(axis) + 0.051
  }
}
