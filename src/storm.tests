import ./helpers { storm_of, westbound }

fn wind_at_three(north: F64, east: F64) -> Wind {
  storm = storm_of(westbound)
  storm.wind(Site.new(geo.point(north, east)), storm.track.start() + 3h)
}

test "the wind follows the table, scaled by the storm's strength and size" {
  expect wind_at_three(0.2, 125.0).kmh.is_near(200.0, 0.01)
  expect wind_at_three(0.0, 124.4).kmh.is_near(100.0, 0.01)
  expect wind_at_three(3.0, 125.0).kmh == 0.0
}

test "north of the equator, the wind circles counterclockwise and turns inward" {
  for (north, east, degrees) in [(0.2, 125.0, 250.0), (0.0, 125.2, 340.0), (-0.2, 125.0, 70.0)] {
    toward = wind_at_three(north, east).toward else panic("it's off the center")
    expect toward.along(Heading.of_degrees(degrees)).is_near(1.0, 1e-9)
  }
}

test "south of the equator, it circles clockwise" {
  storm = storm_of("2026-02-01 00:00,-17,178,200,20\n2026-02-01 06:00,-17,177,200,20")
  wind = storm.wind(Site.new(geo.point(-16.8, 178.0)), storm.track.start())
  expect wind.toward is some(toward) and toward.along(Heading.of_degrees(110.0)).is_near(1.0, 1e-9)
}

test "only the part of the wind that's across a span counts" {
  wind = wind_at_three(0.2, 125.0)  // It blows toward 250°.
  for (axis, kmh) in [(250.0, 0.0), (70.0, 0.0), (160.0, 200.0), (340.0, 200.0), (100.0, 100.0)] {
    expect wind.across(Heading.of_degrees(axis)).is_near(kmh, 0.01)
  }
}

test "if a table has wind at the very center, all of it counts against any span" {
  storm = storm_of(westbound, "0,100\n3,50")
  wind = storm.wind(Site.new(geo.point(0.0, 128.0)), storm.track.start())
  expect wind.toward is none and wind.across(Heading.of_degrees(each(0.0, 90.0))) == 200.0
}
