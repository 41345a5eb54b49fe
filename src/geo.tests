expect describe(point(13.58, 124.23)) == "13.580°N 124.230°E"
expect describe(point(-17.5, 181.0)) == "17.500°S 179.000°W"

test "coordinates have five decimals, with south and west negative" {
  for (north, east, text) in [
    (13.6392, 124.3013, "13.63920, 124.30130"),
    (-17.5, -0.25, "-17.50000, -0.25000"),
    (9.999996, 181.0, "10.00000, -179.00000"),
    (-0.000004, 360.0, "0.00000, 0.00000"),
    (90.0, 180.0, "90.00000, 180.00000"),
    (-90.0, -180.0, "-90.00000, -180.00000"),
  ] {
    expect coordinates(point(north, east)) == text
  }
}

type Millionths = Int where -90_000_000 <= it <= 90_000_000

test "coordinates are the numbers that were given, rounded" (angles: [Millionths; 3]) {
  (north, east) = (F64(angles[0]) / 1e6, F64(angles[1] + angles[2]) / 1e6)
  expect coordinates(point(north, east)).split(',').map(text => text.trim().to_float())
    == [north, east].map(degrees => degrees.to_fixed(5).to_float())
}

test "distances are along the surface, at any scale" {
  expect distance_km(point(0.0, 179.5), point(0.0, -179.5)).is_near(111.195, 0.001)
  expect distance_km(point(13.0, 124.0), point(13.00001, 124.0)).is_near(0.00111195, 1e-8)
  expect distance_km(point(90.0, 0.0), point(-90.0, 0.0)).is_near(20_015.087, 0.001)
}

test "the way between two places is the short one, even over the date line" {
  expect describe(between(point(0.0, 178.0), point(0.0, -174.0), 0.75)) == "0.000°N 176.000°W"
  expect describe(between(point(5.0, 120.0), point(5.0, 120.0), 0.5)) == "5.000°N 120.000°E"
}

fn compass_to(north: F64, east: F64) -> Compass? {
  Site.new(point(60.0, 180.0)).heading_to(point(north, east)).map(heading => heading.compass())
}

test compass_to {
  61.0, 180.0  => :north
  60.1, -179.8 => :north_east
  60.0, 179.0  => :west
  59.0, 180.0  => :south
  60.0, -180.0 => none
}

test "a heading turns clockwise" {
  expect Heading.of_degrees(315.0).turned(Heading.of_degrees(90.0)).compass() == :north_east
  expect Heading.of_degrees(120.0).across(Heading.of_degrees(90.0)).is_near(0.5, 1e-9)
  expect Heading.of_degrees(150.0).along(Heading.of_degrees(90.0)).is_near(0.5, 1e-9)
}
