// Places on a spherical Earth. They're held as vectors, so the date line is nothing special.
import math { pi }

pub const earth_radius_km = 6371.0

// Places within a millimeter of each other have no direction between them.
const same_place = 1e-6 / earth_radius_km

// The axes point from the Earth's center to 0°E on the equator, to 90°E and to the North Pole.
pub data Vector { x: F64, y: F64, z: F64 }

// A place on the surface, as a vector of length 1.
pub type Point = Vector

pub fn Vector.plus(self, other: Vector) -> Vector {
  Vector { x: @x + other.x, y: @y + other.y, z: @z + other.z }
}

pub fn Vector.minus(self, other: Vector) -> Vector { @plus(other.times(-1.0)) }

pub fn Vector.times(self, factor: F64) -> Vector {
  Vector { x: @x * factor, y: @y * factor, z: @z * factor }
}

pub fn Vector.dot(self, other: Vector) -> F64 { @x * other.x + @y * other.y + @z * other.z }

pub fn Vector.cross(self, other: Vector) -> Vector {
  Vector {
    x: @y * other.z - @z * other.y,
    y: @z * other.x - @x * other.z,
    z: @x * other.y - @y * other.x,
  }
}

pub fn Vector.length(self) -> F64 { @dot(self).sqrt() }

pub fn Vector.unit(self) -> Vector { @times(1.0 / @length()) }

// The angles are in degrees.
pub fn point(latitude: F64, longitude: F64) -> Point {
  (north, east) = (latitude.to_radians(), longitude.to_radians())
  Vector { x: north.cos() * east.cos(), y: north.cos() * east.sin(), z: north.sin() }
}

pub fn latitude(place: Point) -> F64 { place.z.atan2(place.x.hypot(place.y)).to_degrees() }

pub fn longitude(place: Point) -> F64 { place.y.atan2(place.x).to_degrees() }

// Returns a place as in "13.580°N 124.230°E".
pub fn describe(place: Point) -> Text {
  (north, east) = (latitude(place), longitude(place))
  (north_sign, east_sign) =
    (if north < 0.0 { "S" } else { "N" }, if east < 0.0 { "W" } else { "E" })
  "{north.abs().to_fixed(3)}°{north_sign} {east.abs().to_fixed(3)}°{east_sign}"
}

// Returns a place as a phone's map takes it, as in "-17.50000, 178.23000".
pub fn coordinates(place: Point) -> Text {
  "{five_decimals(latitude(place))}, {five_decimals(longitude(place))}"
}

fn five_decimals(degrees: F64) -> Text {
  // The first rounding gets the file's number back, so that a vector's error can't settle a tie.
  text = degrees.round_to(10).to_fixed(5)
  if text == "-0.00000" { "0.00000" } else { text }
}

// Returns a length as in "80 m", "2.4 km" or "50 km".
pub fn describe_length(km: F64) -> Text {
  if km < 0.9995 { "{(km * 1000.0).round()} m" } else { "{km.round_to(1)} km" }
}

// Two such places have no one shortest way between them.
pub fn are_opposite(a: Point, b: Point) -> Bool { a.plus(b).length() * earth_radius_km < 1.0 }

pub fn distance_km(a: Point, b: Point) -> F64 {
  // Rounding can make the chord between opposite places a little longer than the diameter.
  2.0 * min(a.minus(b).length() / 2.0, 1.0).asin() * earth_radius_km
}

// Returns the place that's this fraction of the shortest way from one place to another.
pub fn between(from: Point, to: Point, fraction: F64) -> Point {
  angle = distance_km(from, to) / earth_radius_km
  if angle < same_place { return from }
  from.times(((1.0 - fraction) * angle).sin()).plus(to.times((fraction * angle).sin())).unit()
}

// Returns about how far a place is from the line between two others, which have to be apart.
pub fn distance_to_line_km(place: Point, from: Point, to: Point) -> F64 {
  way = to.minus(from)
  fraction = (place.minus(from).dot(way) / way.dot(way)).clamp(0.0, 1.0)
  distance_km(place, from.plus(way.times(fraction)).unit())
}

// A direction along the ground. Its length is 1.
pub data Heading { east: F64, north: F64 }

pub fn Heading.of_degrees(clockwise_from_north: F64) -> Heading {
  angle = clockwise_from_north.to_radians()
  Heading { east: angle.sin(), north: angle.cos() }
}

// Turns clockwise by as much as `angle` is clockwise from north.
pub fn Heading.turned(self, angle: Heading) -> Heading {
  Heading {
    east: @east * angle.north + @north * angle.east,
    north: @north * angle.north - @east * angle.east,
  }
}

pub fn Heading.reversed(self) -> Heading { Heading { east: -@east, north: -@north } }

// The part of this direction that's along `axis`, from -1 to 1.
pub fn Heading.along(self, axis: Heading) -> F64 { @east * axis.east + @north * axis.north }

// The part of this direction that's to the right of `axis`, from -1 to 1.
pub fn Heading.across(self, axis: Heading) -> F64 { @east * axis.north - @north * axis.east }

pub table Compass | label: Str | arrow: Str {
  north           | "N"        | "↑"
  north_east      | "NE"       | "↗"
  east            | "E"        | "→"
  south_east      | "SE"       | "↘"
  south           | "S"        | "↓"
  south_west      | "SW"       | "↙"
  west            | "W"        | "←"
  north_west      | "NW"       | "↖"
}

pub fn Heading.compass(self) -> Compass {
  eighths = (@east.atan2(@north) / (pi / 4.0)).round().to_int(-4, 4) else panic("it's an angle")
  Compass.all[eighths.floor_mod(8)]
}

// A place, with the ways that east and north point there.
pub type Site { pub readonly point: Point, pub readonly east: Vector, pub readonly north: Vector }

pub fn Site.new(place: Point) -> Site {
  angle = place.y.atan2(place.x)
  east = Vector { x: -angle.sin(), y: angle.cos(), z: 0.0 }
  Site { point: place, east, north: place.cross(east) }
}

// Returns none if `other` is right here, or exactly opposite.
pub fn Site.heading_to(self, other: Point) -> Heading? {
  (east, north) = (other.dot(@east), other.dot(@north))
  length = (east * east + north * north).sqrt()
  if length < same_place { none } else { Heading { east: east / length, north: north / length } }
}
