// Places on a spherical Earth. They're held as vectors, so the date line is nothing special.

pub const earth_radius_km = 6371.0

// The axes point from the Earth's center to 0°E on the equator, to 90°E and to the North Pole.
pub data Vector { x: F64, y: F64, z: F64 }

// A place on the surface, as a vector of length 1.
pub type Point = Vector

pub fn Vector.plus(self, other: Vector) -> Vector {
  Vector { x: @x + other.x, y: @y + other.y, z: @z + other.z }
}

pub fn Vector.minus(self, other: Vector) -> Vector { @plus(other.times(-1.0)) }

pub fn Vector.times(self, factor: F64) -> Vector {
  Vector { x: @x * factor, y: @y * factor, z: @z * factor }
}

pub fn Vector.dot(self, other: Vector) -> F64 { @x * other.x + @y * other.y + @z * other.z }

pub fn Vector.length(self) -> F64 { @dot(self).sqrt() }

// The angles are in degrees.
pub fn point(latitude: F64, longitude: F64) -> Point {
  (north, east) = (latitude.to_radians(), longitude.to_radians())
  Vector { x: north.cos() * east.cos(), y: north.cos() * east.sin(), z: north.sin() }
}

pub fn latitude(place: Point) -> F64 { place.z.atan2(place.x.hypot(place.y)).to_degrees() }

pub fn longitude(place: Point) -> F64 { place.y.atan2(place.x).to_degrees() }

// Returns a place as in "13.580°N 124.230°E".
pub fn describe(place: Point) -> Text {
  (north, east) = (latitude(place), longitude(place))
  (north_sign, east_sign) =
    (if north < 0.0 { "S" } else { "N" }, if east < 0.0 { "W" } else { "E" })
  "{north.abs().to_fixed(3)}°{north_sign} {east.abs().to_fixed(3)}°{east_sign}"
}

// Two such places have no one shortest way between them.
pub fn are_opposite(a: Point, b: Point) -> Bool { a.plus(b).length() * earth_radius_km < 1.0 }

expect describe(point(13.58, 124.23)) == "13.580°N 124.230°E"
expect describe(point(-17.5, 181.0)) == "17.500°S 179.000°W"
