// Which part of the Earth the map shows, and where each place falls on the screen.
//
// The Earth is projected from its center onto a plane that touches it in the middle of the map. So
// a span or a leg of the track is a straight line, and north is up in the middle.
import ./geo { Point, Site, earth_radius_km }

const closest_km = 0.05
const widest_km = 30_000.0

// What has to fit on the map, whatever its size on the screen. The kilometers are on the plane.
pub type Viewport { latitude: F64, longitude: F64, width_km: F64, height_km: F64 }

// Returns a viewport with these places and a margin, that's at least `least_km` each way.
pub fn Viewport.around(places: [Point], least_km: F64) -> Viewport {
  require places.size > 0

  // Each round moves to the middle of the places, as they look from the last middle.
  var site = Site.new(places[0]), size = (0.0, 0.0)
  for _ in 0..3 {
    (low, high) = bounds(site, places)
    size = (high.0 - low.0, high.1 - low.1)
    site = Site.new(from_plane(site, (low.0 + high.0) / 2.0, (low.1 + high.1) / 2.0))
  }

  Viewport {
    latitude: geo.latitude(site.point),
    longitude: geo.longitude(site.point),
    width_km: max(size.0 * 1.15, least_km).clamp(closest_km, widest_km),
    height_km: max(size.1 * 1.15, least_km).clamp(closest_km, widest_km),
  }
}

// Returns the southwest and northeast corners of a box around the places, in km on the plane.
fn bounds(site: Site, places: [Point]) -> ((F64, F64), (F64, F64)) {
  var low = (F64.infinity(), F64.infinity()), high = (-F64.infinity(), -F64.infinity())
  for place in places {
    // A place near the horizon or past it would be infinitely far out, so it's brought closer.
    scale = earth_radius_km / max(place.dot(site.point), 0.2)
    (east, north) = (place.dot(site.east) * scale, place.dot(site.north) * scale)
    low = (min(low.0, east), min(low.1, north))
    high = (max(high.0, east), max(high.1, north))
  }

  (low, high)
}

fn from_plane(site: Site, east_km: F64, north_km: F64) -> Point {
  site.point.times(earth_radius_km)
    .plus(site.east.times(east_km))
    .plus(site.north.times(north_km))
    .unit()
}

pub fn Viewport.center(self) -> Point { geo.point(@latitude, @longitude) }

fn Viewport.extent_km(self) -> F64 { max(@width_km, @height_km) }

// A factor above 1 moves closer. At the closest or widest view, it does nothing.
pub fn Viewport.zoom(edit self, factor: F64) {
  if closest_km <= @extent_km() / factor <= widest_km {
    (@width_km, @height_km) = (@width_km / factor, @height_km / factor)
  }
}

pub fn Viewport.move_to(edit self, place: Point) {
  (@latitude, @longitude) = (geo.latitude(place), geo.longitude(place))
}

// Moves by steps of a tenth of the view, and stops short of the Earth's poles.
pub fn Viewport.pan(edit self, east: Int, north: Int) {
  degrees = (@extent_km() / 10.0 / earth_radius_km).to_degrees()
  @latitude = (@latitude + F64(north) * degrees).clamp(-89.0, 89.0)
  @longitude = (@longitude + F64(east) * degrees / @latitude.to_radians().cos()).floor_mod(360.0)
}

// A position on the screen, in cells from the map's top left corner.
pub data Spot { column: F64, row: F64 }

// Returns the column and row of the cell that the spot is in.
pub fn Spot.cell(self) -> (Int, Int) {
  (@column.floor().to_int_clamped(), @row.floor().to_int_clamped())
}

// A viewport on a map of a certain size. A cell is taken to be twice as tall as it's wide.
pub type Projection {
  pub readonly columns: Size,
  pub readonly rows: Size,
  pub readonly km_per_column: F64,
  site: Site,
}

pub fn Viewport.projection(self, columns: Size, rows: Size) -> Projection {
  require columns > 0 and rows > 0

  km_per_column = max(@width_km / F64(columns), @height_km / F64(rows) / 2.0)
  Projection { columns, rows, km_per_column, site: Site.new(@center()) }
}

// Where the viewport's center is drawn, which is the middle of a cell.
pub fn Projection.middle(self) -> Spot {
  Spot { column: F64(@columns / 2) + 0.5, row: F64(@rows / 2) + 0.5 }
}

pub fn Projection.place(self, spot: Spot) -> Point {
  (right, up) = (spot.column - @middle().column, @middle().row - spot.row)
  from_plane(@site, right * @km_per_column, up * 2.0 * @km_per_column)
}

// Returns none if the place is off the map.
pub fn Projection.spot(self, place: Point) -> Spot? { @line(place, place).map(ends => ends.0) }

// Returns the ends of the part of a line that's on the map, or none if it all lies outside.
pub fn Projection.line(self, from: Point, to: Point) -> (Spot, Spot)? {
  // The line is cut before it's projected, since an end that's over the horizon has no spot.
  (from_margins, to_margins) = (@margins(from), @margins(to))
  var start = 0.0, end = 1.0
  for edge in 0..4 {
    (a, b) = (from_margins[edge], to_margins[edge])
    if a < 0.0 and b < 0.0 { return none }
    if a < 0.0 { start = max(start, a / (a - b)) }
    if b < 0.0 { end = min(end, a / (a - b)) }
  }

  if start > end { return none }
  way = to.minus(from)
  (@project(from.plus(way.times(start))), @project(from.plus(way.times(end))))
}

// Returns a place's column and row, each multiplied by its depth, and then that depth.
fn Projection.scaled(self, place: geo.Vector) -> (F64, F64, F64) {
  (depth, scale) = (place.dot(@site.point), earth_radius_km / @km_per_column)
  column = @middle().column * depth + place.dot(@site.east) * scale
  row = @middle().row * depth - place.dot(@site.north) * scale / 2.0
  (column, row, depth)
}

// Returns a number for each edge of the map, which is negative if the place is outside that edge.
fn Projection.margins(self, place: Point) -> [F64; 4] {
  (column, row, depth) = @scaled(place)
  [column, F64(@columns) * depth - column, row, F64(@rows) * depth - row]
}

fn Projection.project(self, place: geo.Vector) -> Spot {
  (column, row, depth) = @scaled(place)
  Spot { column: column / depth, row: row / depth }
}
