fn view_of(north: F64, east: F64, km: F64) -> Projection {
  Viewport.around([geo.point(north, east)], km).projection(81, 41)
}

fn Spot.is_near(self, column: F64, row: F64) -> Bool {
  @column.is_near(column, 0.01) and @row.is_near(row, 0.01)
}

test "north is up, east is right, and a cell is twice as tall as it's wide" {
  projection = view_of(0.0, 180.0, 81.0)
  expect projection.spot(geo.point(0.09, -179.91)) is some(spot) and spot.is_near(50.51, 15.5)
}

test "a spot and its place lead back to each other" (column: u8, row: u8, zoom: u8) {
  projection = view_of(13.0, 124.0, 20_000.0 / F64(Int(zoom) + 1).powi(2))
  spot = Spot { column: F64(column % 81) + 0.5, row: F64(row % 41) + 0.5 }
  expect projection.spot(projection.place(spot)) is some(back)
    and back.is_near(spot.column, spot.row)
}

test "the far side of the Earth isn't drawn" {
  expect view_of(13.0, 124.0, 30_000.0).spot(geo.point(-13.0, -56.0)) is none
}

test "a line that crosses the map is cut at its edges, even if it ends over the horizon" {
  (from, to) = view_of(0.0, 0.0, 1.0).line(geo.point(0.0, -10.0), geo.point(0.0, 120.0))
    else panic("it crosses the map")
  expect from.is_near(0.0, 20.5) and to.is_near(81.0, 20.5)
  expect view_of(1.0, 0.0, 1.0).line(geo.point(0.0, -10.0), geo.point(0.0, 120.0)) is none
}

test "a viewport has all the places that it was made around" (
  first: (i8, i8),
  rest: List<(i8, i8)>,
) {
  places = ([first] + rest).map(at => geo.point(F64(at.0) / 8.0 + 15.0, F64(at.1) / 8.0 + 180.0))
  projection = Viewport.around(places, 1.0).projection(each(34, 150), each(16, 50))
  expect places.all(place => projection.spot(place) is not none)
}

test "a move or a zoom is undone by its opposite" {
  var viewport = Viewport.around([geo.point(13.0, 179.99)], 100.0)
  viewport.pan(1, 0)
  expect geo.describe(viewport.center()) == "13.000°N 179.918°W"

  viewport.zoom(2.0)
  viewport.zoom(0.5)
  viewport.pan(-1, 0)
  expect geo.describe(viewport.center()) == "13.000°N 179.990°E" and viewport.extent_km() == 100.0
}
