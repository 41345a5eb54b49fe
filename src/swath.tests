import ./helpers { storm_of, westbound }
import ./viewport { Viewport }

test "the swath is an unbroken band between two reports that are far apart" {
  typhoon = storm_of(westbound)
  projection = Viewport.around([geo.point(0.0, 125.0)], 400.0).projection(40, 21)
  swath = Swath.new(typhoon, projection)
  for column in 0..40 {
    expect swath.cell(column, 10).0 >= 199 and swath.cell(column, 10).1 >= 199

    // These pixels are 105 km and 95 km north of the track.
    (upper, lower) = swath.cell(column, 5)
    expect 75 <= upper <= 76 and 81 <= lower <= 82
  }
}
