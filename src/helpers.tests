// Storms and lines for the tests, which give only the rows of each file.
import ./profile
import ./storm { Storm }
import ./track

// With the radius in `westbound`, this is 100% at 0.2° from the center, and 50% at 0.6°.
pub const plain_table = "0,0\n1,100\n3,50\n10,0"

// It moves along the equator at 200 km/h strong, and is over 125°E at 03:00.
pub const westbound = "2026-11-03 00:00,0,128,200,22.239\n2026-11-03 06:00,0,122,200,22.239"

pub fn storm_of(reports: Str, steps: Str = plain_table) -> Storm {
  Storm.new(
    track.parse("time,lat,lon,wind_kmh,radius_km\n{reports}"),
    profile.parse("radii,percent\n{steps}"),
  )
}
