// The strongest estimated wind at every pixel of the map. A cell has two, one above the other.
import parallel
import ./geo { Site }
import ./storm { Storm }
import ./viewport { Projection, Spot }

// A color covers many km/h, so a pixel needs a less exact peak than a span does.
const tolerance_kmh = 0.5

pub type Swath { pub readonly projection: Projection, kmh: List<u16> }

pub fn Swath.new(typhoon: Storm, projection: Projection) -> Swath {
  kmh = parallel.filled_by(projection.columns * projection.rows * 2, pixel => {
    (x, y) = (pixel % projection.columns, pixel / projection.columns)
    place = projection.place(Spot { column: F64(x) + 0.5, row: (F64(y) + 0.5) / 2.0 })
    peak = typhoon.peak(Site.new(place), :speed, typhoon.track.period(), tolerance_kmh)
    storm.whole_kmh(peak.kmh)
  })

  Swath { projection, kmh }
}

// Returns the wind in the upper half of a cell, and in the lower half.
pub fn Swath.cell(self, column: Size, row: Size) -> (u16, u16) {
  require column < @projection.columns and row < @projection.rows

  upper = row * 2 * @projection.columns + column
  (@kmh[upper], @kmh[upper + @projection.columns])
}
