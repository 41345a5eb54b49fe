// Finds the strongest wind at a place, at any moment and not just at the reports.
//
// Steps of a fixed length could jump over a small, fast storm. So each stretch of the track gets a
// ceiling that its wind can't pass, and the most promising stretch is cut in two, until no ceiling
// is much above the strongest wind that has been found.
part of storm

// A peak that's shown as a number is found to within this.
pub const fine_kmh = 0.05

// The wind can jump, as it does where the table ends, and there no ceiling is ever close.
const shortest_stretch = 100ms

// What to find the peak of: the whole wind, or its part across a span that runs this way.
pub type Measure = speed | across(Heading)

pub fn Measure.of_wind(self, wind: Wind) -> F64 {
  match self {
    :speed => wind.kmh
    :across(axis) => wind.across(axis)
  }
}

// A part of the track with no report inside it.
data Stretch { from: Sample, to: Sample, ceiling: F64 }

fn is_more_promising(a: Stretch, b: Stretch) -> Bool { a.ceiling > b.ceiling }

// Returns a wind that the site really has in this period, and that no other passes by more than the
// tolerance.
pub fn Storm.peak(
  self,
  site: Site,
  measure: Measure,
  period: Period,
  tolerance_kmh: F64 = fine_kmh,
) -> Wind {
  var from = @sample(site, @track.at(period.start)), best = from.wind
  var stretches = Heap<Stretch>()
  for report in @track.reports {
    if report.time <= period.start { continue }
    to = @sample(site, if report.time > period.end { @track.at(period.end) } else { report })
    best = stronger(best, to.wind, measure)
    leg = @stretch(from, to, measure)
    if leg.ceiling > measure.of_wind(best) { stretches.push(leg, is_more_promising) }
    if report.time >= period.end { break }
    from = to
  }

  while stretches.pop(is_more_promising) is some(stretch) {
    if stretch.ceiling <= measure.of_wind(best) + tolerance_kmh { break }
    if stretch.to.fix.time - stretch.from.fix.time <= shortest_stretch { continue }

    middle = @sample(site, track.halfway(stretch.from.fix, stretch.to.fix))
    best = stronger(best, middle.wind, measure)
    for half in [@stretch(stretch.from, middle, measure), @stretch(middle, stretch.to, measure)] {
      if half.ceiling > measure.of_wind(best) { stretches.push(half, is_more_promising) }
    }
  }

  best
}

fn stronger(best: Wind, other: Wind, measure: Measure) -> Wind {
  if measure.of_wind(other) > measure.of_wind(best) { other } else { best }
}

fn Storm.stretch(self, from: Sample, to: Sample, measure: Measure) -> Stretch {
  // The center's distance from the site can't change by more than the center travels.
  traveled = geo.distance_km(from.fix.center, to.fix.center)
  nearest_km = max(from.distance_km + to.distance_km - traveled, 0.0) / 2.0
  farthest_km = (from.distance_km + to.distance_km + traveled) / 2.0
  share = @profile.most_between(
    nearest_km / max(from.fix.radius_km, to.fix.radius_km),
    farthest_km / min(from.fix.radius_km, to.fix.radius_km),
  )

  speed = max(from.fix.wind_kmh, to.fix.wind_kmh) * share
  Stretch { from, to, ceiling: speed * most_counted(from.wind, to.wind, measure) }
}

// Returns the largest part of the wind that the measure counts at any moment of a stretch.
fn most_counted(first: Wind, last: Wind, measure: Measure) -> F64 {
  (:across(axis), some(from), some(to)) = (measure, first.toward, last.toward) else return 1.0

  // As the center goes by, the wind turns one way, through less than half a circle. So it's square
  // to the span at some moment only if it starts and ends by blowing toward opposite ends.
  if from.along(axis) * to.along(axis) <= 0.0 { return 1.0 }
  max(from.across(axis).abs(), to.across(axis).abs())
}
