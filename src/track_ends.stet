// There's no wind before a track's first report or after its last. So if either is near the lines,
// the worst of the storm may be missing.
import ./geo { Point }
import ./network { Pole }
import ./track { Track }

const near_km = 300.0

pub fn warning(track: Track, poles: [Pole]) -> Text? {
  claim (result is not none) == starts_or_ends_near(track, poles)

  (first, last) = (track.reports[0], track.reports[track.reports.size - 1])
  ends = match (km_if_near(first.center, poles), km_if_near(last.center, poles)) {
    (some(start), some(end)) => "starts {start.round()} km and ends {end.round()} km"
    (some(start), none) => "starts {start.round()} km"
    (none, some(end)) => "ends {end.round()} km"
    (none, none) => return none
  }

  "Track {ends} from the lines: winds may be too low"
}

pub spec fn starts_or_ends_near(track: Track, poles: [Pole]) -> Bool {
  any pole in poles {
    geo.distance_km(track.reports[0].center, pole.place) <= 300.0
      or geo.distance_km(track.reports[track.reports.size - 1].center, pole.place) <= 300.0
  }
}

// Returns the distance to the nearest pole, or none if no pole is near.
fn km_if_near(center: Point, poles: [Pole]) -> F64? {
  poles.map(pole => geo.distance_km(center, pole.place)).filter(km => km <= near_km).min()
}
