// The wind that a storm brings to a place.
part peak

import ./geo { Heading, Site }
import ./profile { Profile }
import ./track { Fix, Period, Track }

// Near the ground, friction turns the wind this far in from a circle around the center.
pub const inflow_degrees = 20.0

pub type Storm {
  pub readonly track: Track,
  profile: Profile,
  // The turn from facing the center to facing downwind.
  downwind: Heading,
}

// A storm spins counterclockwise if its strongest report is on or north of the equator, and
// otherwise clockwise. Of reports that tie, the earliest counts.
pub fn Storm.new(take track: Track, take profile: Profile) -> Storm {
  turn = 90.0 - inflow_degrees
  strongest = track.reports.max_by(report => report.wind_kmh) else panic("a track has reports")
  is_northern = geo.latitude(strongest.center) >= 0.0
  Storm { track, profile, downwind: Heading.of_degrees(if is_northern { turn } else { -turn }) }
}

pub fn whole_kmh(kmh: F64) -> u16 {
  u16(kmh.round().to_int(0, 65_535) else panic("the track and the table limit the wind"))
}

// The wind at one place and time. At the storm's very center it has no direction.
pub data Wind { time: Moment, kmh: F64, toward: Heading? }

// Returns the part of the wind that blows across a span which runs along `axis`. A wind with no
// direction could be from any side, so all of it counts.
pub fn Wind.across(self, axis: Heading) -> F64 {
  if @toward is some(heading) { @kmh * heading.across(axis).abs() } else { @kmh }
}

// Returns an arrow that points the way the wind blew, or a dot if it was calm or had no direction.
pub fn Wind.arrow(self) -> Str {
  if whole_kmh(@kmh) > 0 and @toward is some(heading) { heading.compass().arrow } else { "·" }
}

pub fn Storm.wind(self, site: Site, moment: Moment) -> Wind {
  @sample(site, @track.at(moment)).wind
}

// The storm at one moment, as it's felt at one site.
data Sample { fix: Fix, distance_km: F64, wind: Wind }

fn Storm.sample(self, site: Site, fix: Fix) -> Sample {
  distance_km = geo.distance_km(site.point, fix.center)
  wind = Wind {
    time: fix.time,
    kmh: fix.wind_kmh * @profile.share_at(distance_km / fix.radius_km),
    toward: site.heading_to(fix.center).map(inward => inward.turned(@downwind)),
  }

  Sample { fix, distance_km, wind }
}
