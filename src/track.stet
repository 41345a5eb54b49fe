// The storm's reported positions, strength and size.
import time
import zone
import ./geo { Point }
import ./csv_file { Row }

// This is far above any real storm, so it only catches a slip of the keyboard.
const max_wind_kmh = 1000.0

// No storm travels faster, so a report that would need it has a wrong place or time.
const max_travel_kmh = 150.0

// A move this short is never refused, since reports minutes apart may disagree on the center.
const wobble_km = 50.0

// The storm at one moment. `radius_km` is how far from the center its wind is strongest.
pub data Fix { time: Moment, center: Point, wind_kmh: F64, radius_km: F64 }

pub data Period { start: Moment, end: Moment } where start <= end

pub fn Period.nearest(self, moment: Moment) -> Moment { min(max(moment, @start), @end) }

pub type Track {
  // Each is later than the one before.
  pub readonly reports: List<Fix> where it.size >= 2,
  // How far ahead of UTC the first report's clock is. Every time is shown by that clock.
  clock_offset: Duration,
}
  // No wind is estimated from a storm that jumps.
  claim every i in 1..@reports.size { is_within_reach(@reports[i - 1], @reports[i]) }

spec fn is_within_reach(from: Fix, to: Fix) -> Bool {
  km = geo.distance_km(from.center, to.center)
  km <= 50.0 or km / ((to.time - from.time).float_seconds() / 3600.0) <= 150.0
}

pub fn parse(text: Str) -> Track {
  rows = csv_file.rows(text, ["time", "lat", "lon", "wind_kmh", "radius_km"])
  (_, first_offset) = read_time(rows[0])
  var reports = List<Fix>()
  for row in rows {
    (moment, offset) = read_time(row)
    if (offset is none) != (first_offset is none) {
      fail row.mistake("give every time an offset from UTC, or none of them")
    }

    report = Fix {
      time: moment,
      center: row.place(),
      wind_kmh: row.number("wind_kmh", 0.0, max_wind_kmh),
      radius_km: row.number("radius_km", 0.1, 10_000.0),
    }

    if reports.last() is some(previous) {
      if report.time <= previous.time { fail row.wrong_cell("time", "later than the row above") }
      refuse_jump(row, previous, report)
      if geo.are_opposite(previous.center, report.center) {
        fail row.mistake("it's on the other side of the Earth from the row above")
      }
    }

    reports.push(report)
  }

  if reports.size < 2 { fail rows[0].mistake("a track needs at least two reports") }
  Track { reports, clock_offset: first_offset else 0s }
}

fn refuse_jump(row: Row, previous: Fix, report: Fix) {
  km = geo.distance_km(previous.center, report.center)
  kmh = km / ((report.time - previous.time).float_seconds() / 3600.0)
  if km <= wobble_km or kmh <= max_travel_kmh { return }

  fail row.mistake(
    "the storm moves {text_over(km, wobble_km)} km from the row above, "
      + "at {text_over(kmh, max_travel_kmh)} km/h, but the limit is {max_travel_kmh} km/h, "
      + "so check their places and times"
  )
}

// Rounds to a whole number, unless that would look equal to the limit that it's over.
fn text_over(number: F64, limit: F64) -> Text {
  if number.round() <= limit { return "{(number * 10.0).ceil() / 10.0}" }
  (number.round().to_int() else panic("some time passes between reports")).with_commas()
}

// Returns the time, and the offset from UTC that it was written with, if any.
fn read_time(row: Row) -> (Moment, Duration?) {
  mistake = row.wrong_cell("time", "like 2026-11-03 14:00 or 2026-11-03T14:00+08:00")
  var parsed = zone.parse_iso8601(row.text("time")) else fail mistake
  offset = parsed.offset.map(seconds => Duration.from_seconds(seconds))
  if offset is none { parsed.offset = 0 }  // Weather agencies report in UTC.
  (parsed.moment() else fail mistake, offset)
}

pub fn Track.start(self) -> Moment { @reports[0].time }

pub fn Track.end(self) -> Moment { @reports[@reports.size - 1].time }

pub fn Track.period(self) -> Period { Period { start: @start(), end: @end() } }

// Between two reports, the storm takes the shortest way at a steady speed, and its strength and
// size change steadily too.
pub fn Track.at(self, moment: Moment) -> Fix {
  require @start() <= moment <= @end()

  next = @reports.partition_point(report => report.time < moment)
  if @reports[next].time == moment { return @reports[next] }

  (from, to) = (@reports[next - 1], @reports[next])
  fraction = (moment - from.time).float_seconds() / (to.time - from.time).float_seconds()
  Fix {
    time: moment,
    center: geo.between(from.center, to.center, fraction),
    wind_kmh: from.wind_kmh + (to.wind_kmh - from.wind_kmh) * fraction,
    radius_km: from.radius_km + (to.radius_km - from.radius_km) * fraction,
  }
}

// For two fixes with no report between them, this is what `Track.at` gives halfway, but quicker.
pub fn halfway(from: Fix, to: Fix) -> Fix {
  Fix {
    time: from.time + (to.time - from.time) / 2,
    center: from.center.plus(to.center).unit(),
    wind_kmh: (from.wind_kmh + to.wind_kmh) / 2.0,
    radius_km: (from.radius_km + to.radius_km) / 2.0,
  }
}

// Returns a time as in "3 Nov 14:00", to the nearest minute.
pub fn Track.time_text(self, moment: Moment) -> Text {
  local = moment + @clock_offset + 30s
  (date, clock) = (time.date(local), time.time_of_day(local))
  month = time.month_names[date.month - 1].first_bytes(3)
  "{date.day} {month} {clock.hour.zero_pad(2)}:{clock.minute.zero_pad(2)}"
}

// Names the clock that `time_text` uses, as in "UTC+08:00".
pub fn Track.clock_name(self) -> Text {
  if @clock_offset == 0s { return "UTC" }
  minutes = @clock_offset.abs() / 1m
  sign = if @clock_offset < 0s { "-" } else { "+" }
  "UTC{sign}{(minutes / 60).zero_pad(2)}:{(minutes % 60).zero_pad(2)}"
}
