import ./helpers { mistake_in, track_file }
import ./model
import ./csv_file { Mistake }

const first_rows = track_file("2026-11-03 00:00,10,125,100,20\n")

test "a time with no offset is in UTC" {
  track = parse("{first_rows}2026-11-03T06:00,11,124,200,30")
  expect track.reports[1].time - track.reports[0].time == 6h
  expect track.time_text(track.reports[1].time) == "3 Nov 06:00" and track.clock_name() == "UTC"
}

test "times are shown by the first report's clock" {
  track = parse(track_file("""
    2026-12-31T20:00-03:30,10,125,100,20
    2027-01-01T06:00Z,11,124,200,30
    """))
  expect track.time_text(track.reports[1].time) == "1 Jan 02:30"
  expect track.clock_name() == "UTC-03:30" and track.end() - track.start() == 390m
}

test "a report that can't be right is refused with its line" {
  row = each(
    "2026-11-03 00:00,11,124,200,30",        // at the same time
    "2026-11-02 00:00,11,124,200,30",        // earlier
    "2026-11-03T14:00+08:00,11,124,200,30",  // with an offset, when the first has none
    "3/11/2026 06:00,11,124,200,30",
    "2026-11-31 06:00,11,124,200,30",
    "2026-11-03 14:00 PHT,11,124,200,30",
    "2026-11-03 06:00,124,11,200,30",   // with its coordinates swapped
    "2026-11-13 00:00,-10,-55,200,30",  // opposite the first, and too slow to be a jump
    "2026-11-03 06:00,11,124,-1,30",
    "2026-11-03 06:00,11,124,200,0",
  )
  expect parse("{first_rows}{row}") fails Mistake { line: some(3), .. }
}

test "each number is read up to the end of its range, and refused past it" {
  (last, past) = each(
    ("90,124,200,30", "90.01,124,200,30"),
    ("-90,124,200,30", "-90.01,124,200,30"),
    ("11,360,200,30", "11,360.01,200,30"),
    ("11,-180,200,30", "11,-180.01,200,30"),
    ("11,124,0,30", "11,124,-0.01,30"),
    ("11,124,1000,30", "11,124,1000.01,30"),
    ("11,124,200,0.1", "11,124,200,0.099"),
    ("11,124,200,10000", "11,124,200,10000.01"),
    ("-10.01,-55,200,30", "-10.001,-55,200,30"),  // 1.1 km and 110 m from opposite the first
  )
  expect parse("{first_rows}2026-11-13 06:00,{last}") succeeds
  expect parse("{first_rows}2026-11-13 06:00,{past}") fails Mistake { line: some(3), .. }
}

test "a time with no offset isn't taken for UTC when the first has one" {
  rows = track_file("2026-11-03T00:00+08:00,10,125,100,20\n")
  expect parse("{rows}2026-11-03T06:00,11,124,200,30") fails Mistake { line: some(3), .. }
  expect parse("{rows}2026-11-03T06:00Z,11,124,200,30").clock_name() == "UTC+08:00"
}

// The storm starts at 13, 124 at midnight.
fn mistake_in_move(clock: Str, place: Str) -> Mistake? {
  rows = "2026-11-03 00:00,13.0,124.0,200,20\n2026-11-03 {clock},{place},200,20"
  mistake_in(track_file(rows), parse)
}

test "a move is refused only if it's over both 50 km and 150 km/h, before either is rounded" {
  (clock, near, far, km, kmh) = each(
    ("01:00", "14.3,124.0", "14.4,124.0", "156", "156"),
    ("00:01", "13.4,124.0", "13.5,124.0", "56", "3,336"),
    ("01:00", "14.34898,124", "14.34899,124", "150", "150.1"),   // 149.9997 km and 150.0009 km
    ("00:01", "13.44966,124", "13.44967,124", "50.1", "3,000"),  // 49.9999 km and 50.001 km
    ("00:00:01", "13,124", "-13,-56", "20,015", "72,054,312"),
  )
  message = "the storm moves {km} km from the row above, at {kmh} km/h, "
    + "but the limit is 150 km/h, so check their places and times"
  expect mistake_in_move(clock, near) is none
  expect mistake_in_move(clock, far) == Mistake { line: 3, message }
}

test "a report that's opposite the one before is refused as that, unless it's also a jump" {
  (moment, message) = each<(Str, Text)>(
    ("2026-11-13 00:00", "it's on the other side of the Earth from the row above"),
    (
      "2026-11-03 06:00",
      "the storm moves 20,015 km from the row above, at 3,336 km/h, "
        + "but the limit is 150 km/h, so check their places and times",
    ),
  )
  expect mistake_in("{first_rows}{moment},-10,-55,200,30", parse) == Mistake { line: 3, message }
}

test "a move over the date line is measured by the shortest way" {
  rows = "2026-11-03 00:00,13.0,179.5,200,20\n2026-11-03 01:00,13.0,-179.5,200,20"
  expect mistake_in(track_file(rows), parse) is none
}

data Move { km: u8, is_wild: Bool, bearing: u16, minutes: u8 }

type Moves = List<Move> where 1 <= it.size <= 6

test "a track is refused at its first jump, and otherwise has every report" (moves: Moves) {
  var place = (each(13.0, -70.0), 179.9), moment = Moment.epoch(), jumps = List<(Int, F64, F64)>()
  var rows = "{moment},{place.0},{place.1},200,20"
  for i, move in moves {
    km = F64(move.km) * (if move.is_wild { 60.0 } else { 1.0 }) + 0.01
    (north, east) = model.sail(place, km, F64(move.bearing))
    minutes = Int(move.minutes) + 1
    (place, moment) = ((north, east.floor_mod(360.0)), moment + 1m * minutes)
    rows.add("\n{moment},{place.0},{place.1},200,20")

    kmh = km * 60.0 / F64(minutes)
    if km > 50.0 and kmh > 150.0 { jumps.push((i + 3, km, kmh)) }
  }

  (line, km, kmh) = jumps.first() else {
    expect parse(track_file("{rows}")).reports.size == moves.size + 1
    return
  }

  mistake = mistake_in(track_file(rows), parse) else panic("it was accepted")
  told = mistake.message.replace(",", "").words().filter_map(word => word.to_float())
  expect mistake.line == line and told[0].is_near(km, 0.501) and told[1].is_near(kmh, 0.501)
}

expect parse(first_rows) fails Mistake { message: "a track needs at least two reports", .. }

test "the storm moves, strengthens and grows steadily between reports" {
  track = parse("{first_rows}2026-11-03 04:00,14,125,200,40\n2026-11-03 16:00,14,125,80,40")
  early = track.at(track.start() + 1h)
  expect geo.describe(early.center) == "11.000°N 125.000°E"
  expect early.wind_kmh == 125.0 and early.radius_km == 25.0
  expect track.at(track.start() + 10h).wind_kmh == 140.0
  for report in track.reports { expect track.at(report.time) == report }
}
