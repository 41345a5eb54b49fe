import ./sheet { Mistake }

const first_rows = "time,lat,lon,wind_kmh,radius_km\n2026-11-03 00:00,10,125,100,20\n"

test "a time with no offset is in UTC" {
  track = parse("{first_rows}2026-11-03T06:00,11,124,200,30")
  expect track.reports[1].time - track.reports[0].time == 6h
  expect track.time_text(track.reports[1].time) == "3 Nov 06:00" and track.clock_name() == "UTC"
}

test "times are shown by the first report's clock" {
  track = parse("""
    time,lat,lon,wind_kmh,radius_km
    2026-12-31T20:00-03:30,10,125,100,20
    2027-01-01T06:00Z,11,124,200,30
    """)
  expect track.time_text(track.reports[1].time) == "1 Jan 02:30"
  expect track.clock_name() == "UTC-03:30" and track.end() - track.start() == 390m
}

test "a report that can't be right is refused with its line" {
  row = each(
    "2026-11-03 00:00,11,124,200,30",        // at the same time
    "2026-11-02 00:00,11,124,200,30",        // earlier
    "2026-11-03T14:00+08:00,11,124,200,30",  // with an offset, when the first has none
    "3/11/2026 06:00,11,124,200,30",
    "2026-11-31 06:00,11,124,200,30",
    "2026-11-03 14:00 PHT,11,124,200,30",
    "2026-11-03 06:00,124,11,200,30",   // with its coordinates swapped
    "2026-11-03 06:00,-10,-55,200,30",  // opposite the first
    "2026-11-03 06:00,11,124,-1,30",
    "2026-11-03 06:00,11,124,200,0",
  )
  expect parse("{first_rows}{row}") fails Mistake { line: some(3), .. }
}

test "each number is read up to the end of its range, and refused past it" {
  (last, past) = each(
    ("90,124,200,30", "90.01,124,200,30"),
    ("-90,124,200,30", "-90.01,124,200,30"),
    ("11,360,200,30", "11,360.01,200,30"),
    ("11,-180,200,30", "11,-180.01,200,30"),
    ("11,124,0,30", "11,124,-0.01,30"),
    ("11,124,1000,30", "11,124,1000.01,30"),
    ("11,124,200,0.1", "11,124,200,0.099"),
    ("11,124,200,10000", "11,124,200,10000.01"),
    ("-10.01,-55,200,30", "-10.001,-55,200,30"),  // 1.1 km and 110 m from opposite the first
  )
  expect parse("{first_rows}2026-11-13 06:00,{last}") succeeds
  expect parse("{first_rows}2026-11-13 06:00,{past}") fails Mistake { line: some(3), .. }
}

test "a time with no offset isn't taken for UTC when the first has one" {
  rows = "time,lat,lon,wind_kmh,radius_km\n2026-11-03T00:00+08:00,10,125,100,20\n"
  expect parse("{rows}2026-11-03T06:00,11,124,200,30") fails Mistake { line: some(3), .. }
  expect parse("{rows}2026-11-03T06:00Z,11,124,200,30").clock_name() == "UTC+08:00"
}

expect parse(first_rows) fails Mistake { message: "a track needs at least two reports", .. }

test "the storm moves, strengthens and grows steadily between reports" {
  track = parse("{first_rows}2026-11-03 04:00,14,125,200,40\n2026-11-03 16:00,14,125,80,40")
  early = track.at(track.start() + 1h)
  expect geo.describe(early.center) == "11.000°N 125.000°E"
  expect early.wind_kmh == 125.0 and early.radius_km == 25.0
  expect track.at(track.start() + 10h).wind_kmh == 140.0
  for report in track.reports { expect track.at(report.time) == report }
}
