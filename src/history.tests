import ./helpers { short_line, survey_of }

// The storm is within reach of `short_line` only from 06:00 to 12:00.
const long_track = """
  2026-11-03 00:00,0,134,200,22.239
  2026-11-03 06:00,0,128,200,22.239
  2026-11-03 12:00,0,122,200,22.239
  2026-11-03 18:00,0,116,200,22.239
  """

test "the history leaves out the calm before and after" {
  survey = survey_of(short_line, long_track)
  period = windy_period(survey.storm, survey.crossing(survey.ranked[0]))
  start = survey.storm.track.start()
  expect period == Period { start: start + 6h, end: start + 12h }
}

test "the history keeps a leg that brought only a breath of wind" {
  // At 12:00 the span is just within the storm's reach, and has under 1 km/h.
  survey = survey_of(
    "S,,0,125,,0\nA,S,0.001,125,100,7",
    """
      2026-11-03 00:00,0,120,200,22.239
      2026-11-03 06:00,0,120,200,22.239
      2026-11-03 12:00,0,123.01,200,22.239
      2026-11-03 18:00,0,125,200,22.239
      """,
  )
  period = windy_period(survey.storm, survey.crossing(survey.ranked[0]))
  expect period == Period { start: survey.storm.track.start() + 6h, end: survey.storm.track.end() }
}

test "a span that had no wind has the whole track as its history" {
  survey = survey_of("S,,40,10,,0\nA,S,40.001,10,100,7", long_track)
  expect windy_period(survey.storm, survey.crossing(survey.ranked[0]))
    == survey.storm.track.period()
}

test "the bars cover the period, and the tallest is the crosswind that was ranked" {
  survey = survey_of(short_line, long_track)
  crossing = survey.crossing(survey.ranked[each(0, 1, 2)])
  whole = survey.storm.track.period()
  chart = bars(survey.storm, crossing, whole, each(1, 2, 7, 70))

  expect chart[0].period.start == whole.start and chart[chart.size - 1].period.end == whole.end
  for i in 1..chart.size { expect chart[i].period.start == chart[i - 1].period.end }

  tallest = chart.map(bar => bar.most_across.across(crossing.axis)).max()
  expect tallest is some(kmh) and kmh.is_near(crossing.kmh(), storm.fine_kmh)
}
