import ./helpers { hours_at, sample_rows, sample_survey, short_line, survey_of, survey_under }
import ./model { Branches, Lines, Weather }
import ./screens { frame_after, words_on }

fn summary(survey: Survey) -> List<Text> {
  survey.ranked.map(load => "{survey.name(load)} {load.crosswind_kmh} {load.customers_beyond}")
}

test "spans are ranked by the wind across them, against their own ratings" {
  expect summary(survey_of(short_line)) == ["B–C 98 4000", "S–A 98 4320", "A–B 75 4300"]
}

test "the wind that's kept for a span is the one that it had at that moment" {
  survey = survey_of(short_line)
  for load in survey.ranked {
    crossing = survey.crossing(load)
    then = survey.storm.wind(crossing.site, crossing.wind.time)
    (some(kept), some(real)) = (crossing.wind.toward, then.toward) else panic("it's off the center")
    expect then.kmh.is_near(crossing.wind.kmh, 0.001) and kept.along(real).is_near(1.0, 1e-9)
  }
}

test "a long span is judged where it had the most wind, even if its ends and middle had none" {
  // The span is 49 km long, and the storm reaches 0.08° from the equator.
  reports = "2026-11-03 00:00,0,128,200,0.89\n2026-11-03 06:00,0,122,200,0.89"
  survey = survey_of("S,,-0.1,125,,0\nA,S,0.34,125,100,1", reports)
  expect survey.ranked[0].crosswind_kmh >= 190
  expect geo.latitude(survey.crossing(survey.ranked[0]).site.point).abs() < 0.012
}

test "a span that the storm never reached is still listed" {
  expect summary(survey_of("S,,40,10,,0\nA,S,40.000001,10,100,7")) == ["S–A 0 7"]
}

// Checks that the model has the crossing's wind at one of the span's pieces, and no more crosswind
// at any of them. Returns that wind, and the part of it that's across the span.
fn confirmed(
  weather: Weather,
  pieces: [(model.Place, F64)],
  crossing: Crossing,
  hours: F64,
) -> (model.Wind, F64) {
  kept = (geo.latitude(crossing.site.point), geo.longitude(crossing.site.point))
  (middle, bearing) = pieces.first_where(piece => model.course(piece.0, kept).0 < 1e-5)
    else panic("it wasn't judged at the middle of a piece")
  wind = weather.wind(middle, hours)
  for (place, way) in pieces {
    for other in weather.half_minutes() {
      expect weather.wind(place, other).across(way) <= wind.across(bearing) + 0.051
    }
  }

  (wind, wind.across(bearing))
}

test "from the files to the screen, the ranking and the total are the model's" (
  weather: Weather,
  branches: Branches,
  lowerings: u8,
) {
  lines = Lines.new(weather.home(), branches)
  survey = survey_under(weather, lines)
  threshold = 100 - 5 * (Int(lowerings) % 19)
  screen = words_on(frame_after("[".repeat(lowerings % 19), survey))

  var spans = List<Size>(), suspects = List<Size>(), order = List<(F64, Int)>()
  for position, load in survey.ranked {
    span = survey.grid.poles[load.span].name[1..].to_int() else panic("it's named by its number")
    (pole, crossing) = (lines.poles[span], survey.crossing(load))
    hours = hours_at(survey, crossing.wind.time)
    (wind, across) = confirmed(weather, lines.pieces(span), crossing, hours)
    kmh = Int(load.crosswind_kmh)
    expect F64(kmh).is_near(across, 0.501)

    (percent, beyond) = (kmh * 100 / pole.rating, lines.cut_off([span]))
    arrow = if crossing.wind.kmh < 0.5 { "·" } else { model.arrow(wind.toward) }
    mark = if percent >= threshold { "!" } else { "" }
    expect screen.contains(
      "│{position + 1} P{pole.feeder else panic("a source is ranked")}–P{span} "
        + "{arrow} {kmh}/{pole.rating} {percent}%{mark} {beyond.with_commas()} │"
    )

    spans.push(span)
    order.push((-F64(kmh) / F64(pole.rating), -beyond))
    if percent >= threshold { suspects.push(span) }
  }

  expect spans.sorted() == List.filled_by(branches.size, i => i + 2)
  expect order == order.sorted_by(key => key)
  expect screen.contains(
    "\n{suspects.size} of {spans.size} spans suspect (load ≥ {threshold}%) · "
      + "{lines.cut_off(suspects).with_commas()} of "
      + "{lines.poles.sum(pole => pole.customers).with_commas()} customers"
  )
}

test "a span is judged at the middle of each piece of up to 250 m" {
  // These spans are 249.1 m and 251.3 m long, and have the most wind at their south ends.
  for (north, worst) in [("0.60224", 0.60112), ("0.60226", 0.600565)] {
    survey = survey_of("S,,0.6,125,,0\nA,S,{north},125,100,1")
    expect geo.latitude(survey.crossing(survey.ranked[0]).site.point).is_near(worst, 1e-7)
  }
}

test "a weak early report south of the equator doesn't change the sample's answer" {
  var reports = sample_rows("track.csv")
  reports.insert(0, "2026-10-30T08:00+08:00,-0.5,140,40,60")
  screen = words_on(frame_after("", sample_survey(reports)))
  expect screen.contains("\n18 of 175 spans suspect (load ≥ 100%) · 11,989 of 24,404 customers")
  expect screen.lines().any(line => line.contains(" 1 C6–C7 ") and line.contains(" 188/130 "))
}
