import ./helpers { short_line, survey_of }

fn summary(survey: Survey) -> List<Text> {
  survey.ranked.map(load => "{survey.name(load)} {load.crosswind_kmh} {load.customers_beyond}")
}

test "spans are ranked by the wind across them, against their own ratings" {
  expect summary(survey_of(short_line)) == ["B–C 98 4000", "S–A 98 4320", "A–B 75 4300"]
}

test "customers beyond two suspect spans are at risk once" {
  survey = survey_of(short_line)
  expect ranking.customers_at_risk(survey.grid, survey.ranked, 100) == 4320
  expect ranking.customers_at_risk(survey.grid, survey.ranked, 150) == 4000
  expect ranking.customers_at_risk(survey.grid, survey.ranked, 200) == 0
}

test "the wind that's kept for a span is the one that it had at that moment" {
  survey = survey_of(short_line)
  for load in survey.ranked {
    crossing = survey.crossing(load)
    then = survey.storm.wind(crossing.site, crossing.wind.time)
    (some(kept), some(real)) = (crossing.wind.toward, then.toward) else panic("it's off the center")
    expect then.kmh.is_near(crossing.wind.kmh, 0.001) and kept.along(real).is_near(1.0, 1e-9)
  }
}

test "a long span is judged where it had the most wind, even if its ends and middle had none" {
  survey = survey_of("S,,-2.5,125,,0\nA,S,9,125,100,1")
  expect survey.ranked[0].crosswind_kmh >= 190
  expect geo.latitude(survey.crossing(survey.ranked[0]).site.point).abs() < 0.3
}

test "a span that the storm never reached is still listed" {
  expect summary(survey_of("S,,40,10,,0\nA,S,40.000001,10,100,7")) == ["S–A 0 7"]
}

// S ─ A ┬ B ─ C    T ─ U
//       └ D ─ E
const branches = """
  T,,0.599,125.01,,0
  U,T,0.601,125.01,50,1
  S,,0.599,125,,0
  A,S,0.601,125,50,1
  B,A,0.603,125,50,1
  C,B,0.605,125,50,1
  D,A,0.603,125.0001,500,1
  E,D,0.605,125.0001,50,1
  """

test "only suspect spans on a span's own way to its source are upstream of it" {
  survey = survey_of(branches)
  counts = survey.ranked.map(load => "{survey.name(load)} {survey.suspects_upstream(load, 100)}")
  expect counts.sorted() == ["A–B 1", "A–D 1", "B–C 2", "D–E 1", "S–A 0", "T–U 0"]
}
