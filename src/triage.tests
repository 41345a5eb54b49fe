import ./helpers { short_line, survey_of }

// Returns the totals with these findings on S–A, A–B and B–C, of which A–B is under its rating.
fn totals(first: Finding, second: Finding, third: Finding) -> (Int, Int, Int, Int) {
  survey = survey_of(short_line)
  triage = Triage.new(survey.grid, survey.ranked, [:unchecked, first, second, third], 100)
  (triage.down, triage.suspect, triage.out, triage.at_risk)
}

test totals {
  :unchecked, :unchecked, :unchecked => (0, 2, 0, 4320)
  :sound, :unchecked, :unchecked     => (0, 1, 0, 4000)
  :repaired, :unchecked, :sound      => (0, 0, 0, 0)
  :unchecked, :down, :unchecked      => (1, 2, 4300, 20)
  :down, :sound, :down               => (2, 0, 4320, 0)
}
