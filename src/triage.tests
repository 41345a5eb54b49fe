import ./findings { Findings }
import ./helpers { short_line, survey_of }

// Returns the totals with these findings on S–A, A–B and B–C, of which A–B is under its rating.
fn totals(first: Finding, second: Finding, third: Finding) -> (Int, Int, Int, Int) {
  survey = survey_of(short_line)
  triage = Triage.new(survey, [:unchecked, first, second, third], 100)
  (triage.down, triage.suspect, triage.out, triage.at_risk)
}

test totals {
  :unchecked, :unchecked, :unchecked => (0, 2, 0, 4320)
  :sound, :unchecked, :unchecked     => (0, 1, 0, 4000)
  :repaired, :unchecked, :sound      => (0, 0, 0, 0)
  :unchecked, :down, :unchecked      => (1, 2, 4300, 20)
  :down, :sound, :down               => (2, 0, 4320, 0)
}

test "the work list has the first span that needs work on each line, by customers and then by rank" {
  survey = survey_of("""
    S,,0.599,125,,1
    A,S,0.601,125,90,2
    B,A,0.603,125,500,4
    C,B,0.605,125,10,8
    D,S,0.601,125.0001,500,16
    E,D,0.603,125.0001,50,14
    F,D,0.603,125.0002,20,0
    G,D,0.603,125.0003,80,32
    """)
  triage = Triage.new(survey, List.filled(8, Finding.unchecked), 100)
  expect triage.work.map(job => "{survey.name(survey.ranked[job.position])} {job.clears}")
    == ["D–G 32", "D–E 14", "S–A 6", "D–F 0"]
}

test "customers beyond two suspect spans are at risk once" {
  survey = survey_of(short_line)
  span_findings = Findings.without_file(survey.grid).by_span
  expect Triage.new(survey, span_findings, 100).at_risk == 4320
  expect Triage.new(survey, span_findings, 150).at_risk == 4000
  expect Triage.new(survey, span_findings, 200).at_risk == 0
}

// S ─ A ┬ B ─ C    T ─ U
//       └ D ─ E
const forked_lines = """
  T,,0.599,125.01,,0
  U,T,0.601,125.01,50,1
  S,,0.599,125,,0
  A,S,0.601,125,50,1
  B,A,0.603,125,50,1
  C,B,0.605,125,50,1
  D,A,0.603,125.0001,500,1
  E,D,0.605,125.0001,50,1
  """

test "only suspect spans on a span's own way to its source are upstream of it" {
  survey = survey_of(forked_lines)
  span_findings = Findings.without_file(survey.grid).by_span
  counts = survey.ranked.map(
    load => "{survey.name(load)} {upstream(survey, load, span_findings, 100).suspect}"
  )
  expect counts.sorted() == ["A–B 1", "A–D 1", "B–C 2", "D–E 1", "S–A 0", "T–U 0"]
}
