// The tests' files: storms and lines, of which a test gives only the rows, and what has been saved.
import io
import ./model
import ./poles
import ./profile
import ./csv_file { Mistake }
import ./storm { Storm }
import ./survey { Survey }
import ./track

// With the radius in `westbound`, this is 100% at 0.2° from the center, and 50% at 0.6°.
pub const plain_table = "0,0\n1,100\n3,50\n10,0"

// It moves along the equator at 200 km/h strong, and is over 125°E at 03:00.
pub const westbound = "2026-11-03 00:00,0,128,200,22.239\n2026-11-03 06:00,0,122,200,22.239"

pub fn track_file(rows: Str) -> Text { "time,lat,lon,wind_kmh,radius_km\n{rows}" }

pub fn profile_file(rows: Str) -> Text { "radii,percent\n{rows}" }

pub fn poles_file(rows: Str) -> Text { "pole,fed_from,lat,lon,rating_kmh,customers\n{rows}" }

pub fn findings_file(rows: Str) -> Text { "pole,status\n{rows}" }

// Returns none if the text is accepted.
pub fn mistake_in<T: Owned>(text: Str, parse: fn(Str) -> T fails Mistake) -> Mistake? {
  _ = parse(text) catch mistake { return mistake }
  none
}

// Returns what a file on the test's fake disk has, or none if it's missing.
pub fn saved(path: Path) -> Text? {
  io.read_text(path) catch io.Error { reason: :missing, .. } { return none }
}

pub fn storm_of(reports: Str, steps: Str = plain_table) -> Storm {
  Storm.new(track.parse(track_file(reports)), profile.parse(profile_file(steps)))
}

pub fn survey_of(rows: Str, reports: Str = westbound, steps: Str = plain_table) -> Survey {
  Survey.new(storm_of(reports, steps), poles.parse(poles_file(rows)))
}

// Three spans in a row lead away from a source, 0.6° north of the track of `westbound`. The wind
// there peaks at 100 km/h from 70°, so it's nearly square to S–A and B–C, and nearly along A–B.
pub const short_line = """
  S,,0.599,125,,1
  A,S,0.601,125,90,20
  B,A,0.601,125.002,90,300
  C,B,0.599,125.002,50,4000
  """

pub fn survey_under(weather: model.Weather, lines: model.Lines) -> Survey {
  survey_of(lines.rows(), weather.track_rows(), weather.table_rows())
}

// The model's clock, which counts hours from the first report.
pub fn hours_at(survey: Survey, time: Moment) -> F64 {
  (time - survey.storm.track.start()).float_seconds() / 3600.0
}

pub const sample = embed "../sample/"

// Returns the rows below the headings in one of the sample's files.
pub fn sample_rows(name: Str) -> List<Text> {
  file = sample.first_where(file => file.0 == name) else panic("the sample has no {name}")
  file.1.utf8_lossy().lines()[1..].map(row => "{row}")
}

// It has the sample's files, apart from those whose rows are given.
pub fn sample_survey(
  reports: [Text] = sample_rows("track.csv"),
  rows: [Text] = sample_rows("poles.csv"),
) -> Survey {
  survey_of(rows.join("\n"), reports.join("\n"), sample_rows("profile.csv").join("\n"))
}

// Returns the sample's poles, with a utility's prefix before every name.
pub fn prefixed_poles(prefix: Str = "FICELCO-F2-VIRAC-") -> List<Text> {
  sample_rows("poles.csv").map(row => {
    (pole, some(rest)) = row.cut(',') else panic("it has six cells")
    "{prefix}{pole},{if rest.starts_with(",") { "" } else { prefix }}{rest}"
  })
}

// The sample's work list before any finding, as `screens.work_on` reads it.
pub const first_work: List<Text> = ["A5–A6 6,109/40", "B1–B2 4,107/180", "D28–D29 1,773/70"]
