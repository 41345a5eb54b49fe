import io
import system { FakeDisk }
import ./helpers { findings_file, hours_at, survey_of, survey_under }
import ./model { Branch, Lines, Weather }
import ./screens { Viewer, frame_after, screen_after, with_findings, words_on }

with Fs, Disk, FileInfo, FileControl = FakeDisk.new()

// `span` has the two poles' places. The storm goes west along the equator.
fn pushed(span: (Str, Str)) -> Text {
  screen = frame_after("\r", survey_of("S,,{span.0},,0\nA,S,{span.1},100,1")).text()
  (_, some(rest)) = screen.cut_text("pushing it ") else panic("it doesn't say")
  rest.cut_text("│").0.trim()
}

test "the side that a span was pushed toward doesn't depend on which end feeds it" {
  for (one, other, side) in [("0.6,125", "0.601,125", "W"), ("-0.6,125", "-0.601,125", "E")] {
    expect pushed((one, other)) == side and pushed((other, one)) == side
  }
}

test "Enter zooms to the span, and says what the wind did and who's beyond it" {
  screen = screen_after("\r")
  for line in [
    "#1 B–C",
    "Suspect: est. 196% of its rating",
    "Est. crosswind 98 km/h, rated 50",
    "at 3 Nov 03:09, pushing it W",
    "in a wind of 99 km/h ← from the E",
    "4,000 customers beyond it",
    "1 suspect span nearer the source",
    "Runs S for 222 m",
  ] {
    expect screen.contains(line)
  }
}

test "a close-up tells of the model's wind, and the side that it blew toward" (
  weather: Weather,
  branch: Branch,
) {
  lines = Lines.new(weather.home(), [branch])
  survey = survey_under(weather, lines)
  (load, screen) = (survey.ranked[0], words_on(frame_after("\r", survey)))
  crossing = survey.crossing(load)
  place = (geo.latitude(crossing.site.point), geo.longitude(crossing.site.point))
  bearing = model.course(place, lines.poles[2].place).1
  expect screen.contains("Est. crosswind {load.crosswind_kmh} km/h, rated {lines.poles[2].rating} ")
  expect screen.contains("Runs {model.compass(bearing)} for ")
  expect screen.contains("Worst at {geo.describe(crossing.site.point)}")
  if load.crosswind_kmh == 0 {
    expect not screen.contains("pushing")
    return
  }

  wind = weather.wind(place, hours_at(survey, crossing.wind.time))
  side = [bearing - 90.0, bearing + 90.0].first_where(
    side => (wind.toward - side).to_radians().cos() > 0.0
  ) else panic("a crosswind blows toward one side")
  time = survey.storm.track.time_text(crossing.wind.time)
  expect screen.contains("at {time}, pushing it {model.compass(side)} │")
  expect screen.contains(
    "in a wind of {crossing.wind.kmh.round()} km/h {model.arrow(wind.toward)} "
      + "from the {model.compass(wind.toward + 180.0)} │"
  )
}

test "a wind at the storm's very center is given no direction" {
  reports = "2026-11-03 00:00,0,125,200,20\n2026-11-03 06:00,0,125,100,20"
  survey = survey_of("S,,-0.001,125,,0\nA,S,0.001,125,100,1", reports, "0,100\n3,50")
  screen = frame_after("\r", survey).text()
  expect screen.contains("pushing it either way") and screen.contains("200 km/h from any side")
}

test "a close-up follows the threshold" {
  survey = survey_of(helpers.short_line)
  expect frame_after("\r]]", survey).text().contains("0 suspect spans nearer the source")
  expect frame_after("\r{screens.down}]]", survey).text().contains("Not suspect: est. 108%")
}

test "a close-up gives the span's finding, and counts the down spans nearer the source" {
  (rows, verdict, upstream) = each(
    ("", "Suspect", "0 down, 1 suspect span"),
    ("C,down\nB,down", "Found down", "1 down, 1 suspect span"),
    ("C,sound\nB,down\nA,down", "Found sound", "2 down, 0 suspect spans"),
    ("C,repaired\nA,repaired", "Repaired", "0 down, 0 suspect spans"),
  )
  io.save("findings.csv", findings_file("{rows}"))
  var viewer = Viewer.new(survey_of(helpers.short_line), with_findings)
  screen = viewer.press("\r")
  expect screen.contains("│{verdict}: est. 196% of its rating")
  expect screen.contains("│{upstream} nearer the source")
}

test "at 80×24, findings displace no fact and no warning, however little room the names leave" {
  // The last span is the weakest, and ten of the twenty before it are down.
  length = each(3, 37, 39, 42)
  names = List.filled_by(22, i => "{i}".pad_start(length, 'P'))
  var rows = "{names[0]},,0.6,125,,0"
  for i in 1..22 {
    rating = if i == 21 { 10 } else { 50 }
    rows.add("\n{names[i]},{names[i - 1]},0.6{i.zero_pad(2)},125,{rating},100000")
  }

  // A lone source under the last report brings the warning.
  is_warned = each(false, true)
  if is_warned { rows.add("\nT,,0,122,,0") }

  io.save("findings.csv", findings_file(names[11..21].map(name => "{name},down\n").join("")))
  var viewer = Viewer.new(survey_of(rows), with_findings)
  screen = viewer.press("\r")
  expect screen.contains("Track ends 0 km from the lines: winds may be too low") == is_warned
  for part in [
    "1,100,000 out, 1,000,000 at risk of\n2,100,000 customers",
    names[20],
    names[21],
    "% of its rating",
    "km/h, rated 10 ",
    "pushing it ",
    "in a wind of ",
    "100,000 customers beyond it",
    "10 down, 10 suspect nearer the source",
    "Runs N for 111 m",
    "Worst at 0.62",
    "▲",
    "km/h across",
  ] {
    expect screen.contains(part)
  }

  if length <= 37 {
    expect screen.contains("Est. peak wind, km/h") and screen.contains("q quit")
  }
}

test "a close-up gives both poles' names in full, even if they're long" {
  survey = survey_of("""
    FICELCO-VIRAC-F2-00028,,0.6,125,,0
    FICELCO-VIRAC-F2-00029,FICELCO-VIRAC-F2-00028,0.6,125.0007,50,1
    """)
  screen = frame_after("\r", survey).text()
  expect screen.contains("FICELCO-VIRAC-F2-00028") and screen.contains("FICELCO-VIRAC-F2-00029")
}

test "a close-up says where the span is, even if the total takes two rows" {
  survey = survey_of("S,,0.599,125,,0\nA,S,0.601,125,50,1250000")
  expect frame_after("\r", survey).text().contains("Worst at 0.600°N 125.000°E")
}

test "a close-up on a short screen still says how many customers are beyond the span" {
  screen = frame_after("\r", survey_of(helpers.short_line), (80, 17)).text()
  expect screen.contains("4,000 customers beyond it")
}

test "from 80×24 up, a close-up has both names, every fact and the history" (
  branch: Branch,
  lengths: [u8; 3],
  customers: u32,
  extra: (u8, u8),
) {
  weather = model.passing_storm(false)
  var lines = Lines.new(weather.home(), [branch])
  lines.poles[2].customers = customers
  names = List.filled_by(3, i => "P{"x".repeat(lengths[i] % 36)}{i}")
  survey = survey_of(lines.rows_named(names), weather.track_rows(), weather.table_rows())
  size = each((80, 24), (80 + Int(extra.0) % 60, 24 + Int(extra.1) % 16))
  screen = frame_after("\r", survey, size).text()
  for part in [
    names[branch.feeder % 2],
    names[2],
    "% of its rating",
    "km/h, rated {lines.poles[2].rating}",
    "pushing it ",
    "in a wind of ",
    "{Int(customers).with_noun("customer", "customers")} beyond it",
    "0 suspect spans nearer the source",
    "Runs ",
    "Worst at {geo.describe(survey.crossing(survey.ranked[0]).site.point)}",
    "▲",
  ] {
    expect screen.contains(part)
  }
}
