// What's known about the span that the user has zoomed to.
import extra/term_ui as ui
import extra/tui { Run, Style }
import ./app { App }
import ./geo { Heading }
import ./ranking { Load }
import ./storm { Wind }
import ./survey { Survey }
import ./triage

// The panel's text, which is worked out first so that the screen can make room for it.
pub type Facts { title: Text, lines: List<Run> }

// `columns` is the panel's width, with its border.
pub fn Facts.new(state: App, survey: Survey, columns: Size) -> Facts {
  load = state.selected_load(survey)
  title = "#{state.selected_position() + 1} {survey.name(load)}"
  inside = max(columns - 2, 1)
  lines = lines_about(load, state, survey, inside)
  if tui.display_width("╭ {title} ╮") <= columns { return Facts { title, lines } }

  (near, far) = survey.ends(load)
  names = ["From {near.name}", "to {far.name}"].flat_map(text => wrapped(text, inside))
  Facts { title: "#{state.selected_position() + 1}", lines: names + lines }
}

fn wrapped(text: Str, columns: Size) -> List<Run> {
  tui.wrap([Run { text }], columns)
    .map(row => Run { text: row.map(run => run.text).join("").trim() })
}

fn lines_about(load: Load, state: App, survey: Survey, columns: Size) -> List<Run> {
  (crossing, (near, far)) = (survey.crossing(load), survey.ends(load))
  status = state.status(load)
  var lines: List<Run> = [
    Run {
      text: "{status.verdict}: est. {load.percent()}% of its rating",
      style: Style { bold: true, color: if status.needs_work { :red } else { :usual } },
    },
    Run { text: "Est. crosswind {load.crosswind_kmh} km/h, rated {load.rating_kmh}" },
  ]

  if load.crosswind_kmh > 0 {
    time = survey.storm.track.time_text(crossing.wind.time)
    lines.push(Run { text: "at {time}, {push(crossing.wind, crossing.axis)}" })
    lines.push(Run { text: "in a wind of {describe(crossing.wind)}" })
  }

  customers = load.customers_beyond.with_noun("customer", "customers")
  lines.push(Run { text: "{customers} beyond it", style: Style { bold: true } })
  lines += wrapped(upstream_text(load, state, survey, columns), columns)

  length = geo.describe_length(geo.distance_km(near.place, far.place))
  lines + [
    Run { text: "Runs {crossing.axis.compass().label} for {length}" },
    Run { text: "Worst at {geo.describe(crossing.site.point)}" },
  ]
}

fn upstream_text(load: Load, state: App, survey: Survey, columns: Size) -> Text {
  upstream = triage.upstream(survey, load, state.findings.by_span, state.threshold)
  suspects = "{upstream.suspect.with_noun("suspect span", "suspect spans")} nearer the source"
  if not state.findings.has_file() { return suspects }

  // There may be no row to spare, so a word goes before the line wraps.
  down = "{upstream.down.with_commas()} down, "
  if down.size + suspects.size <= columns { return down + suspects }
  "{down}{upstream.suspect.with_commas()} suspect nearer the source"
}

// The panel's height, with its border.
pub fn Facts.rows(self) -> Int { @lines.size + 2 }

pub fn Facts.show(self) {
  ui.panel(@title, () => {
    for line in @lines { ui.label(line.text, style: line.style) }
  })
}

pub fn describe(wind: Wind) -> Text {
  kmh = storm.whole_kmh(wind.kmh)
  if kmh == 0 { return "0 km/h" }
  toward = wind.toward else return "{kmh} km/h from any side"
  "{kmh} km/h {wind.arrow()} from the {toward.reversed().compass().label}"
}

// Says toward which side the wind pushed the wires.
fn push(wind: Wind, axis: Heading) -> Text {
  toward = wind.toward else return "pushing it either way"
  side = axis.turned(Heading.of_degrees(if toward.across(axis) > 0.0 { 90.0 } else { -90.0 }))
  "pushing it {side.compass().label}"
}
