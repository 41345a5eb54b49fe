// What's known about the span that the user has zoomed to.
import extra/term_ui as ui
import extra/tui { Run, Style }
import ./app { App }
import ./geo { Heading }
import ./ranking { Load }
import ./storm { Wind }
import ./survey { Survey }

// The panel's text, which is worked out first so that the screen can make room for it.
pub type Facts { title: Text, lines: List<Run> }

// `columns` is the panel's width, with its border.
pub fn Facts.new(state: App, survey: Survey, columns: Size) -> Facts {
  load = state.selected_load(survey)
  title = "#{state.selected + 1} {survey.name(load)}"
  if tui.display_width("╭ {title} ╮") <= columns {
    return Facts { title, lines: lines_about(load, state, survey) }
  }

  (near, far) = survey.ends(load)
  names = ["From {near.name}", "to {far.name}"].flat_map(text => wrapped(text, max(columns - 2, 1)))
  Facts { title: "#{state.selected + 1}", lines: names + lines_about(load, state, survey) }
}

fn wrapped(text: Str, columns: Size) -> List<Run> {
  tui.wrap([Run { text }], columns)
    .map(row => Run { text: row.map(run => run.text).join("").trim() })
}

fn lines_about(load: Load, state: App, survey: Survey) -> List<Run> {
  (crossing, (near, far)) = (survey.crossing(load), survey.ends(load))
  is_suspect = state.is_suspect(load)
  verdict = if is_suspect { "Suspect" } else { "Not suspect" }
  var lines: List<Run> = [
    Run {
      text: "{verdict}: est. {load.percent()}% of its rating",
      style: Style { bold: true, color: if is_suspect { :red } else { :usual } },
    },
    Run { text: "Est. crosswind {load.crosswind_kmh} km/h, rated {load.rating_kmh}" },
  ]

  if load.crosswind_kmh > 0 {
    time = survey.storm.track.time_text(crossing.wind.time)
    lines.push(Run { text: "at {time}, {push(crossing.wind, crossing.axis)}" })
    lines.push(Run { text: "in a wind of {describe(crossing.wind)}" })
  }

  customers = load.customers_beyond.with_noun("customer", "customers")
  upstream = survey.upstream(load, state.findings.by_span, state.threshold).suspect
    .with_noun("suspect span", "suspect spans")
  length = geo.describe_length(geo.distance_km(near.place, far.place))
  lines + [
    Run { text: "{customers} beyond it", style: Style { bold: true } },
    Run { text: "{upstream} nearer the source" },
    Run { text: "Runs {crossing.axis.compass().label} for {length}" },
    Run { text: "Worst at {geo.describe(crossing.site.point)}" },
  ]
}

// The panel's height, with its border.
pub fn Facts.rows(self) -> Int { @lines.size + 2 }

pub fn Facts.show(self) {
  ui.panel(@title, () => {
    for line in @lines { ui.label(line.text, style: line.style) }
  })
}

pub fn describe(wind: Wind) -> Text {
  kmh = storm.whole_kmh(wind.kmh)
  if kmh == 0 { return "0 km/h" }
  toward = wind.toward else return "{kmh} km/h from any side"
  "{kmh} km/h {wind.arrow()} from the {toward.reversed().compass().label}"
}

// Says toward which side the wind pushed the wires.
fn push(wind: Wind, axis: Heading) -> Text {
  toward = wind.toward else return "pushing it either way"
  side = axis.turned(Heading.of_degrees(if toward.across(axis) > 0.0 { 90.0 } else { -90.0 }))
  "pushing it {side.compass().label}"
}
