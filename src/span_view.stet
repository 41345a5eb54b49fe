// What's known about the span that the user has zoomed to.
import extra/term_ui as ui
import extra/tui { Style }
import ./app { App }
import ./geo { Heading }
import ./storm { Wind }
import ./survey { Survey }

pub fn facts(state: App, survey: Survey) {
  load = state.selected_load(survey)
  (crossing, (near, far)) = (survey.crossing(load), survey.ends(load))
  is_suspect = load.is_suspect(state.threshold)
  ui.panel("#{state.selected + 1} {survey.name(load)}", () => {
    ui.label(
      "{if is_suspect { "Suspect" } else { "Not suspect" }}: est. {load.percent()}% of its rating",
      style: Style { bold: true, color: if is_suspect { :red } else { :usual } },
    )
    ui.label("Est. crosswind {load.crosswind_kmh} km/h, rated {load.rating_kmh}")
    if load.crosswind_kmh > 0 {
      ui.label(
        "at {survey.storm.track.time_text(crossing.wind.time)}, {push(crossing.wind, crossing.axis)}"
      )
      ui.label("in a wind of {describe(crossing.wind)}")
    }

    ui.label("{load.customers_beyond.with_noun("customer", "customers")} beyond it", style: Style {
      bold: true,
    })

    upstream = survey.suspects_upstream(load, state.threshold)
    ui.label("{upstream.with_noun("suspect span", "suspect spans")} nearer the source")

    length = geo.describe_length(geo.distance_km(near.place, far.place))
    ui.label("Runs {crossing.axis.compass().label} for {length}")
    ui.label("Worst at {geo.describe(crossing.site.point)}")
  })
}

pub fn describe(wind: Wind) -> Text {
  kmh = storm.whole_kmh(wind.kmh)
  if kmh == 0 { return "0 km/h" }
  toward = wind.toward else return "{kmh} km/h from any side"
  "{kmh} km/h {wind.arrow()} from the {toward.reversed().compass().label}"
}

// Says toward which side the wind pushed the wires.
fn push(wind: Wind, axis: Heading) -> Text {
  toward = wind.toward else return "pushing it either way"
  side = axis.turned(Heading.of_degrees(if toward.across(axis) > 0.0 { 90.0 } else { -90.0 }))
  "pushing it {side.compass().label}"
}
