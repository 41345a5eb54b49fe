// The top of every page: the label that calls the winds estimates, the totals and any warning.
import extra/term_ui as ui
import extra/tui { Style }
import ./app { App }
import ./survey { Survey }

pub const estimate_label = " ESTIMATE "

pub fn show(state: App, survey: Survey) {
  ui.row(() => {
    ui.label(estimate_label, style: Style { reverse: true, bold: true })
    ui.label(" Typhoon wind swath: every wind is estimated, none is measured", width: :fill)
  })

  ui.text(total(state, survey), style: Style { bold: true })
  if survey.warning is some(warning) { ui.text(warning, style: Style { color: :red, bold: true }) }
}

fn total(state: App, survey: Survey) -> Text {
  triage = state.triage
  (suspect, at_risk) = (triage.suspect.with_commas(), triage.at_risk.with_commas())
  (rule, all) = ("(load ≥ {state.threshold}%)", survey.grid.customers().with_commas())
  if state.findings.has_file() {
    "{triage.down.with_commas()} down, {suspect} suspect {rule} · "
      + "{triage.out.with_commas()} out, {at_risk} at risk of {all} customers"
  } else {
    "{suspect} of {survey.ranked.size.with_commas()} spans suspect {rule} · "
      + "{at_risk} of {all} customers beyond them"
  }
}
