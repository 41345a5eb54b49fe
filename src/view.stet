// What the screen shows, and what each key does.
import extra/term_ui as ui
import ./geo
import ./track { Track }

pub fn show(track: Track) {
  ui.panel("Reports, in {track.clock_name()}", height: :fill, () => {
    for report in track.reports {
      ui.label("{track.time_text(report.time)}  {geo.describe(report.center)}")
    }
  })

  if ui.is_pressed(:char('q'), help: "quit") { ui.quit() }
  ui.key_help()
}
