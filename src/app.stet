// The state of the interface, and what the user can do to it.
import ./ranking { Load, Threshold }
import ./survey { Survey }

pub const threshold_step = 5

pub data App {
  // A position in the ranking.
  selected: Size = 0,
  threshold: Threshold = 100,
}

pub fn App.new() -> App { App {} }

pub fn App.selected_load(self, survey: Survey) -> Load { survey.ranked[@selected] }

// At either end of its range, the threshold stays where it is.
pub fn App.change_threshold(edit self, points: Int) {
  if Threshold.of(@threshold + points) is some(changed) { @threshold = changed }
}
