// The state of the interface, and what the user can do to it.
import ./ranking { Load, Threshold }
import ./survey { Survey }
import ./swath { Swath }
import ./viewport { Viewport }

pub const threshold_step = 5

pub data App {
  // A position in the ranking.
  selected: Size = 0,
  threshold: Threshold = 100,
  viewport: Viewport,
  is_map_alone: Bool = false,
  // Whether the terminal has enough colors to paint the wind.
  has_color: Bool,
  // The last one that was drawn. It takes a while to work out, and most keys don't change it.
  swath: Frozen<Swath>? = none,
}

pub fn App.new(survey: Survey, has_color: Bool) -> App {
  App { viewport: around_lines(survey), has_color }
}

fn around_lines(survey: Survey) -> Viewport {
  Viewport.around(survey.grid.poles.map(pole => pole.place), least_km: 1.0)
}

pub fn App.show_lines(edit self, survey: Survey) { @viewport = around_lines(survey) }

pub fn App.show_storm(edit self, survey: Survey) {
  centers = survey.storm.track.reports.map(report => report.center)
  @viewport = Viewport.around(centers + survey.grid.poles.map(pole => pole.place), least_km: 100.0)
}

pub fn App.swath_for(edit self, survey: Survey, columns: Size, rows: Size) -> Frozen<Swath> {
  projection = @viewport.projection(columns, rows)
  if @swath is some(last) and last.projection == projection { return last }

  fresh = Frozen.of(Swath.new(survey.storm, projection))
  @swath = fresh
  fresh
}

pub fn App.selected_load(self, survey: Survey) -> Load { survey.ranked[@selected] }

// At either end of its range, the threshold stays where it is.
pub fn App.change_threshold(edit self, points: Int) {
  if Threshold.of(@threshold + points) is some(changed) { @threshold = changed }
}
