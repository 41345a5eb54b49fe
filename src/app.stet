// The state of the interface, and what the user can do to it.
import io
import ./findings { Finding, Findings }
import ./geo
import ./history
import ./ranking { Load, Threshold }
import ./survey { Survey }
import ./swath { Swath }
import ./track { Period }
import ./triage { Triage }
import ./viewport { Viewport }

pub const threshold_step = 5

const first_threshold = 100
const time_step = 15m

// The user has zoomed to the selected span.
pub data Closeup {
  // The map to go back to.
  overview: Viewport,
  // What the history covers, and the moment in it that's being looked at.
  period: Period,
  time: Moment,
}

pub data Notice { text: Text, is_refusal: Bool = false }

pub data App {
  // A position in the ranking.
  selected: Size = 0,
  threshold: Threshold,
  findings: Findings,
  // It follows from those two, so call `reassess` after changing either.
  triage: Triage,
  viewport: Viewport,
  closeup: Closeup? = none,
  is_map_alone: Bool = false,
  is_help_open: Bool = false,
  // What the last key had to say.
  notice: Notice? = none,
  // Whether the terminal has enough colors to paint the wind.
  has_color: Bool,
  // The last one that was drawn. It takes a while to work out, and most keys don't change it.
  swath: Frozen<Swath>? = none,
}

pub fn App.new(survey: Survey, take found: Findings, has_color: Bool) -> App {
  triage = Triage.new(survey.grid, survey.ranked, found.by_span, first_threshold)
  App {
    threshold: first_threshold,
    findings: found,
    triage,
    viewport: around_lines(survey),
    has_color,
  }
}

fn around_lines(survey: Survey) -> Viewport {
  Viewport.around(survey.grid.places_on_lines(), least_km: 1.0)
}

pub fn App.show_lines(edit self, survey: Survey) { @viewport = around_lines(survey) }

pub fn App.show_storm(edit self, survey: Survey) {
  centers = survey.storm.track.reports.map(report => report.center)
  @viewport = Viewport.around(centers + survey.grid.places_on_lines(), least_km: 100.0)
}

pub fn App.swath_for(edit self, survey: Survey, columns: Size, rows: Size) -> Frozen<Swath> {
  projection = @viewport.projection(columns, rows)
  if @swath is some(last) and last.projection == projection { return last }

  fresh = Frozen.of(Swath.new(survey.storm, projection))
  @swath = fresh
  fresh
}

pub fn App.selected_load(self, survey: Survey) -> Load { survey.ranked[@selected] }

pub fn App.finding(self, load: Load) -> Finding { @findings.by_span[load.span] }

pub fn App.is_suspect(self, load: Load) -> Bool { load.is_suspect(@threshold, @finding(load)) }

// The map follows the selection, if it would be out of sight.
pub fn App.select(edit self, survey: Survey, position: Int) {
  if position == @selected or not 0 <= position < survey.ranked.size { return }
  @selected = position
  if @closeup is not none { return @zoom_to_span(survey) }

  place = survey.middle(@selected_load(survey))
  if @swath is some(drawn)
      and @viewport.projection(drawn.projection.columns, drawn.projection.rows).spot(place)
        is none {
    @viewport.move_to(place)
  }
}

pub fn App.zoom_to_span(edit self, survey: Survey) {
  load = @selected_load(survey)
  (crossing, (near, far)) = (survey.crossing(load), survey.ends(load))
  period = history.windy_period(survey.storm, crossing)
  time = period.nearest(crossing.wind.time)
  if @closeup is none { @is_map_alone = false }
  @closeup = Closeup { overview: @closeup?.overview else @viewport, period, time }

  // This leaves room to see the spans on each side.
  @viewport =
    Viewport.around([near.place, far.place], least_km: geo.distance_km(near.place, far.place) * 1.4)
}

pub fn App.step_time(edit self, steps: Int) {
  edit closeup = @closeup else return
  closeup.time = closeup.period.nearest(closeup.time + time_step * steps)
}

pub fn App.go_back(edit self) {
  if @closeup.take() is some(closeup) { @viewport = closeup.overview }
}

// At either end of its range, the threshold stays where it is.
pub fn App.change_threshold(edit self, survey: Survey, points: Int) {
  @threshold = Threshold.of(@threshold + points) else return
  @reassess(survey)
}

pub fn App.mark(edit self, survey: Survey, finding: Finding) {
  if not @findings.has_file() { return @refuse(needs_option) }
  load = @selected_load(survey)
  is_new = @findings.mark(survey.grid, load.span, finding) catch e { return @refuse(unsaved(e)) }
  @say("{if is_new { "Marked" } else { "Already" }} {finding.name}: {survey.name(load)}")
  @reassess(survey)
}

pub fn App.patrol(edit self, survey: Survey) {
  if not @findings.has_file() { return @refuse(needs_option) }
  load = @selected_load(survey)
  count = @findings.patrol(survey.grid, load.span) catch e { return @refuse(unsaved(e)) }
  @say("Marked {count.with_noun("span", "spans")} sound, on a patrol to {survey.name(load)}")
  @reassess(survey)
}

pub fn App.undo(edit self, survey: Survey) {
  if not @findings.has_file() { return @refuse(needs_option) }
  count = @findings.undo(survey.grid) catch e { return @refuse(unsaved(e)) }
  if count == 0 { return @say("This run has nothing to undo") }
  @say("Undid the change to {count.with_noun("span", "spans")}")
  @reassess(survey)
}

const needs_option = "That key needs --findings FILE on the command line"

fn unsaved(error: io.Error) -> Text {
  if error.reason is :changed {
    "The findings file has changed, so nothing was saved. Restart to read it."
  } else {
    "Couldn't save, so no finding changed: {error.reason}"
  }
}

fn App.say(edit self, text: Str) { @notice = Notice { text } }

fn App.refuse(edit self, text: Str) { @notice = Notice { text, is_refusal: true } }

fn App.reassess(edit self, survey: Survey) {
  @triage = Triage.new(survey.grid, survey.ranked, @findings.by_span, @threshold)
}
