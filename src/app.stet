// The state of the interface, and what the user can do to it.
import io
import extra/tui { Frame }
import ./crew_sheet { Destination, IsAnInput }
import ./findings { Finding, Findings, Unsaved }
import ./geo
import ./history
import ./names
import ./network { Network }
import ./ranking { Load, Threshold }
import ./status { Status }
import ./survey { Survey }
import ./swath { Swath }
import ./track { Period }
import ./triage { Triage }
import ./viewport { Projection, Viewport }

pub const threshold_step = 5

const first_threshold = 100
const time_step = 15m

const no_span = "The work list is empty, so no span is selected"
const nothing_to_undo = "This run has nothing to undo"

// The user has zoomed to the selected span.
pub data Closeup {
  // The map to go back to.
  overview: Viewport,
  // What the history covers, and the moment in it that's being looked at.
  period: Period,
  time: Moment,
}

// A span's name follows the text. It's kept apart so that it can lose its start, if it doesn't fit.
pub data Notice { text: Text, span_name: Text = "", is_refusal: Bool = false }

// All that the map's picture depends on, of what can change while the program runs.
pub data Scene {
  projection: Projection,
  selected: Size?,
  time: Moment?,
  threshold: Threshold,
  span_findings: List<Finding>,
}

pub data App {
  // A position in the ranking, whichever list is showing. It's none only if that list is empty.
  selected: Size? = 0,
  shows_work_list: Bool = false,
  threshold: Threshold,
  findings: Findings,
  // It follows from those two, so call `reassess` after changing either.
  triage: Triage,
  // There's none without `--sheet`.
  sheet: Destination?,
  viewport: Viewport,
  closeup: Closeup? = none,
  is_map_alone: Bool = false,
  is_help_open: Bool = false,
  // What has been typed, while the user is finding a pole.
  search: Text? = none,
  // What the last key had to say.
  notice: Notice? = none,
  // Whether the terminal has enough colors to paint the wind.
  has_color: Bool,
  // The last one that was drawn. It takes a while to work out, and most keys don't change it.
  swath: Frozen<Swath>? = none,
  // The last picture of the map. One key runs the view many times, and drawing visits every span.
  picture: (Scene, Frame)? = none,
}

pub fn App.new(
  survey: Survey,
  take findings: Findings,
  take sheet: Destination?,
  has_color: Bool,
) -> App {
  triage = Triage.new(survey, findings.by_span, first_threshold)
  App {
    threshold: first_threshold,
    findings,
    triage,
    sheet,
    viewport: around_lines(survey),
    has_color,
  }
}

fn around_lines(survey: Survey) -> Viewport {
  Viewport.around(survey.grid.places_on_lines(), least_km: 1.0)
}

pub fn App.show_lines(edit self, survey: Survey) { @viewport = around_lines(survey) }

pub fn App.show_storm(edit self, survey: Survey) {
  centers = survey.storm.track.reports.map(report => report.center)
  @viewport = Viewport.around(centers + survey.grid.places_on_lines(), least_km: 100.0)
}

pub fn App.swath_for(edit self, survey: Survey, columns: Size, rows: Size) -> Frozen<Swath> {
  projection = @viewport.projection(columns, rows)
  if @swath is some(last) and last.projection == projection { return last }

  fresh = Frozen.of(Swath.new(survey.storm, projection))
  @swath = fresh
  fresh
}

pub fn App.scene(self, projection: Projection) -> Scene {
  Scene {
    projection,
    selected: @selected,
    time: @closeup?.time,
    threshold: @threshold,
    span_findings: @findings.by_span,
  }
}

pub fn App.selected_position(self) -> Size { @selected else panic("the list isn't empty") }

pub fn App.selected_load(self, survey: Survey) -> Load { survey.ranked[@selected_position()] }

pub fn App.finding(self, load: Load) -> Finding { @findings.by_span[load.span] }

pub fn App.status(self, load: Load) -> Status { Status.new(load, @threshold, @finding(load)) }

// Rows are those of the list that's showing.
pub fn App.row_count(self, survey: Survey) -> Size {
  if @shows_work_list { @triage.work.size } else { survey.ranked.size }
}

pub fn App.position_of_row(self, row: Size) -> Size {
  if @shows_work_list { @triage.work[row].position } else { row }
}

// Returns none if the list that's showing doesn't have this span.
fn App.row_of(self, position: Size?) -> Size? {
  if @shows_work_list { @triage.work.find_where(job => job.position == position) } else { position }
}

// An empty list is at its top, where its first row will be.
pub fn App.selected_row(self) -> Size { @row_of(@selected) else 0 }

pub fn App.select_row(edit self, survey: Survey, row: Int) {
  if 0 <= row < @row_count(survey) { @select(survey, @position_of_row(row)) }
}

pub fn App.switch_lists(edit self, survey: Survey) {
  @shows_work_list = not @shows_work_list
  @keep_selection_or(survey, row: 0)
}

// If the selected span isn't in the list, selects this row, or else the last.
fn App.keep_selection_or(edit self, survey: Survey, row: Size) {
  if @row_count(survey) == 0 {
    @selected = none
    @go_back()
  } else if @row_of(@selected) is none {
    @select_row(survey, min(row, @row_count(survey) - 1))
  }
}

// The map follows the selection, if it would be out of sight. A span that's outside the work list
// brings back the ranking.
pub fn App.select(edit self, survey: Survey, position: Size) {
  // It's then selected, in a list that has it.
  claim @selected == position and @row_of(position) is not none

  if @row_of(position) is none { @shows_work_list = false }
  if position == @selected { return }
  @selected = position
  if @closeup is not none { return @zoom_to_span(survey) }

  place = survey.middle(@selected_load(survey))
  if @swath is some(drawn)
      and @viewport.projection(drawn.projection.columns, drawn.projection.rows).spot(place)
        is none {
    @viewport.move_to(place)
  }
}

pub fn App.finish_search(edit self, survey: Survey) {
  typed = @search.take() else return
  if names.look_of(typed).is_empty() { return }

  positions = survey.matches(typed)
  match positions {
    [position] => @select(survey, position)
    [] => @refuse("No pole matches \"{typed}\"")
    else => @refuse("{positions.size.with_commas()} poles match \"{typed}\"")
  }
}

pub fn App.zoom_to_span(edit self, survey: Survey) {
  if @selected is none { return @refuse(no_span) }
  load = @selected_load(survey)
  (crossing, (near, far)) = (survey.crossing(load), survey.ends(load))
  period = history.windy_period(survey.storm, crossing)
  time = period.nearest(crossing.wind.time)
  if @closeup is none { @is_map_alone = false }
  @closeup = Closeup { overview: @closeup?.overview else @viewport, period, time }

  // This leaves room to see the spans on each side.
  @viewport =
    Viewport.around([near.place, far.place], least_km: geo.distance_km(near.place, far.place) * 1.4)
}

pub fn App.step_time(edit self, steps: Int) {
  edit closeup = @closeup else return
  closeup.time = closeup.period.nearest(closeup.time + time_step * steps)
}

pub fn App.go_back(edit self) {
  if @closeup.take() is some(closeup) { @viewport = closeup.overview }
}

// At either end of its range, the threshold stays where it is.
pub fn App.change_threshold(edit self, survey: Survey, points: Int) {
  @threshold = Threshold.of(@threshold + points) else return
  row = @selected_row()
  @reassess(survey)
  @keep_selection_or(survey, row)
}

// What a key does to the findings.
pub type Action = mark(Finding) | patrol | undo

pub fn App.change_findings(edit self, survey: Survey, action: Action) {
  if not @findings.has_file() { return @refuse(needs_option("--findings")) }
  position = match action {
    :mark(_) | :patrol => @selected else return @refuse(no_span)
    :undo => survey.position_of(@findings.span_to_undo() else return @say(nothing_to_undo))
  }

  (load, row) = (survey.ranked[position], @selected_row())
  words = action.apply(edit @findings, survey.grid, load.span) catch e {
    return @refuse(unsaved(e))
  }

  @say(words, survey.name(load))
  @reassess(survey)

  // A correction may follow an undo, so its span is selected even if the work list lacks it.
  if action is :undo { @select(survey, position) } else { @keep_selection_or(survey, row) }
}

// Saves the change, and returns the words that go before the span's name in the message.
fn Action.apply(self, edit findings: Findings, grid: Network, span: Size) -> Text {
  match self {
    :mark(finding) => {
      is_new = findings.mark(grid, span, finding)
      "{if is_new { "Marked" } else { "Already" }} {finding.name}: "
    }
    :patrol => {
      count = findings.patrol(grid, span)
      "Marked {count.with_noun("span")} sound, on a patrol to "
    }
    :undo => {
      count = findings.undo(grid)
      "Undid the change to {count.with_noun("span")}, at "
    }
  }
}

fn needs_option(option: Str) -> Text { "That key needs {option} FILE on the command line" }

fn unsaved(failure: Unsaved) -> Text {
  match failure {
    :changed => "The findings file has changed, so nothing was saved. Restart to read it."
    :failed(error) => "Couldn't save, so no finding changed: {error.reason}"
    :in_doubt => "Couldn't save, though the file may have the change. Restart to read it."
  }
}

pub fn App.save_sheet(edit self, survey: Survey) {
  // The selection, the map, the findings and their steps to undo all stay as they are.
  claim identical(self, App { ..old self, notice: @notice })

  // An empty list leaves the earlier sheet.
  claim if (old self).row_count(survey) == 0 { Destination.save never called }

  destination = @sheet else return @refuse(needs_option("--sheet"))
  loads = @sheet_loads(survey)
  if loads.is_empty() {
    return @refuse("The work list is empty, so there's nothing to save")
  }

  destination.save(crew_sheet.text(survey, loads, load => @status(load))) catch e {
    return @refuse(match e {
      IsAnInput(_) => "Couldn't save the sheet: --sheet names a file that the program reads"
      io.Error(error) => "Couldn't save the sheet: {error.reason}"
    })
  }

  @say("Saved {loads.size.with_noun("span")} on the sheet")
}

fn App.sheet_loads(self, survey: Survey) -> List<Load> {
  // They're the list's rows from the selected one on, until there are ten or the list ends.
  spec rows = @row_count(survey)
  claim result.size <= 10 and (result.size == 10 or @selected_row() + result.size == rows)
  claim every index, load in result {
    load == survey.ranked[@position_of_row(@selected_row() + index)]
  }

  // The span that the engineer chose is never left off.
  claim if @selected is some(position)
      and position < survey.ranked.size
      and @row_of(position) is not none {
    result.first() == survey.ranked[position]
  }

  first = @selected_row()
  count = min(@row_count(survey) - first, crew_sheet.most_spans)
  List.filled_by(count, index => survey.ranked[@position_of_row(first + index)])
}

fn App.say(edit self, text: Str, span_name: Str = "") { @notice = Notice { text, span_name } }

fn App.refuse(edit self, text: Str) { @notice = Notice { text, is_refusal: true } }

// The selected span may leave the work list, so the caller then settles the selection.
fn App.reassess(edit self, survey: Survey) {
  @triage = Triage.new(survey, @findings.by_span, @threshold)
}
