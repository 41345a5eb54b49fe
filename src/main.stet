// swath TRACK PROFILE POLES [--findings FILE] [--sheet FILE]
//
// Reads the files, and then shows them on the terminal until the user quits. With `--findings`, it
// saves each change to the crews' findings there. With `--sheet`, e saves a sheet for a crew there.
import cli
import file_changes
import io
import screen_io { ScreenIo }
import system
import terminal
import extra/term_ui as ui
import ./app { App }
import ./crew_sheet { Destination }
import ./early_keys
import ./findings { Findings }
import ./poles
import ./profile
import ./csv_file
import ./storm { Storm }
import ./survey { Survey }
import ./track
import ./view

// Maps a typhoon's estimated peak winds along power lines. The files are CSV, with headings.
data Options {
  track: cli.File,      // the storm's reports: time, lat, lon, wind_kmh, radius_km
  profile: cli.File,    // its wind by distance from the center: radii, percent
  poles: cli.File,      // the lines: pole, fed_from, lat, lon, rating_kmh, customers
  findings: cli.File?,  // record what the crews find in this file: pole, status
  sheet: cli.File?,     // let the key e save a sheet for a crew in this file, as plain text
}

Options is cli.Cli {
  track as "TRACK",
  profile as "PROFILE",
  poles as "POLES",
  findings as "--findings FILE",
  sheet as "--sheet FILE"
}

// How long the program has to finish after a signal such as SIGTERM.
const time_to_stop = 5s

type BadFile { message: Text }

fn BadFile.report(self) -> u8 { io.report(1, "swath: {system.unquoted_line(@message)}") }

fn load<T: Owned>(file: cli.File, parse: fn(Str) -> T fails csv_file.Mistake) -> T {
  contents = io.read(file.path()) catch e { fail BadFile { message: e.unquoted() } }
  parse(csv_file.text_of(contents)) catch mistake { fail bad_file(file, mistake) }
}

fn bad_file(file: cli.File, mistake: csv_file.Mistake) -> BadFile {
  place = if mistake.line is some(line) { "{file.text()}, line {line}" } else { file.text() }
  BadFile { message: "{place}: {mistake.message}" }
}

fn load_survey(options: Options) -> Survey {
  typhoon = Storm.new(load(options.track, track.parse), load(options.profile, profile.parse))
  Survey.new(typhoon, load(options.poles, poles.parse))
}

fn load_findings(options: Options, survey: Survey) -> Findings {
  file = options.findings else return Findings.without_file(survey.grid)
  saved = file_changes.snapshot(file.path()) catch e { fail BadFile { message: e.unquoted() } }
  {
    text = if saved.bytes is some(contents) { some(csv_file.text_of(contents)) } else { none }
    findings.parse(file.path(), text, survey.grid)
  } catch mistake {
    fail bad_file(file, mistake)
  }
}

fn sheet_destination(options: Options) -> Destination? {
  file = try options.sheet
  var inputs: List<Path> = [options.track.path(), options.profile.path(), options.poles.path()]
  if options.findings is some(input) { inputs.push(input.path()) }
  Destination { path: file.path(), inputs }
}

// Takes over the terminal, runs the view until it ends, and then puts the terminal back.
fn run_on_screen(
  survey: Survey,
  take crew_findings: Findings,
  take destination: Destination?,
) -> ui.Ending {
  has_color = terminal.palette(:output) is :ansi256 | :true_color
  var state = App.new(survey, crew_findings, destination, has_color)
  (ending, received) = terminal.full_screen(time_to_stop, screen => with ScreenIo = screen.io() {
    // With the mouse off, the terminal lets people select a pole's name and copy it.
    options = ui.Options { uses_mouse: false }
    early_keys.drop_and_run(options, (edit provider) => {
      with ui.View = edit provider { view.show(edit state, survey) }
    })
  })

  // If a signal stopped the program, it exits by that signal once main has returned.
  if received is some(signal) { Signals.exit_with_signal(signal) }
  ending
}

pub fn main() -> u8 {
  options = cli.read<Options>("swath") catch e { return cli.report(e) }
  survey = load_survey(options) catch e { return e.report() }
  crew_findings = load_findings(options, survey) catch e { return e.report() }

  ending = run_on_screen(survey, crew_findings, sheet_destination(options)) catch e {
    return io.report(1, "swath: can't use the terminal: {e}")
  }

  match ending {
    :quit => 0
    :interrupted => 130  // as a shell reports Ctrl-C
  }
}
