// swath TRACK
//
// Reads the files, and then shows them on the terminal until the user quits.
import cli
import io
import screen_io { ScreenIo }
import system
import terminal
import extra/term_ui as ui
import ./sheet
import ./track { Track }
import ./view

// Maps a typhoon's estimated peak winds along power lines. The files are CSV, with headings.
data Options {
  track: cli.File,  // time, lat, lon, wind_kmh, radius_km
}

Options is cli.Cli { track as "TRACK" }

// How long the program has to finish after a signal such as SIGTERM.
const time_to_stop = 5s

type BadFile { message: Text }

fn load<T: Owned>(file: cli.File, parse: fn(Str) -> T fails sheet.Mistake) -> T {
  contents = io.read(file.path()) catch e { fail BadFile { message: e.unquoted() } }
  text = contents.utf8() else fail BadFile { message: "{file.text()}: save it as UTF-8 CSV" }
  parse(text) catch mistake {
    place = if mistake.line is some(line) { "{file.text()}, line {line}" } else { file.text() }
    fail BadFile { message: "{place}: {mistake.message}" }
  }
}

// Takes over the terminal, runs the view until it ends, and then puts the terminal back.
fn run_on_screen(track: Track) -> ui.Ending {
  (ending, received) = terminal.full_screen(time_to_stop, screen => with ScreenIo = screen.io() {
    // With the mouse off, the terminal lets people select a pole's name and copy it.
    ui.run_without_undo(ui.Options { uses_mouse: false }, (edit provider) => {
      with ui.View = edit provider { view.show(track) }
    })
  })

  // If a signal stopped the program, it exits by that signal once main has returned.
  if received is some(signal) { Signals.exit_with_signal(signal) }
  ending
}

fn main() -> u8 {
  options = cli.read<Options>("swath") catch e { return cli.report(e) }
  loaded = load(options.track, track.parse) catch e {
    return io.report(1, "swath: {system.unquoted_line(e.message)}")
  }

  ending = run_on_screen(loaded) catch e {
    return io.report(1, "swath: can't use the terminal: {e}")
  }

  match ending {
    :quit => 0
    :interrupted => 130  // as a shell reports Ctrl-C
  }
}
