// Types into the built program, PROGRAM, on a terminal of its own, and checks what it draws: first
// with the sample, and then with a province of 200,000 poles under ten days of hourly reports.
import exec
import io
import net
import settings
import tasks
import extra/tui

const sample = embed "../sample/"
const columns = 160
const rows = 50

// Plays the program's output on `screen`, which is a terminal emulator, until that shows `text`.
fn wait_for(terminal: net.Conn, edit screen: tui.Pane, text: Str) {
  while not screen.frame(0).text().contains(text) {
    output = tasks.limit_waits(60s, () => terminal.next()) catch _ { none }
    _ = screen.push(output else panic("it didn't show {text}, but {screen.frame(0).text()}"))
  }
}

// Each step is some keys to type, and the text that should then appear.
fn play(steps: [(Str, Str)]) {
  program = settings.program("PROGRAM") else panic("PROGRAM isn't set")
  options = exec.Start {
    input: :terminal,
    output: :terminal,
    rows,
    columns,
    input_permit: exec.any_input(),
  }

  :started(child) =
    exec.start("{program} track.csv profile.csv poles.csv", options) else panic("it didn't start")
  terminal = Exec.stream(child, :input) else panic("it has no terminal")
  var screen = tui.Pane.new(columns, rows, 0)
  for (keys, expected) in steps {
    terminal.add(keys.bytes)
    wait_for(terminal, edit screen, expected)
  }

  terminal.add("q".bytes)

  // Read to the end, since it can't end while the terminal's buffer is full.
  while tasks.limit_waits(60s, () => terminal.next()) is not none {}
  if not exec.wait_for_end(child) is :exited(0) { panic("it didn't end cleanly") }
}

fn long_track() -> Text {
  var text = "time,lat,lon,wind_kmh,radius_km\n"
  for hour in 0..240 {
    time = "2026-11-{(hour / 24 + 1).zero_pad(2)} {(hour % 24).zero_pad(2)}:00"
    (north, east) = (9.0 + F64(hour) * 0.03, 154.0 - F64(hour) * 0.2)
    text.add("{time},{north},{east},{250 - (hour - 150).abs()},{20 + hour % 7}\n")
  }

  text
}

// One line winds back and forth through every pole, and is listed from its far end.
fn long_line() -> Text {
  var text = "pole,fed_from,lat,lon,rating_kmh,customers\n"
  for pole in reverse 1..=200_000 {
    (lane, step) = (pole / 1000, pole % 1000)
    north = 13.0 + F64(lane) * 0.005
    east = 123.5 + F64(if lane % 2 == 0 { step } else { 999 - step }) * 0.001
    text.add("P{pole},P{pole - 1},{north},{east},{if pole % 50_000 == 1 { 10 } else { 300 }},3\n")
  }

  text + "P0,,13,123.5,,5\n"
}

// These cross continents in spans of 49.9 km, which make 110,000 pieces.
fn longest_spans() -> Text {
  var text = "pole,fed_from,lat,lon,rating_kmh,customers\nP0,,1,0,,1\n"
  for pole in 1..=550 { text.add("P{pole},P{pole - 1},1,{F64(pole) * 0.449},5,4\n") }
  text
}

fn main() {
  for (name, contents) in sample { io.save("./{name}", contents) }
  play([
    ("", "18 of 175 spans suspect (load ≥ 100%) · 11,989 of 24,404 customers beyond them"),
    ("\r", "1,062 customers beyond it"),
  ])

  io.save("poles.csv", longest_spans())
  play([("", "of 550 spans suspect"), ("\r", "Estimated history")])

  io.save("track.csv", long_track())
  io.save("poles.csv", long_line())
  play([
    ("", "4 of 200,000 spans suspect (load ≥ 100%) · 600,000 of 600,005 customers beyond them"),
    ("t]", "load ≥ 105%"),
    ("\r", "Estimated history"),
    ("---n]", "load ≥ 110%"),
  ])
}
