// Types into the built program, PROGRAM, on a terminal of its own, and checks what it draws: first
// with the sample, and then with a province of 200,000 poles under ten days of hourly reports.
import exec
import io
import net
import tasks
import extra/tui

const sample = embed "../sample/"
const columns = 160
const rows = 50

// Plays the program's output on `screen`, which is a terminal emulator, until that shows `text`.
fn wait_for(terminal: net.Conn, edit screen: tui.Pane, text: Str) {
  while not screen.frame(0).text().contains(text) {
    output = tasks.limit_waits(60s, () => terminal.next()) catch _ { none }
    _ = screen.push(output else panic("it didn't show {text}, but {screen.frame(0).text()}"))
  }
}

// Each step is some keys to type, and the text that should then appear.
fn play(steps: [(Str, Str)], has_options: Bool = false, is_killed: Bool = false) {
  program = Env.get("PROGRAM") else panic("PROGRAM isn't set")
  options = exec.Start {
    input: :terminal,
    output: :terminal,
    rows,
    columns,
    input_permit: exec.any_input(),
  }

  start = if has_options {
    exec.start(
      "{program} track.csv profile.csv poles.csv --findings findings.csv --sheet sheet.txt",
      options,
    )
  } else {
    exec.start("{program} track.csv profile.csv poles.csv", options)
  }

  :started(child) = start else panic("it didn't start")
  terminal = Exec.stream(child, :input) else panic("it has no terminal")
  var screen = tui.Pane.new(columns, rows, 0)
  for (keys, expected) in steps {
    terminal.add(keys.bytes)
    wait_for(terminal, edit screen, expected)
  }

  if is_killed { return }  // Dropping the child kills it.
  terminal.add("q".bytes)

  // Read to the end, since it can't end while the terminal's buffer is full.
  while tasks.limit_waits(60s, () => terminal.next()) is not none {}
  if not exec.wait_for_end(child) is :exited(0) { panic("it didn't end cleanly") }
}

fn check_sheet(total: Str) {
  if not io.read_text("sheet.txt").ends_with("\n{total}\n") {
    panic("the sheet doesn't end {total}")
  }
}

fn long_track() -> Text {
  var text = "time,lat,lon,wind_kmh,radius_km\n"
  for hour in 0..240 {
    time = "2026-11-{(hour / 24 + 1).zero_pad(2)} {(hour % 24).zero_pad(2)}:00"
    (north, east) = (9.0 + F64(hour) * 0.03, 154.0 - F64(hour) * 0.2)
    text.add("{time},{north},{east},{250 - (hour - 150).abs()},{20 + hour % 7}\n")
  }

  text
}

// One line winds back and forth through every pole, and is listed from its far end.
fn long_line() -> Text {
  var text = "pole,fed_from,lat,lon,rating_kmh,customers\n"
  for pole in reverse 1..=200_000 {
    (lane, step) = (pole / 1000, pole % 1000)
    north = 13.0 + F64(lane) * 0.005
    east = 123.5 + F64(if lane % 2 == 0 { step } else { 999 - step }) * 0.001
    text.add("P{pole},P{pole - 1},{north},{east},{if pole % 50_000 == 1 { 10 } else { 300 }},3\n")
  }

  text + "P0,,13,123.5,,5\n"
}

// These cross continents in spans of 49.9 km, which make 110,000 pieces.
fn longest_spans() -> Text {
  var text = "pole,fed_from,lat,lon,rating_kmh,customers\nP0,,1,0,,1\n"
  for pole in 1..=550 { text.add("P{pole},P{pole - 1},1,{F64(pole) * 0.449},5,4\n") }
  text
}

fn main() {
  for (name, contents) in sample { io.save("./{name}", contents) }
  play([
    ("", "18 of 175 spans suspect (load ≥ 100%) · 11,989 of 24,404 customers beyond them"),
    ("\r", "1,062 customers beyond it"),
  ])

  total = "0 down, 16 suspect (load ≥ 100%) · 0 out, 10,115 at risk of 24,404 customers"
  play([("", "11,989 at risk"), ("\txro", total)], has_options: true, is_killed: true)
  play([("", total), ("\te", "Saved 4 spans"), ("u", "nothing to undo")], has_options: true)
  check_sheet("4 spans, 10,115 customers beyond them")
  if io.read_text("findings.csv") != "pole,status\nA6,repaired\nA7,sound\n" {
    panic("the findings weren't kept")
  }

  io.remove("findings.csv")
  io.save("poles.csv", longest_spans())
  play([("", "of 550 spans suspect"), ("\r", "Estimated history")])

  io.save("track.csv", long_track())
  io.save("poles.csv", long_line())
  play([
    ("", "4 of 200,000 spans suspect (load ≥ 100%) · 600,000 of 600,005 customers beyond them"),
    ("t]", "load ≥ 105%"),
    ("\r", "Estimated history"),
    ("---n]", "load ≥ 110%"),
  ])

  // The first keys come while the files load, so they mark nothing. The patrol then covers the
  // whole line, and the file gets a row for every pole.
  steps = [
    ("lpr sheet.txt\r", "0 out, 600,000 at risk"),
    ("e", "Saved 10 spans"),
    ("\t", "Work list"),
    ("/p200000\rp", "Marked 200,000 spans sound"),
    ("u", "Undid the change to 200,000 spans"),
    ("px", "3 out, 0 at risk"),
  ]
  play(steps, has_options: true)
  check_sheet("10 spans, 600,000 customers beyond them")
  play([("", "3 out, 0 at risk"), ("\t\r", "Found down"), ("r", "It's empty")], has_options: true)
}
