// These tests run the real main on a fake terminal. Time is simulated, so waiting takes no time.
import sockets { FakeSignals }
import system { FakeDisk, FakeEnv, FakeLog, FakeStdin, FakeStdout }
import unix { FakeTerminal }
import ./helpers { findings_file, poles_file, profile_file, sample }
import ./screens { Keys }

fn disk_with_files() -> FakeDisk {
  var disk = FakeDisk.new()
  for (name, contents) in sample { disk.files[name] = copy contents }
  disk
}

with Env = FakeEnv { vars: Map(), arguments: ["track.csv", "profile.csv", "poles.csv"] },
  Fs, Disk, FileInfo, FileControl = disk_with_files(),
  Log = FakeLog.new(),
  Signals = FakeSignals.new(),
  Stdin = FakeStdin { input: [], stays_open: true },
  Stdout, Console = FakeStdout.new(),
  Terminal = FakeTerminal.new()

// Runs the program with these keys, the later ones after a pause, and then q.
fn run_with(keys: Str, later: Str = "") -> u8 {
  run_as_written()  // If the q were lost, the program would rightly keep running.
  Stdin.after(1s, keys)
  Stdin.after(2s, later)
  Stdin.after(3s, "q")
  main()
}

test "q quits, and the terminal is put back" {
  expect run_with("") == 0 and Terminal.mode is :normal
  expect Stdout.out.contains("ESTIMATE")
}

test "End reaches the sample's last span from a close-up" {
  expect run_with("\r", later: "\x1b[F") == 0 and Stdout.out.contains("#175 ")
}

test "the map has contours only if the terminal has fewer than 256 colors" {
  (name, has_contours) = each(("xterm-256color", false), ("xterm", true))
  Env.vars["TERM"] = name
  expect run_with("") == 0 and Stdout.out.contains("contour") == has_contours
}

test "a bad command line exits with 2" {
  Env.arguments = ["track.csv"]
  expect main() == 2
}

test "Ctrl-C isn't a success" { expect run_with("\x03") == 130 }

test "the terminal is put back after SIGTERM" {
  run_as_written()  // If the signal were lost, the program would rightly keep running.
  Signals.after(1s, :term)
  _ = main()
  expect Terminal.mode is :normal and Signals.exit_signal == :term
}

test "it says so if there's no terminal" {
  Terminal.attached = false
  expect main() == 1 and Log.lines.any(line => line.contains("can't use the terminal"))
}

test "a mistake is reported with its file and line" {
  io.save("profile.csv", profile_file("1,100\n2,half"))
  expect main() == 1
  expect Log.lines
    == [`swath: profile.csv, line 3: percent should be a number from 0 to 200, but it's "half"`]
}

test "a missing file is named" {
  _ = Fs.files.swap_remove("track.csv")
  expect main() == 1 and Log.lines == ["swath: track.csv: no such file or folder"]
}

test "a file that isn't UTF-8 is refused with the line" {
  Fs.files["poles.csv"] = concat(["pole\nA\nPe", [u8(0xf1)], "a"])
  expect main() == 1
  expect Log.lines == ["swath: poles.csv, line 3: it isn't UTF-8, so save the file as CSV UTF-8"]
}

test "a pole with no GPS fix is refused, with its span's length" {
  Fs.files["poles.csv"].extend("Z,A3,0,0,150,3\n")
  Stdin.after(1s, "q")
  expect main() == 1
  expect Log.lines == [
    "swath: poles.csv, line 179: the span from A3 to Z is 13,695 km long, "
      + "but the limit is 50 km, so check their places",
  ]
}

test "a slip in a report's place is refused, with how far and fast the storm would move" {
  (place, km, kmh) = each(("31.5,124.8", "2,049", "341"), ("0,0", "13,870", "2,312"))
  io.save("track.csv", io.read_text("track.csv").replace("13.5,124.8", place))
  expect run_with("") == 1
  expect Log.lines == [
    "swath: track.csv, line 7: the storm moves {km} km from the row above, at {kmh} km/h, "
      + "but the limit is 150 km/h, so check their places and times",
  ]
}

test "a table that has 0.87 for 87% is refused" {
  io.save("profile.csv", profile_file("0,0\n1,1\n1.5,0.87\n20,0"))
  Stdin.after(1s, "q")
  expect main() == 1
  expect Log.lines == [
    "swath: profile.csv, line 3: the largest percent should be at least 10, but it's 1 "
      + "(87% is written 87)",
  ]
}

test "a mistake in the findings is refused with its line" {
  (row, words) = each(
    ("Z9,down", `pole should be in the file of poles, but it's "Z9"`),
    ("East,down", "pole East is a source, so no span feeds it"),
    ("A6,sound", "pole A6 is already on line 2"),
    ("A7,broken", `status should be sound, down, repaired or empty, but it's "broken"`),
  )
  Env.arguments += ["--findings", "findings.csv"]
  io.save("findings.csv", findings_file("A6,down\n{row}\n"))
  expect main() == 1 and Log.lines == ["swath: findings.csv, line 3: {words}"]
}

test "a findings file that can't be read isn't taken for a missing one" {
  Env.arguments += ["--findings", "findings.csv"]
  io.save("findings.csv", findings_file(""))
  Fs.denied = ["findings.csv"]
  expect main() == 1 and Log.lines == ["swath: findings.csv: access is denied"]
}

test "a command that's typed before the first screen does nothing, and an x after it counts" {
  Env.arguments += ["--findings", "findings.csv", "--sheet", "sheet.txt"]
  Stdin.input.extend("lpr sheet.txt{each("\n", "\r")}")
  keys = each("", "x")
  expect run_with(keys) == 0
  expect Stdout.out.contains("0 down, 18 suspect (load ≥ 100%) · 0 out, 11,989 at risk")
  expect not Fs.files.has("sheet.txt") and Fs.files.has("findings.csv") == (keys == "x")
  if keys == "x" {
    expect io.read_text("findings.csv") == "pole,status\nC7,down\n"
  }
}

// These include the starts of a character, an arrow and a paste, which could swallow a later key.
const stray_keys: List<List<u8>> = concat([
  "x o p e q / ? \t \r \x1a \x1b \x1b[ \x1b[B \x1b[200~ ",
  [u8(0xc3)],
])
  .split(' ')
  .map(key => copy key)

// Returns all that's drawn and saved when x is pressed after the first screen.
fn outcome_after(early: [u8]) -> (Text, Text) {
  (Stdin.input, Stdout.out) = (early, "")
  io.remove("findings.csv")
  expect run_with("x") == 0 and not Fs.files.has("sheet.txt")
  (Stdout.out.utf8_lossy(), io.read_text("findings.csv"))
}

test "whatever is typed before the first screen, the run is the same as without it" (
  keys: Keys,
  is_long: Bool,
) {
  Env.arguments += ["--findings", "findings.csv", "--sheet", "sheet.txt"]
  io.save("poles.csv", poles_file(helpers.short_line))
  typed = keys.flat_map(key => stray_keys[key % stray_keys.size])
  expect outcome_after(concat([" ".repeat(if is_long { 9000 } else { 0 }), typed]))
    == outcome_after("")
}

test "Ctrl-C stops the program even before the first screen" {
  Env.arguments += ["--findings", "findings.csv"]
  Stdin.input.extend(each("\x03", "x\x03x", "\x1b\x03"))
  expect run_with("x") == 130 and Terminal.mode is :normal and not Fs.files.has("findings.csv")
}

test "a sheet needs no findings" {
  Env.arguments += ["--sheet", "sheet.txt"]
  expect run_with("\te") == 0
  expect io.read_text("sheet.txt").ends_with("\n3 spans, 11,989 customers beyond them\n")
}

test "quitting without e leaves no sheet" {
  Env.arguments += ["--sheet", "sheet.txt"]
  expect run_with("\t") == 0 and Fs.files.size == sample.size
}

test "it carries on if the sheet's folder doesn't exist" {
  Env.arguments += ["--sheet", "gone/sheet.txt"]
  expect run_with("e") == 0 and Fs.files.size == sample.size
  expect Stdout.out.contains("Couldn't save the sheet: no such file or folder")
}

test "a sheet replaces none of the other four files" {
  name = each("track.csv", "profile.csv", "poles.csv", "findings.csv")
  Env.arguments += ["--findings", "findings.csv", "--sheet", "./{name}"]
  io.save("findings.csv", findings_file("A6,down\n"))
  before = io.read("./{name}")
  expect run_with("e") == 0 and io.read("./{name}") == before
  expect Stdout.out.contains("Couldn't save the sheet: --sheet names a file that the program reads")
}
