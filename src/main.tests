// These tests run the real main on a fake terminal. Time is simulated, so waiting takes no time.
import sockets { FakeSignals }
import system { FakeDisk, FakeEnv, FakeLog, FakeStdin, FakeStdout }
import unix { FakeTerminal }

const track_file = """
  time,lat,lon,wind_kmh,radius_km
  2026-11-03 00:00,10,126,200,20
  2026-11-03 06:00,10,124,200,20
  """

fn disk_with_files() -> FakeDisk {
  var disk = FakeDisk.new()
  disk.files["track.csv"] = copy track_file.bytes
  disk
}

with Env = FakeEnv { vars: Map(), arguments: ["track.csv"] },
  Fs, Disk = disk_with_files(),
  Log = FakeLog.new(),
  Signals = FakeSignals.new(),
  Stdin = FakeStdin { input: [], stays_open: true },
  Stdout, Console = FakeStdout.new(),
  Terminal = FakeTerminal.new()

test "q quits, and the terminal is put back" {
  run_as_written()  // If the q were lost, the program would rightly keep running.
  Stdin.after(1s, "q")
  expect main() == 0 and Terminal.mode is :normal
  expect Stdout.out.contains("126.000°E")
}

test "Ctrl-C isn't a success" {
  run_as_written()
  Stdin.after(1s, "\x03")
  expect main() == 130
}

test "the terminal is put back after SIGTERM" {
  run_as_written()  // If the signal were lost, the program would rightly keep running.
  Signals.after(1s, :term)
  _ = main()
  expect Terminal.mode is :normal and Signals.exit_signal == :term
}

test "it says so if there's no terminal" {
  Terminal.attached = false
  expect main() == 1 and Log.lines.any(line => line.contains("can't use the terminal"))
}

test "a mistake is reported with its file and line" {
  Fs.files["track.csv"] = copy track_file.replace("10,124", "north,124").bytes
  expect main() == 1
  expect Log.lines
    == [`swath: track.csv, line 3: lat should be a number from -90 to 90, but it's "north"`]
}

test "a missing file is named" {
  _ = Fs.files.swap_remove("track.csv")
  expect main() == 1 and Log.lines == ["swath: track.csv: no such file or folder"]
}
