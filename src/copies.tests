// These run copies of the real main on one simulated machine, which can fail. A small network keeps
// their many runs quick.
import extra/tui
import server/scenarios { HostProcess, becomes_true, read_file, start_command, write_file }
import ./helpers
import ./main

fn write_inputs() {
  write_file("track.csv", helpers.track_file(helpers.westbound))
  write_file("profile.csv", helpers.profile_file(helpers.plain_table))
  write_file(
    "poles.csv",
    helpers.poles_file("S,,40,10,,0\nA,S,40.001,10,99,1\nB,A,40.002,10,99,20"),
  )
}

// Waits for the first screen, since keys count only after that.
fn start_copy(options: Str = "--findings findings.csv") -> HostProcess {
  process = start_command("track.csv profile.csv poles.csv {options}", has_terminal: true)
  expect becomes_true(1s, () => shows(process, "ESTIMATE"))
  process
}

fn shows(process: HostProcess, text: Str) -> Bool {
  var pane = tui.Pane.new(80, 24, 0)
  _ = pane.push(process.terminal_output().bytes)
  pane.frame(0).text().contains(text)
}

fn press(process: HostProcess, keys: Str, expected: Str) {
  process.type_text(keys)
  expect becomes_true(1s, () => shows(process, expected))
}

test "quitting leaves no file, and a kill loses no finding" with scenarios {
  scenarios.run(main.main, autostart: false, () => {
    write_inputs()
    idle = start_copy()
    press(idle, "\t", "Work list")
    idle.type_text("q")
    expect idle.wait_for_exit(1s) == 0 and read_file("findings.csv") is none

    killed = start_copy()
    press(killed, "x", "21 out")
    killed.signal(:kill)

    next = start_copy()
    press(next, "u", "nothing to undo")
    expect shows(next, "21 out")
  })
}

test "whatever fails, a finding that the screen has shown is in the file" with scenarios {
  scenarios.run(main.main, autostart: false, () => {
    write_inputs()
    before = "pole,status,note\nB,down,tree\n"
    write_file("findings.csv", before)
    process = start_copy()
    press(process, "", "20 out")
    simulate(() => {
      process.type_text("x")
      scenarios.wait(1m)
    })

    was_shown = process.terminal_output().contains("21 out")
    was_refused = shows(process, "Couldn't save, so no finding changed")
    if was_refused { expect read_file("findings.csv") == before }

    scenarios.power_loss()
    now = read_file("findings.csv")
    expect now == "{before}A,down,\n" or (now == before and not was_shown)
  })
}

test "of two copies that mark at the same time, one is saved and the other is told" with scenarios {
  scenarios.run(main.main, autostart: false, () => {
    write_inputs()
    copies = [start_copy(), start_copy()]
    for process in copies { press(process, "", "0 out") }
    simulate(only: [], () => {
      copies[0].type_text("x")
      copies[1].type_text("r")
      scenarios.wait(1m)
    })

    winner = copies.find_where(process => shows(process, "Marked ")) else panic("neither was saved")
    expect shows(copies[1 - winner], "The findings file has changed")
    expect read_file("findings.csv") == "pole,status\nA,{["down", "repaired"][winner]}\n"
  })
}

test "whatever fails, a sheet is whole, and it's the new one if the screen said so" with scenarios {
  scenarios.run(main.main, autostart: false, () => {
    write_inputs()
    process = start_copy("--sheet sheet.txt")
    press(process, "e", "Saved 2 spans")
    whole = read_file("sheet.txt")
    press(process, "\x1b[H", "q quit")
    write_file("sheet.txt", "the earlier sheet")
    simulate(() => {
      process.type_text("e")
      scenarios.wait(1m)
    })

    was_saved = process.terminal_output().count("Saved 2 spans") == 2
    scenarios.power_loss()
    now = read_file("sheet.txt")
    expect now == whole or (now == "the earlier sheet" and not was_saved)
  })
}
