import sockets { FakeSignals }
import system { FakeEnv, FakeStdin, FakeStdout }
import terminal
import unix { FakeTerminal }

with Env = FakeEnv { vars: Map(), arguments: [] },
  Signals = FakeSignals.new(),
  Stdin = FakeStdin { input: [], stays_open: true },
  Stdout, Console = FakeStdout.new(),
  Terminal = FakeTerminal.new()

test "a key that's typed while a screen is worked out is dropped only for the first screen" {
  run_as_written()
  Stdin.after(1s, "b")
  Stdin.after(2s, "\x03")
  var has_started = false, seen = ""
  _ = terminal.full_screen(1s, screen => with ScreenIo = screen.io() {
    drop_and_run(ui.Options {}, (edit provider) => with ui.View = edit provider {
      if not replace(edit has_started, true) { Stdin.input.push('a') }
      for key in "abc".chars {
        if not ui.is_pressed(:char(key)) { continue }
        seen.push_char(key)
        if key == 'b' { Stdin.input.push('c') }
      }

      ui.text(seen)
    })
  })

  expect seen == "bc"
}
