// What's typed before the first screen wasn't meant for it, so it's dropped, except for Ctrl-C.
import screen_io { ScreenIo }
import tasks
import extra/term_ui as ui

const ctrl_c: u8 = 3

// A long paste arrives in pieces, so the early keys end at a pause. A held key repeats more slowly
// than this, so it can't keep the screen from showing.
const pause = 10ms

pub fn drop_and_run(options: ui.Options, view: fn(edit ui.ViewProvider)) -> ui.Ending {
  // Under `ui.run`, the map would be worked out on one core. There's no unsaved work to protect.
  with Startup = Progress {}, ScreenIo = Filter {} { ui.run_without_undo(options, view) }
}

shared port Startup = Progress { start_drawing, interrupt, is_interrupted }

type Progress { has_drawn: Bool = false, had_ctrl_c: Bool = false }

// Returns true for the first screen.
fn Progress.start_drawing(edit self) -> Bool { not replace(edit @has_drawn, true) }

fn Progress.interrupt(edit self) { @had_ctrl_c = true }

fn Progress.is_interrupted(self) -> Bool { @had_ctrl_c }

// This wraps the terminal's own provider. Working out the first map takes a while, so it would be
// too soon to drop the keys before the view runs.
type Filter {}

Filter is ScreenIo {
  forward size, palette, is_full_screen, hold, release, write, wait_for_resize, suspend

  fn draw(self, text: Str) -> ScreenIo.draw {
    if Startup.start_drawing() { drop_waiting_keys() }
    ScreenIo.draw(text)
  }

  fn read(self, max_bytes: Size) -> ScreenIo.read {
    if Startup.is_interrupted() { :bytes([ctrl_c]) } else { ScreenIo.read(max_bytes) }
  }
}

fn drop_waiting_keys() {
  while read_unless_paused() is :bytes(typed) {
    if typed.has(ctrl_c) { Startup.interrupt() }
  }
}

// On a busy machine, `tasks.limit_waits` could run out before it had looked for keys at all.
fn read_unless_paused() -> ScreenIo.read {
  tasks.cancel_when(() => ScreenIo.read(4096), () => { _ = tasks.sleep(pause) })
}
