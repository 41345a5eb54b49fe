// Runs the view with no terminal, for the tests of what's drawn.
import extra/term_ui as ui
import extra/tui { Frame }
import ./app { App }
import ./survey { Survey }
import ./view

pub const up = "\x1b[A"
pub const down = "\x1b[B"
pub const right = "\x1b[C"
pub const left = "\x1b[D"
pub const home = "\x1b[H"
pub const end = "\x1b[F"
pub const page_up = "\x1b[5~"
pub const page_down = "\x1b[6~"

// Returns the state and the screen after these keys.
pub fn play(
  keys: Str,
  survey: Survey,
  size: (Int, Int) = (80, 24),
  has_color: Bool = true,
) -> (App, Frame) {
  var state = App.new(survey, has_color), session = ui.Session.new(size)
  session.send_keys(keys)
  frame = session.render((edit provider) => with ui.View = edit provider {
    view.show(edit state, survey)
  })

  (state, frame)
}

pub fn frame_after(keys: Str, survey: Survey, size: (Int, Int) = (80, 24)) -> Frame {
  play(keys, survey, size).1
}

// Returns the text on the screen, with each run of spaces made one.
pub fn words_on(frame: Frame) -> Text {
  frame.text().lines().map(line => line.words().list().join(" ")).join("\n")
}
