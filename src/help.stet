// The page that explains the keys, the map and the estimate.
import extra/term_ui as ui
import ./storm

const page = """
  Keys
    ↑ ↓          select a span (also Page Up, Page Down, Home and End)
    Enter        zoom to it, with its history; Esc goes back
    ← →          step through that history by 15 minutes
    w a s d      move the map               + -   zoom in and out
    l            show all the lines         t     show the whole track
    n            select the span nearest +  m     hide or show the ranking
    [ ]          lower or raise the load at which a span is suspect

  The map
    ⠒⠒ span   ⠶⠶ suspect span (yellow)   ● pole   ■ source
    ⠂⠂ track  ○ reported position        ◉ center at the time that's shown
    An arrow points the way that the wind blew. On a span, it's for the
    strongest crosswind, or in a close-up, for the time that's shown.

  The ranking
    Est/rated   the strongest wind across the span, and its rating
    Load        the one as a percentage of the other; ! marks a suspect
    Beyond      customers whose power comes through the span. Don't add
                these up: the total at the top counts each customer once.

  The estimate
    The storm moves steadily between its reports. Its wind follows your
    table, circles the center and turns {storm.inflow_degrees}° inward. Hills, trees and the
    storm's own motion are left out, so a span that isn't suspect may
    still be down.
  """

pub fn show() {
  ui.panel("Help", height: :fill, () => ui.scroll("help", () => ui.text(page)))
}
