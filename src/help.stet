// The page that explains the keys, the map and the estimate.
import extra/term_ui as ui
import ./storm

const page = """
  Keys
    ↑ ↓          select a span (also Page Up, Page Down, Home and End)
    Enter        zoom to it, with its history; Esc goes back
    ← →          step through that history by 15 minutes
    w a s d      move the map               + -   zoom in and out
    l            show all the lines         t     show the whole track
    n            select the span nearest +  m     hide or show the list
    [ ]          lower or raise the load at which a span is suspect
    Tab          switch between the ranking and the work list
    /            find a pole: type its name or the end of it, then Enter
                 selects the span that feeds it; Esc cancels

  Findings (these need --findings FILE, and are saved there at once)
    o x r c      mark the span sound, down, repaired or unchecked
    p            patrol: mark as sound every unchecked span from the
                 source up to and including this one
    u            undo this run's changes, one key's at a time, and select
                 the span that the key was pressed on
    Only an unchecked span is suspect, and any span may be down. Customers
    beyond a down span are out. Others beyond a suspect span are at risk.

  A sheet for a crew (this needs --sheet FILE)
    e            save the selected span and those after it in the list, ten
                 at most, with their places. It replaces the earlier sheet,
                 and isn't a step for u to undo.

  The map
    ⠒⠒ span   ⠶⠶ suspect span (yellow)   ×× down span   ● pole   ■ source
    ⠂⠂ track  ○ reported position        ◉ center at the time that's shown
    An arrow points the way that the wind blew. On a span, it's for the
    strongest crosswind, or in a close-up, for the time that's shown.

  The ranking
    Est/rated   the strongest wind across the span, and its rating
    Load        the one as a percentage of the other; ! marks a suspect,
                and o, x or r a span that's sound, down or repaired
    Beyond      customers whose power comes through the span. Don't add
                these up: the total at the top counts each customer once.

  The work list
    It has the down or suspect spans with no other nearer the source, so go
    there next. The one with the most customers beyond it comes first.
    Clears      customers for whom it's the only down or suspect span

  The estimate
    The storm moves steadily between its reports. Its wind follows your
    table, circles the center and turns {storm.inflow_degrees}° inward. Hills, trees and the
    storm's own motion are left out, so a span that isn't suspect may
    still be down.
  """

pub fn show() {
  ui.panel("Help", height: :fill, () => ui.scroll("help", () => ui.text(page)))
}
