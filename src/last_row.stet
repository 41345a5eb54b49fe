// The search box, or what the last key had to say.
import extra/term_ui as ui
import extra/tui { Style }
import ./app { App, Notice }
import ./names
import ./survey { Survey }

// This lies over the key hints, so it takes no room from the facts.
pub fn show(edit state: App, survey: Survey) {
  if state.search is not none {
    return ui.overlay(:bottom_left, width: :fill, () => search_box(edit state, survey))
  }

  notice = state.notice else return
  ui.overlay(:bottom_left, width: :fill, () => message(notice))
}

// The span's name gets the room that the other words leave. On a narrow screen, it may cut those
// short, to have a third of the row.
fn message(notice: Notice) {
  style = Style { bold: true, color: if notice.is_refusal { :red } else { :usual } }
  ui.with_size(height: :fixed(1), (columns, _) => {
    name =
      names.end_of(notice.span_name, max(columns - tui.display_width(notice.text), columns / 3))
    ui.row(() => {
      ui.label(notice.text, style: style, width: :at_most(columns - tui.display_width(name)))
      ui.label(name, style: style)
    })
  })
}

fn search_box(edit state: App, survey: Survey) {
  ui.row(() => {
    ui.label("Find pole: ", style: Style { bold: true })
    edit typed = state.search else return
    is_entered = ui.text_input(
      "search",
      edit typed,
      placeholder: "its name or its end, then Enter; Esc cancels",
    )

    // Tab mustn't take the focus to the list.
    ui.focus("search")
    if is_entered { state.finish_search(survey) }
  })
}
