// The screen: the draft, a line that says where the text at the cursor came from, and the keys.
import extra/term_ui as ui
import extra/tui { Run }
import ./app { App }
import ./keys
import ./paint

pub fn show(edit app: App) {
  title_bar(app)
  draft_panel(edit app)
  status_line(app)
  paint.key_hints([("^N", "next leftover"), ("^K", "approve"), ("^Z", "undo"), ("^Q", "quit")])

  if ui.is_pressed(:char('q'), mods: :ctrl) { ui.quit() }
  ui.on_event(event => {
    app.run(keys.command_for(event) else return false)
    true
  })
}

fn title_bar(app: App) {
  count = app.editor.leftovers.size
  ui.row(gap: 2, () => {
    ui.label(" Proposal for {app.editor.draft.client}", style: paint.bold, width: :fill)
    if count == 0 {
      ui.label("nothing lit ", style: paint.approved)
    } else {
      ui.label(" {count.with_noun("leftover", "leftovers")} ", style: paint.lit)
    }
  })
}

fn draft_panel(edit app: App) {
  ui.panel(
    "Draft",
    width: :fill,
    height: :fill,
    padding: (1, 0),
    () => ui.with_size((columns, rows) => {
      app.editor.pane.resize(columns, rows)
      ui.canvas((edit frame) => {
        paint.draw_pane(edit frame, app.editor.pane, true, at => paint.draft_style(app.editor, at))
      })
    }),
  )
}

fn status_line(app: App) {
  if not app.notice.is_empty() { return ui.label(" {app.notice}", style: paint.bold) }
  var runs: List<Run> = [Run { text: " " }]
  if app.editor.current_leftover() is some(leftover) {
    text = leftover.span.text_in(app.editor.pane.chars.value).replace("\n", " ")
    runs += [Run { text, style: paint.lit }, Run { text: " is " }]
  }

  runs.push(Run { text: app.editor.whereabouts() else "", style: paint.borrowed })
  ui.styled_text(runs, wraps: false)
}
