// The screen: a past proposal beside the draft, a line that says where the text at the cursor came
// from, and the keys.
import extra/term_ui as ui
import extra/tui { Run }
import ./app { App, Past }
import ./keys
import ./paint
import ./picker_view

const draft_hints: [(Str, Str)] = [
  ("^O", "open"),
  ("Tab", "switch"),
  ("^N", "next"),
  ("^K", "approve"),
  ("^Q", "quit"),
]

const past_hints: [(Str, Str)] = [
  ("Enter", "borrow"),
  ("^C", "copy"),
  ("Tab", "draft"),
  ("^O", "open"),
  ("Esc", "close"),
]

pub fn show(edit app: App) {
  title_bar(app)
  ui.row(height: :fill, () => {
    if edit app.past is some(past) { past_panel(edit past) }
    draft_panel(edit app)
  })

  status_line(app)
  paint.key_hints(if app.is_in_past() { past_hints } else { draft_hints })

  // Ctrl-Q works in a dialog too.
  ui.intercept_keys(event => {
    if event is :key(:char('q'), :ctrl) { app.request = :quit } else { return false }
    true
  })

  ui.on_event(event => {
    app.run(keys.command_for(event) else return false)
    true
  })

  if app.screen is :picking(picker) { picker_view.show(edit app, picker) }
}

fn title_bar(app: App) {
  count = app.editor.leftovers.size
  ui.row(gap: 2, () => {
    ui.label(" Proposal for {app.editor.draft.client}", style: paint.bold, width: :fill)
    ui.label(if app.editor.is_saved { "saved" } else { "" }, style: paint.muted)
    if count == 0 {
      ui.label("nothing lit ", style: paint.approved)
    } else {
      ui.label(" {count.with_noun("leftover", "leftovers")} ", style: paint.lit)
    }
  })
}

fn past_panel(edit past: Past) {
  text_panel("past", past.source.value.name(), past.has_focus, (columns, rows) => {
    past.pane.resize(columns, rows)
    ui.canvas((edit frame) => {
      paint.draw_pane(edit frame, past.pane, past.has_focus, at => paint.past_style(past, at))
    })
  })
}

fn draft_panel(edit app: App) {
  has_focus = not app.is_in_past()
  text_panel("draft", "Draft", has_focus, (columns, rows) => {
    edit editor = app.editor
    editor.pane.resize(columns, rows)
    ui.canvas((edit frame) => {
      paint.draw_pane(edit frame, editor.pane, has_focus, at => paint.draft_style(editor, at))
    })
  })
}

fn text_panel(name: Str, title: Str, has_focus: Bool, contents: fn(Size, Size)) {
  border = if has_focus { ui.theme().focus } else { paint.muted }
  ui.component(name, () => {
    ui.panel(title, width: :fill, height: :fill, padding: (1, 0), border_style: border, () => {
      ui.with_size(contents)
    })
  })
}

fn status_line(app: App) {
  if app.save_failure is some(reason) { ui.label(" Not saved: {reason}", style: paint.warning) }
  if not app.notice.is_empty() { return ui.label(" {app.notice}", style: paint.bold) }
  if app.is_in_past() {
    return ui.label(" Enter borrows the selection, or else the paragraph at the cursor.")
  }

  var runs: List<Run> = [Run { text: " " }]
  if app.editor.current_leftover() is some(leftover) {
    text = leftover.span.text_in(app.editor.pane.chars.value).replace("\n", " ")
    runs += [Run { text, style: paint.lit }, Run { text: " is " }]
  }

  runs.push(Run { text: app.editor.whereabouts() else "", style: paint.borrowed })
  ui.styled_text(runs, wraps: false)
}
