// The screen: a past proposal beside the draft, a line that says where the text at the cursor came
// from, and the keys.
import extra/term_ui as ui
import ./app { App, Past }
import ./everywhere_view
import ./help_view
import ./keys
import ./paint
import ./pane { Pane }
import ./picker_view
import ./review_view
import ./terms_view

const draft_hints: [(Str, Str)] = [
  ("^O", "open"),
  ("Tab", "switch"),
  ("^N", "next"),
  ("^K", "approve"),
  ("^L", "list"),
  ("^R", "replace"),
  ("^E", "export"),
  ("^Q", "quit"),
  ("F1", "help"),
]

const past_hints: [(Str, Str)] = [
  ("Enter", "borrow"),
  ("^C", "copy"),
  ("Tab", "draft"),
  ("^O", "open"),
  ("^L", "list"),
  ("Esc", "close"),
  ("F1", "help"),
]

// What the draft's hints need, to fit on one row.
const hint_columns = 92

pub fn show(edit app: App) {
  title_bar(app)
  if app.save_failure is some(reason) { ui.label(" Not saved: {reason}", style: paint.warning) }
  if app.editor.finder.lexicon.clients.size == 1 {
    what = if app.editor.draft.watched.is_empty() {
      "Nothing can be"
    } else {
      "Only watched words are"
    }

    ui.label(
      " {what} lit until there are past proposals for a second client.",
      style: paint.warning,
    )
  }

  match app.screen {
    :reviewing(walk) => review_view.show(edit app, walk)
    :listing(chosen) => terms_view.show(edit app, chosen)
    :replacing(job, back) => everywhere_view.show(edit app, job, back)
    :editing | :picking(_) | :help => editing_screen(edit app)
  }

  if app.screen is :picking(picker) { picker_view.show(edit app, picker) }
  if app.screen is :help and help_view.show() { app.screen = :editing }
  ui.intercept_keys(_ => {
    if app.screen is not :editing { app.notice.clear() }
    false
  })

  ui.intercept_keys(event => match event {
    :key(:char('q'), :ctrl) => {
      app.request = :quit
      true
    }

    // These are Copy and Undo, so where they have nothing to do, they mustn't stop the program.
    :key(:char('c'), :ctrl) => app.screen is not :editing
    :key(:char('z'), :ctrl) => app.is_asking()
    else => false
  })
}

fn editing_screen(edit app: App) {
  ui.row(height: :fill, () => {
    if edit app.past is some(past) { past_panel(edit past) }
    draft_panel(edit app)
  })

  status_line(app)
  hint_rows(if app.is_in_past() { past_hints } else { draft_hints })
  ui.on_event(event => {
    command = keys.command_for(event) else return false

    // Ctrl-L also redraws a garbled screen, as it does wherever the program has no use for it.
    if command is :list_terms { ui.repaint() }
    app.run(command)
    true
  })
}

// Both panes' hints take as many rows, so that the text doesn't jump when the focus moves.
fn hint_rows(hints: [(Str, Str)]) {
  ui.with_size(height: :fit, (columns, _) => {
    per_row = if columns >= hint_columns { hints.size } else { hints.size.ceil_div(2) }
    for row in hints.chunks(per_row) { paint.key_hints(row) }
  })
}

fn title_bar(app: App) {
  count = app.editor.leftovers.size
  ui.row(gap: 2, () => {
    ui.label(" Proposal for {app.editor.draft.client}", style: paint.bold, width: :fill)
    ui.label(if app.editor.is_saved { "saved" } else { "" }, style: paint.muted)
    if count == 0 {
      ui.label("nothing lit ", style: paint.approved)
    } else {
      ui.label(" {count.with_noun("leftover", "leftovers")} ", style: paint.lit)
    }
  })
}

fn past_panel(edit past: Past) {
  text_panel("past", past.source.value.name(), past.has_focus, (columns, rows) => {
    past.pane.resize(columns, rows)
    if follow_mouse(edit past.pane) { past.has_focus = true }
    ui.canvas((edit frame) => {
      paint.draw_pane(edit frame, past.pane, past.has_focus, at => paint.past_style(past, at))
    })
  })
}

fn draft_panel(edit app: App) {
  has_focus = not app.is_in_past()
  text_panel("draft", "Draft", has_focus, (columns, rows) => {
    app.editor.pane.resize(columns, rows)
    if follow_mouse(edit app.editor.pane) { app.focus_past(false) }
    editor = app.editor
    ui.canvas((edit frame) => {
      paint.draw_pane(edit frame, editor.pane, has_focus, at => paint.draft_style(editor, at))
    })
  })
}

// Returns true when the pane is clicked.
fn follow_mouse(edit pane: Pane) -> Bool {
  var is_clicked = false
  ui.on_event(event => {
    :mouse(mouse) = event else return false
    keys.point(edit pane, mouse)
    is_clicked = mouse.act is :press(:left)
    true
  })

  is_clicked
}

fn text_panel(name: Str, title: Str, has_focus: Bool, contents: fn(Size, Size)) {
  border = if has_focus { ui.theme().focus } else { paint.muted }
  ui.component(name, () => {
    ui.panel(title, width: :fill, height: :fill, padding: (1, 0), border_style: border, () => {
      ui.with_size(contents)
    })
  })
}

fn status_line(app: App) {
  editor = app.editor
  if not app.notice.is_empty() {
    paint.notice(app.notice)
  } else if app.is_in_past() {
    ui.label(" Enter borrows the selection, or else the paragraph at the cursor.")
  } else if editor.current_leftover() is some(leftover) {
    ui.styled_text(
      paint.about_leftover(editor, leftover, editor.place_of(leftover.origin)),
      wraps: false,
    )
  } else if editor.draft.glyphs.is_empty() {
    ui.label(" Start typing, or press Ctrl-O to borrow from a past proposal.")
  } else {
    ui.label(" {editor.whereabouts() else ""}", style: paint.borrowed)
  }
}
