// The screen that shows each leftover in its sentence, beside the sentence that it came from.
import extra/term_ui as ui
import extra/tui { Run, Style }
import ./app { App }
import ./editor { Editor }
import ./field_view
import ./keys
import ./leftovers { Leftover }
import ./paint
import ./pane { Pane }
import ./paragraphs
import ./prose
import ./review { Review }
import ./sentences
import ./source { Span }

pub fn show(edit app: App, take walk: Review) {
  if app.editor.leftovers.is_empty() { return all_clear(edit app, walk) }
  leftover = app.editor.current_leftover() else panic("a review keeps a leftover selected")
  number = app.editor.leftovers.count(each => each.span.start <= leftover.span.start)
  ui.label(" Before you export: leftover {number} of {app.editor.leftovers.size}")
  side_by_side(app.editor, leftover)
  explanation(app.editor, leftover)

  if walk.replacement is none {
    paint.notice(app.notice)
    decide(edit app.editor, edit walk)
    offer_undo(edit app, walk)
  } else {
    ask_replacement(edit app.editor, edit walk)
  }

  is_leaving = walk.replacement is none and ui.is_pressed(:escape)
  app.screen = if is_leaving { :editing } else { :reviewing(walk) }
  if walk.replacement is none and ui.is_pressed(:char('e')) { app.start_replacing(leftover) }
}

fn side_by_side(editor: Editor, leftover: Leftover) {
  source = editor.draft.sources[leftover.origin.source]
  chars = editor.pane.chars.value[..]
  ui.row(height: :fill, () => {
    sentence_panel(
      "Original, paragraph {paragraphs.number_at(source.chars, leftover.origin.offset)}",
      source.chars,
      leftover.detail.span,
      paint.suspect,
    )
    sentence_panel(
      "Your draft, paragraph {paragraphs.number_at(chars, leftover.span.start)}",
      chars,
      leftover.span,
      paint.lit,
    )
  })
}

// A sentence that's too long for the panel is scrolled to the marked part.
fn sentence_panel(title: Str, chars: [Char], marked: Span, style: Style) {
  sentence = sentences.around(chars, marked)
  ui.panel(title, width: :fill, height: :fill, padding: (1, 0), () => ui.canvas((edit frame) => {
    var shown = Pane.new(chars[sentence.start..sentence.end].map(char => if char == '\n' {
      ' '
    } else {
      char
    }))

    shown.resize(frame.columns, frame.rows)
    shown.move_to(marked.end - sentence.start, extends: false)
    paint.draw_pane(edit frame, shown, false, at => if marked.has(sentence.start + at) {
      style
    } else {
      Style {}
    })
  }))
}

fn explanation(editor: Editor, leftover: Leftover) {
  source = editor.draft.sources[leftover.origin.source]
  ui.styled_text(paint.about_leftover(editor, leftover, source.value.name()), wraps: false)

  lexicon = editor.finder.lexicon
  users = lexicon.value.users(prose.term(source.chars, leftover.detail.span))
  names = if users.is_empty() { "" } else { ": {users.join(", ")}" }
  ui.label(
    " Used by {users.size} of {lexicon.clients.size} past clients{names}",
    style: paint.muted,
  )
}

fn decide(edit editor: Editor, edit walk: Review) {
  paint.key_hints([
    ("a", "approve"),
    ("r", "replace"),
    ("e", "everywhere"),
    ("n", "next"),
    ("p", "previous"),
    ("u", "undo"),
    ("Esc", "edit here"),
  ])
  if ui.is_pressed(:char('a')) { review.approve(edit editor) }
  if ui.is_pressed(:char('r')) { walk.replacement = Editor.field() }
  if ui.is_pressed(:char('n')) or ui.is_pressed(:right) { editor.select_next() }
  if ui.is_pressed(:char('p')) or ui.is_pressed(:left) { editor.select_previous() }
}

fn offer_undo(edit app: App, walk: Review) {
  is_pressed = ui.is_pressed(:char('u')) or ui.is_pressed(:char('z'), mods: :ctrl)
  if is_pressed and not walk.undo(edit app.editor) {
    app.notice = "There's nothing to undo in this review."
  }
}

fn ask_replacement(edit editor: Editor, edit walk: Review) {
  offer = editor.draft.replacement_for(editor.term_at(editor.pane.selection()))
  if edit walk.replacement is some(field) { field_view.show(edit field, offer) }
  paint.key_hints([("Enter", field_view.enter_hint(offer)), ("Esc", "cancel")])
  if ui.is_pressed(:escape) { walk.replacement = none }
  ui.on_event(event => walk.run(edit editor, keys.command_for(event) else return false))
}

fn all_clear(edit app: App, walk: Review) {
  ui.panel("Before you export", height: :fill, padding: (1, 1), () => {
    ui.text(
      "Nothing is lit. Every suspect detail has been replaced or approved.",
      style: paint.approved,
    )
  })

  paint.notice(app.notice)
  paint.key_hints([("Enter", "export"), ("u", "undo"), ("Esc", "back to the draft")])
  if ui.is_pressed(:enter) { app.request = :export }
  offer_undo(edit app, walk)
  if ui.is_pressed(:escape) { app.screen = :editing }
}
