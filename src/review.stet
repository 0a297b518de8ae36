// The walk through what's still lit, before an export. The leftover that's being looked at is the
// one that's selected in the editor, so leaving the review puts the user right on it.
import ./editor { Editor }
import ./prose

pub data Review {
  // What's been typed to replace this leftover, once the user has chosen to.
  replacement: Text? = none,
  // What each term was last replaced with, to offer when it comes up again.
  suggestions: Map<Text, Text> = Map(),
}

pub fn Review.start(edit editor: Editor) -> Review {
  if editor.leftovers.first() is some(first) { editor.pane.select(first.span) }
  Review {}
}

pub fn approve(edit editor: Editor) {
  // One key approves nothing outside the leftover that's being looked at.
  spec shown = (old editor).current_leftover()
  claim editor.draft.glyphs.size == (old editor.draft.glyphs).size
  claim every at, before in old editor.draft.glyphs {
    editor.draft.glyphs[at] == before or (shown is some(leftover) and leftover.span.has(at))
  }

  if editor.approve() { editor.select_next() }
}

pub fn undo(edit editor: Editor) {
  editor.undo()
  if editor.current_leftover() is some(back) {
    editor.pane.select(back.span)
  } else {
    editor.select_next()
  }
}

pub fn Review.suggestion(self, editor: Editor) -> Text? { @suggestions.get(selected_term(editor)) }

// With nothing typed, this takes the suggestion, or if there's none, leaves the leftover alone.
pub fn Review.replace(edit self, edit editor: Editor) {
  typed = @replacement.take() else return
  text = if typed.is_empty() { @suggestion(editor) else return } else { typed }
  @suggestions[selected_term(editor)] = text
  editor.write(text)
  editor.select_next()
}

// A paste ends the replacement and goes straight into the draft, where it can keep its source.
pub fn Review.replace_by_paste(edit self, edit editor: Editor, pasted: Str) {
  if pasted.is_empty() { return }
  typed = @replacement.take() else return
  if not typed.is_empty() { editor.write(typed) }
  editor.paste_outside(pasted)
  editor.select_next()
}

fn selected_term(editor: Editor) -> Text {
  prose.term(editor.pane.chars.value, editor.pane.selection())
}
