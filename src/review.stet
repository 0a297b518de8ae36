// The walk through what's still lit, before an export. The leftover that's being looked at is the
// one that's selected in the editor, so leaving the review puts the user right on it.
import ./app { Command }
import ./editor { Editor, Target }
import ./field

pub data Review {
  // How many changes there were to undo when it opened. Those are out of sight, so they stay.
  earlier_changes: Size,
  // What's been entered to replace this leftover, once the user has chosen to.
  replacement: Editor? = none,
}

pub fn Review.start(edit editor: Editor) -> Review {
  if editor.leftovers.first() is some(first) { editor.pane.select(first.span) }
  Review { earlier_changes: editor.draft.undo_count() }
}

pub fn approve(edit editor: Editor) {
  // One key approves nothing outside the leftover that's being looked at.
  spec shown = (old editor).current_leftover()
  claim editor.draft.glyphs.size == (old editor.draft.glyphs).size
  claim every at, before in old editor.draft.glyphs {
    editor.draft.glyphs[at] == before or (shown is some(leftover) and leftover.span.has(at))
  }

  if editor.approve() { editor.select_next() }
}

// Returns false if nothing is left of what's been done in this review.
pub fn Review.undo(self, edit editor: Editor) -> Bool {
  if editor.draft.undo_count() <= @earlier_changes { return false }
  editor.undo()
  if editor.current_leftover() is some(back) {
    editor.pane.select(back.span)
  } else {
    editor.select_next()
  }

  true
}

// Edits the replacement, which only Enter puts in the draft. Returns false for other commands.
pub fn Review.run(edit self, edit editor: Editor, command: Command) -> Bool {
  edit entered = @replacement else return false
  if command is not :enter { return field.run(edit entered, command) }
  @replace(edit editor)
  true
}

fn Review.replace(edit self, edit editor: Editor) {
  entered = @replacement.take() else return
  shown = editor.pane.selection()
  if editor.replace(editor.term_at(shown), entered.draft, [Target { span: shown }]) {
    editor.select_next()
  }
}
