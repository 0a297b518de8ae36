// A draft with a cursor in it, and its leftovers, which are found again after every change.
import ./archive
import ./capitals { Capitals }
import ./clearance { Cleared }
import ./draft { Draft, Glyph, Step }
import ./leftovers { Finder, Leftover }
import ./lexicon { Lexicon }
import ./pane { Pane }
import ./paragraphs
import ./prose
import ./source { Source, Span }

// Where a replacement goes, and which capitals it gets there.
pub data Target { span: Span, capitals: Capitals = :as_typed }

// What came of asking to watch a word, which is given as it's spelled at the cursor.
pub type Watch =
  | started(word: Text, lit_count: Size)
  | stopped(Text)
  | shared_by_all(Text)
  | no_word

pub type Editor {
  pub readonly draft: Draft,
  pub readonly finder: Finder,
  pub readonly leftovers: List<Leftover> = [],
  pub pane: Pane,
  pub readonly is_saved: Bool = false,
  // Where the cursor was left, if the last change typed part of a word.
  typing_at: Size? = none,
}
  claim @finder.serves(@draft)

  // No change to the draft leaves the lights behind.
  claim every method {
    if (old @finder).lights_all(old @draft, old @leftovers) {
      @finder.lights_all(@draft, @leftovers)
    }
  }

  // Nor does one leave it marked as saved.
  claim every method except [mark_saved] {
    if @is_saved {
      old @is_saved
        and @draft.glyphs == old @draft.glyphs
        and @draft.replacements == old @draft.replacements
        and identical(@draft.watched, old @draft.watched)
    }
  }

  // Only this one changes which words are watched.
  claim every method except [toggle_watch] { identical(@draft.watched, old @draft.watched) }

pub fn Editor.new(take draft: Draft, take lexicon: Lexicon) -> Editor {
  claim result.finder.lights_all(result.draft, result.leftovers) and result.draft == old draft

  var editor = Editor { draft, finder: Finder.new(lexicon), pane: Pane.new([]) }
  editor.refresh(0)
  editor.is_saved = true
  editor
}

// An empty editor for a few words, in which nothing is lit.
pub fn Editor.field() -> Editor { Editor.new(Draft.new(""), Lexicon.learn([])) }

pub fn Editor.mark_saved(edit self) { @is_saved = true }
pub fn Editor.mark_unsaved(edit self) { @is_saved = false }

fn Editor.refresh(edit self, cursor: Size) {
  @leftovers = @finder.find(@draft)
  @pane.set_text(@draft.chars(), Span.at(cursor))
  @typing_at = none
  @is_saved = false
}

// Replaces the selection with text of the user's own.
pub fn Editor.write(edit self, text: Str) {
  spec typed = text.char_list().map(char => Glyph { char })
  claim ((old @pane).selection().is_empty() and text.is_empty())
    or @draft.glyphs == draft.replaced(old @draft.glyphs, (old @pane).selection(), typed)

  span = @pane.selection()
  if span.is_empty() and text.is_empty() { return }
  @draft.write(span, text)
  @refresh(span.start + text.char_count())
}

// A word is undone as a whole, along with the space after it.
pub fn Editor.type_char(edit self, char: Char) {
  continues = @typing_at is some(at) and @pane.selection() == Span.at(at)
  @write("{char}")
  if continues { @draft.join_last_changes() }
  if not char.is_space() { @typing_at = @pane.cursor }
}

// Erases the selection, or if there's none, what the motion passes over.
pub fn Editor.erase(edit self, motion: pane.Motion) {
  if @pane.selection().is_empty() { @pane.move(motion, extends: true) }
  @write("")
}

pub fn Editor.copy_selection(edit self) {
  spec copied = (old @pane).passage()
  claim @draft.glyphs == old @draft.glyphs
  claim copied.is_empty() or @draft.clipboard == @draft.glyphs[copied.start..copied.end]

  span = @pane.passage()
  if not span.is_empty() { @draft.copy_span(span) }
}

pub fn Editor.copy_passage(edit self, source: Source, passage: Span) {
  claim @draft.is_passage_of(@draft.clipboard, source, passage)
  claim @draft.glyphs == old @draft.glyphs

  added = @draft.add_source(source)
  @draft.copy_passage(added, passage)
}

pub fn Editor.cut(edit self) {
  spec taken = (old @pane).passage()
  claim taken.is_empty() or @draft.clipboard == (old @draft.glyphs)[taken.start..taken.end]
  claim taken.is_empty() or @draft.glyphs == draft.replaced(old @draft.glyphs, taken, [])

  span = @pane.passage()
  if span.is_empty() { return }
  @draft.cut(span)
  @refresh(span.start)
}

pub fn Editor.paste(edit self) {
  spec pasted = draft.unapproved(old @draft.clipboard)
  claim pasted.is_empty()
    or @draft.glyphs == draft.replaced(old @draft.glyphs, old @pane.selection(), pasted)

  if @draft.clipboard.is_empty() { return }
  span = @pane.selection()
  @draft.paste(span)
  @refresh(span.start + @draft.clipboard.size)
}

// Replaces the selection with a passage of the source, and leaves the clipboard alone.
pub fn Editor.borrow(edit self, source: Source, passage: Span) {
  spec selected = (old @pane).selection()
  spec end = selected.start + passage.end - passage.start
  claim if not passage.is_empty() {
    @draft.is_passage_of(@draft.glyphs[selected.start..end], source, passage)
      and @draft.glyphs[..selected.start] == (old @draft.glyphs)[..selected.start]
      and @draft.glyphs[end..] == (old @draft.glyphs)[selected.end..]
  }

  if passage.is_empty() { return }
  span = @pane.selection()
  added = @draft.add_source(source)
  @draft.borrow(span, added, passage)
  @refresh(span.start + passage.size())
}

// A source's last paragraph has no blank line after it, so this adds one.
pub fn Editor.borrow_paragraph(edit self, source: Source, paragraph: Span) {
  require not paragraph.is_empty()
  spec start = (old @pane).selection().start
  spec end = start + paragraph.end - paragraph.start
  claim @draft.is_passage_of(@draft.glyphs[start..end], source, paragraph)

  @borrow(source, paragraph)
  if paragraph.end < source.chars.size or source.chars.last_items(2) == ['\n', '\n'] { return }
  @write(if source.chars.last() == '\n' { "\n" } else { "\n\n" })
  @draft.join_last_changes()
}

// Text from the terminal's own clipboard becomes a source by itself.
pub fn Editor.paste_outside(edit self, text: Str) {
  source = Source.outside(archive.with_plain_line_breaks(text))
  @borrow(source, Span { start: 0, end: source.chars.size })
}

// The form in which the text at `span` is compared, and its replacement is remembered.
pub fn Editor.term_at(self, span: Span) -> Text { prose.term(@pane.chars.value, span) }

// Remembers what was entered for the term, and puts it in each of the targets, as one change. If
// nothing was entered, it takes what was remembered before. Returns false if there's nothing to do.
pub fn Editor.replace(edit self, term: Str, entered: Draft, targets: [Target]) -> ignorable Bool {
  spec is_blank = entered.glyphs.is_empty()
  claim result
    == (not targets.is_empty() and not (is_blank and (old @draft).replacement_for(term).is_empty()))
  claim if not result { identical(self, old self) }
  claim if is_blank { @draft.replacements == old @draft.replacements }
  claim if result and not is_blank {
    @draft.replacements.get(term) is some(kept) and @draft.is_copy_of(kept, entered)
  }

  // It changes the targets and nothing else, and one undo takes that back.
  claim if result {
    steps = steps_for(targets, @draft.replacement_for(term))
    @draft.glyphs == draft.each_replaced(old @draft.glyphs, steps)
      and @draft.after_undo() == old @draft.glyphs
  }

  if targets.is_empty() { return false }
  if not entered.glyphs.is_empty() {
    @draft.remember(term, entered)
  } else if @draft.replacement_for(term).is_empty() {
    return false
  }

  steps = steps_for(targets, @draft.replacement_for(term))
  cursor = position_after(steps, @pane.cursor)

  // allow(slow-guard): Checking that the steps are in order costs less than making them.
  @draft.replace_each(steps)
  @refresh(cursor)
  true
}

pub fn steps_for(targets: [Target], replacement: [Glyph]) -> List<Step> {
  claim result.size == targets.size and every at, target in targets {
    result[at].span == target.span and result[at].glyphs == target.capitals.apply(replacement)
  }

  targets.map(each => Step { span: each.span, glyphs: each.capitals.apply(replacement) })
}

// Where the steps move a position to. One that's in a step's span goes to the end of the new text.
fn position_after(steps: [Step], position: Size) -> Size {
  var shift = 0
  for step in steps {
    if position < step.span.start { break }
    shift += step.glyphs.size - (min(step.span.end, position) - step.span.start)
  }

  position + shift
}

pub fn Editor.undo(edit self) {
  claim @draft.glyphs == (old @draft).after_undo()

  if @draft.undo() is some(span) { @refresh(span.end) }
}

pub fn Editor.redo(edit self) {
  if @draft.redo() is some(span) { @refresh(span.end) }
}

// The leftover that's selected, or that the cursor is in or next to.
pub fn Editor.current_leftover(self) -> Leftover? {
  claim if result is some(found) {
    @leftovers.has(found) and found.span.holds(@pane.selection())
  }

  selection = @pane.selection()
  leftover = try @leftovers.first_where(each => selection.end <= each.span.end)
  if leftover.span.start <= selection.start { leftover } else { none }
}

// Selects the next leftover, so that typing replaces it. After the last comes the first. Returns
// false if there are none.
pub fn Editor.select_next(edit self) -> ignorable Bool {
  first = @leftovers.first() else return false
  next = @leftovers.first_where(each => each.span.end > @pane.selection().end) else first
  @pane.select(next.span)
  true
}

pub fn Editor.select_previous(edit self) {
  last = @leftovers.last() else return
  previous = @leftovers.last_where(each => each.span.end <= @pane.selection().start) else last
  @pane.select(previous.span)
}

// Returns false if the cursor isn't at a leftover.
pub fn Editor.approve(edit self) -> Bool {
  // It marks the leftover at the cursor, and nothing else.
  spec chosen = (old self).current_leftover()
  claim result == (chosen is not none) and @draft.glyphs.size == (old @draft.glyphs).size
  claim every at, before in old @draft.glyphs {
    is_chosen = chosen is some(one) and one.span.has(at)
    @draft.glyphs[at] == Glyph { ..before, is_approved: before.is_approved or is_chosen }
  }

  leftover = @current_leftover() else return false
  @draft.approve(leftover.span)
  @refresh(leftover.span.end)
  true
}

// Starts or stops watching the word that the cursor is in or next to.
pub fn Editor.toggle_watch(edit self) -> Watch {
  // The text, its sources and approvals, and what undo and redo would do all stay as they are.
  claim (old @draft).is_same_but_for_watched(@draft) and identical(@pane, old @pane)
  claim if result is :shared_by_all(_) | :no_word { identical(self, old self) }

  chars = @pane.chars.value[..]
  span = prose.word_at(chars, @pane.cursor)
    else prose.word_at(chars, @pane.cursor - 1)
    else return :no_word
  (word, key) = (span.text_in(chars), prose.key(chars, span))
  was_watched = @draft.watched.has(key)
  if not was_watched and @finder.lexicon.value.is_shared_by_all(key) { return :shared_by_all(word) }

  @draft.set_watched(key, not was_watched)
  @leftovers = @finder.find(@draft)
  @is_saved = false
  if was_watched { return :stopped(word) }
  :started(word, @finder.count_with_word(@draft, @leftovers, key))
}

pub fn Editor.clear_for_export(edit self) -> Cleared? {
  claim if result is some(cleared) {
    cleared.text == @draft.text() and @finder.lights_all(@draft, [])
  }

  clearance.clear(edit @finder, @draft)
}

// Says where the character at the cursor came from, if it was borrowed.
pub fn Editor.whereabouts(self) -> Text? {
  glyph = try (@draft.glyphs.get(@pane.cursor) else @draft.glyphs.last())
  "{if glyph.is_approved { "approved, " } else { "" }}from {@place_of(try glyph.origin)}"
}

pub fn Editor.place_of(self, origin: draft.Origin) -> Text {
  source = @draft.sources[origin.source]
  "{source.value.name()}, paragraph {paragraphs.number_at(source.chars, origin.offset)}"
}
