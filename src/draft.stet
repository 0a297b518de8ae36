// The new proposal. Each of its characters knows where it came from, and every change to it is made
// here, so that none can lose that.
part proofs/draft

import ./source { Source, Span }

// A position in one of the draft's sources.
pub data Origin { source: Size, offset: Size }

// A character of the draft. One that was typed has no origin.
pub data Glyph { char: Char, origin: Origin? = none, is_approved: Bool = false }

// Whether the two follow on in one source, or were both typed, and are approved or not alike.
pub fn Glyph.is_in_piece_with(self, next: Glyph) -> Bool {
  @is_approved == next.is_approved
    and next.origin == @origin.map(origin => Origin { ..origin, offset: origin.offset + 1 })
}

// Replaces `span` with `glyphs`.
pub data Step { span: Span, glyphs: List<Glyph> }

// What one undo takes back. The steps are made from the last to the first.
type Change = List<Step>

pub type Draft {
  pub readonly client: Text,
  pub readonly sources: List<Frozen<Source>> = [],
  pub readonly glyphs: List<Glyph> = [],
  pub readonly clipboard: List<Glyph> = [],
  // What each term was last replaced with, as it was entered.
  pub readonly replacements: Map<Text, List<Glyph>> = Map(),
  // The words that the user has asked to have lit, in the form in which they're compared.
  pub readonly watched: Set<Text> = Set(),
  undos: List<Change> = [],
  redos: List<Change> = [],
}
  // Every borrowed character is the very one that its origin names, wherever it's waiting.
  claim all_match(@glyphs, @sources) and all_match(@clipboard, @sources)
  claim every _, glyphs in @replacements { all_match(glyphs, @sources) }
  claim every change in @undos { all_steps_match(change, @sources) }
  claim every change in @redos { all_steps_match(change, @sources) }

  // A source is never changed or removed, so an origin always means the same place.
  claim every method {
    @sources.size >= (old @sources).size
      and every at, earlier in old @sources { @sources[at] == earlier }
  }

  // Only these two add one.
  claim every method except [add_source, remember] { @sources == old @sources }

  // A replacement is remembered through every edit and undo, and never brings an approval with it.
  claim every method except [remember] { @replacements == old @replacements }
  claim every _, glyphs in @replacements {
    every glyph in glyphs { not glyph.is_approved }
  }

  // No edit, undo or redo changes which words are watched.
  claim every method except [set_watched] { identical(@watched, old @watched) }

  // A draft stays with the client that it was started for.
  claim every method { @client == old @client }

  // Only copying and cutting change the clipboard, so what was cut is still there to be pasted.
  claim every method except [copy_passage, copy_span, cut] { @clipboard == old @clipboard }

pub spec fn all_match(glyphs: [Glyph], sources: [Frozen<Source>]) -> Bool {
  every glyph in glyphs {
    if glyph.origin is some(origin) {
      origin.source < sources.size
        and origin.offset < sources[origin.source].chars.size
        and sources[origin.source].chars[origin.offset] == glyph.char
    }
  }
}

pub spec fn all_steps_match(steps: [Step], sources: [Frozen<Source>]) -> Bool {
  every step in steps { all_match(step.glyphs, sources) }
}

pub spec fn replaced(glyphs: [Glyph], span: Span, inserted: [Glyph]) -> [Glyph] {
  glyphs[..span.start] + inserted + glyphs[span.end..]
}

// The glyphs with each step's span replaced by its glyphs, and all that's between them as it was.
pub spec fn each_replaced(glyphs: [Glyph], steps: [Step]) -> [Glyph] {
  last = steps.last() else return glyphs
  if last.span.end > glyphs.size { return glyphs }
  each_replaced(glyphs[..last.span.start], steps[..steps.size - 1])
    + last.glyphs
    + glyphs[last.span.end..]
}

pub spec fn unapproved(glyphs: [Glyph]) -> [Glyph] {
  glyphs.map(glyph => Glyph { char: glyph.char, origin: glyph.origin, is_approved: false })
}

// Whether `glyphs` are this passage of a source, each with its own origin, and none approved.
spec fn is_passage(glyphs: [Glyph], source: Size, passage: Span) -> Bool {
  glyphs.size == passage.end - passage.start and every at, glyph in glyphs {
    glyph.origin is some(origin)
      and origin.source == source
      and origin.offset == passage.start + at
      and not glyph.is_approved
  }
}

// The same, for a source that's given whole, and not by its position in `sources`.
pub spec fn Draft.is_passage_of(self, glyphs: [Glyph], source: Source, passage: Span) -> Bool {
  glyphs.size == passage.end - passage.start and every at, glyph in glyphs {
    glyph.origin is some(origin)
      and origin.source < @sources.size
      and @sources[origin.source].value == source
      and origin.offset == passage.start + at
      and not glyph.is_approved
  }
}

// Whether `glyphs` are the other draft's characters, each from the same place in the same source.
pub spec fn Draft.is_copy_of(self, glyphs: [Glyph], other: Draft) -> Bool {
  glyphs.size == other.glyphs.size and every at, glyph in other.glyphs {
    glyphs[at].char == glyph.char
      and if glyph.origin is some(theirs) {
        glyphs[at].origin is some(ours)
          and ours.offset == theirs.offset
          and @sources.get(ours.source) is some(source)
          and other.sources.get(theirs.source) is some(original)
          and source.value == original.value
      } else {
        glyphs[at].origin is none
      }
  }
}

pub fn Draft.new(client: Str) -> Draft { Draft { client } }

pub fn Draft.chars(self) -> List<Char> { @glyphs.map(glyph => glyph.char) }

pub fn Draft.text(self) -> Text { Text.from_chars(@chars()) }

pub fn text_of(glyphs: [Glyph]) -> Text { Text.from_chars(glyphs.map(glyph => glyph.char)) }

// Returns the source's position in `sources`.
pub fn Draft.add_source(edit self, take source: Source) -> Size {
  claim result < @sources.size and @sources[result].value == old source
  claim @glyphs == old @glyphs and @undos == old @undos and @redos == old @redos

  if @sources.find_where(known => known.value == source) is some(at) { return at }
  @sources.push(Frozen.of(source))
  @sources.size - 1
}

// Keeps all of `entered` as the term's replacement, in which each character keeps its source.
pub fn Draft.remember(edit self, term: Str, entered: Draft) {
  claim @glyphs == old @glyphs and @undos == old @undos and @redos == old @redos
  claim @replacements.get(term) is some(kept) and @is_copy_of(kept, entered)
  claim every other: Text {
    if other != term { @replacements.get(other) == (old @replacements).get(other) }
  }

  var positions = List<Size>()
  for count, source in entered.sources {
    invariant positions.size == count and every from, to in positions {
      to < @sources.size and @sources[to].value == entered.sources[from].value
    }

    positions.push(@add_source(source.value))
  }

  @replacements[term] = entered.glyphs.map(glyph => Glyph {
    char: glyph.char,
    origin: glyph.origin.map(origin => Origin { ..origin, source: positions[origin.source] }),
  })
}

// It's empty if none is remembered.
pub fn Draft.replacement_for(self, term: Str) -> [Glyph] { @replacements.get(term) else [] }

pub spec fn Draft.is_same_but_for_watched(self, other: Draft) -> Bool {
  identical(other, Draft { ..self, watched: other.watched })
}

// Starts or stops watching a word. It isn't a change that undo takes back.
pub fn Draft.set_watched(edit self, key: Str, is_watched: Bool) {
  claim (old self).is_same_but_for_watched(self)
  claim every word: Text {
    @watched.has(word) == if word == key { is_watched } else { (old @watched).has(word) }
  }

  if is_watched { @watched.add(key) } else { @watched.swap_remove(key) }
}

// Replaces `span` with text of the user's own, which may be empty.
pub fn Draft.write(edit self, span: Span, text: Str) {
  require span.end <= @glyphs.size
  claim @glyphs == replaced(old @glyphs, span, text.char_list().map(char => Glyph { char }))

  @change(span, text.char_list().map(char => Glyph { char }))
}

// Replaces `span` with a passage of a source.
pub fn Draft.borrow(edit self, span: Span, source: Size, passage: Span) {
  require span.end <= @glyphs.size
  require source < @sources.size and passage.end <= @sources[source].chars.size
  claim @glyphs.size == (old @glyphs).size - span.size() + passage.size()
  claim is_passage(@glyphs[span.start..span.start + passage.size()], source, passage)
  claim @glyphs[..span.start] == (old @glyphs)[..span.start]
  claim @glyphs[span.start + passage.size()..] == (old @glyphs)[span.end..]

  @change(span, passage_glyphs(@sources[source].chars, source, passage))
}

pub fn Draft.copy_passage(edit self, source: Size, passage: Span) {
  require source < @sources.size and passage.end <= @sources[source].chars.size
  claim is_passage(@clipboard, source, passage) and @glyphs == old @glyphs

  @clipboard = passage_glyphs(@sources[source].chars, source, passage)
}

fn passage_glyphs(chars: [Char], source: Size, passage: Span) -> List<Glyph> {
  require passage.end <= chars.size
  claim is_passage(result, source, passage)
  claim every at, glyph in result { glyph.char == chars[passage.start + at] }

  List.filled_by(passage.size(), at => Glyph {
    char: chars[passage.start + at],
    origin: Origin { source, offset: passage.start + at },
  })
}

pub fn Draft.copy_span(edit self, span: Span) {
  require span.end <= @glyphs.size
  claim @clipboard == @glyphs[span.start..span.end] and @glyphs == old @glyphs

  @clipboard = copy @glyphs[span.start..span.end]
}

pub fn Draft.cut(edit self, span: Span) {
  require span.end <= @glyphs.size
  claim @clipboard == (old @glyphs)[span.start..span.end]
  claim @glyphs == replaced(old @glyphs, span, [])

  @copy_span(span)
  @change(span, [])
}

// Replaces `span` with the clipboard. An approval was for the place where it was given, so it
// doesn't come along.
pub fn Draft.paste(edit self, span: Span) {
  require span.end <= @glyphs.size
  claim @glyphs == replaced(old @glyphs, span, unapproved(old @clipboard))

  // A paste never adds an approval.
  claim @glyphs.count(glyph => glyph.is_approved) <= (old @glyphs).count(glyph => glyph.is_approved)

  @change(span, @clipboard.map(glyph => Glyph { ..glyph, is_approved: false }))
}

pub fn Draft.approve(edit self, span: Span) {
  require span.end <= @glyphs.size
  claim @glyphs.size == (old @glyphs).size and @clipboard == old @clipboard
  claim every at, before in old @glyphs {
    @glyphs[at] == Glyph { ..before, is_approved: before.is_approved or span.has(at) }
  }

  @change(span, @glyphs[span.start..span.end].map(glyph => Glyph { ..glyph, is_approved: true }))
}

// Replaces several spans, which are in order, as one change.
pub fn Draft.replace_each(edit self, take steps: List<Step>) {
  require not steps.is_empty() and are_in_order(steps, @glyphs.size)
  proved require all_steps_match(steps, @sources)
  claim @glyphs == each_replaced(old @glyphs, old steps) and @after_undo() == old @glyphs

  proof ordered_steps_are_apart(@glyphs, [], steps)
  @undos.push(apply_all(edit @glyphs, steps))
  @redos.clear()
}

fn are_in_order(steps: [Step], size: Size) -> Bool {
  claim result == are_ordered(steps, size)

  for at, step in steps {
    if step.span.end > (steps.get(at + 1)?.span.start else size) { return false }
  }

  true
}

// Takes back the last change, and returns where the first of the text that it put back is.
pub fn Draft.undo(edit self) -> Span? {
  claim @glyphs == (old self).after_undo()

  inverse = apply_all(edit @glyphs, try @undos.pop())
  span = first_span(inverse)
  @redos.push(inverse)
  span
}

pub fn Draft.undo_count(self) -> Size { @undos.size }

pub fn Draft.redo(edit self) -> Span? {
  inverse = apply_all(edit @glyphs, try @redos.pop())
  span = first_span(inverse)
  @undos.push(inverse)
  span
}

// The other steps are further on, so whenever they were made, they haven't moved this one.
fn first_span(change: Change) -> Span {
  first = change.min_by(step => step.span.start) else panic("a change has a step")
  first.span
}

pub fn Draft.forget_history(edit self) {
  claim @glyphs == old @glyphs

  @undos.clear()
  @redos.clear()
}

// Makes one undo take back the last two changes, if the last only added text after the other's.
pub fn Draft.join_last_changes(edit self) {
  claim @glyphs == old @glyphs and @redos == old @redos

  [.., [first], [last]] = @undos else return
  if not last.glyphs.is_empty() or last.span.start != first.span.end { return }
  end = last.span.end
  @undos.pop()
  @undos[@undos.size - 1][0].span.end = end
}

fn Draft.change(edit self, span: Span, take glyphs: List<Glyph>) {
  require span.end <= @glyphs.size
  proved require all_match(glyphs, @sources)

  @undos.push([apply(edit @glyphs, Step { span, glyphs })])
  @redos.clear()
}

// Makes the change, and returns the one that takes it back.
fn apply_all(edit glyphs: List<Glyph>, take change: Change) -> Change {
  claim glyphs == applied(old glyphs, old change) and result == inverted(old glyphs, old change)
  claim applied(glyphs, result) == old glyphs and inverted(glyphs, result) == old change
  claim every sources: List<Frozen<Source>> {
    if all_match(old glyphs, sources) and all_steps_match(old change, sources) {
      all_match(glyphs, sources) and all_steps_match(result, sources)
    }
  }

  var inverse = Change()
  while change.pop() is some(step) {
    invariant applied(glyphs, change) == applied(old glyphs, old change)
    invariant inverse + inverted(glyphs, change) == inverted(old glyphs, old change)

    // The inverse so far leads back to where this began, which is what an undo needs.
    invariant applied(glyphs, inverse) == old glyphs

    // Undoing the steps so far would give them back, which is what a redo needs.
    invariant change + inverted(glyphs, inverse) == old change

    inverse.push(apply(edit glyphs, step))
  }

  inverse
}

// Makes the step, and returns the one that takes it back.
fn apply(edit glyphs: List<Glyph>, take step: Step) -> Step {
  require step.span.end <= glyphs.size

  span = step.span
  inverse = Step {
    span: Span { start: span.start, end: span.start + step.glyphs.size },
    glyphs: copy glyphs[span.start..span.end],
  }

  glyphs.replace_range(span.start, span.end, take step.glyphs)
  inverse
}

// Every kind of change, for the proof below.
pub type Edit = write(Text) | borrow(source: Size, passage: Span) | cut | paste | approve

// An undo brings back every character, origin and approval, and leaves the earlier changes to be
// undone in their turn.
pub fn undo_is_exact(before: Draft, span: Span, made: Edit) -> Bool {
  claim result

  var draft = copy before
  match made {
    :write(text) => draft.write(span, text)
    :borrow(source, passage) => draft.borrow(span, source, passage)
    :cut => draft.cut(span)
    :paste => draft.paste(span)
    :approve => draft.approve(span)
  }

  draft.undo() is not none and draft.glyphs == before.glyphs and draft.undos == before.undos
}

// So does one undo of a change to several spans.
pub fn undo_of_each_is_exact(before: Draft, steps: List<Step>) -> Bool {
  proved require all_steps_match(steps, before.sources)
  claim result

  var draft = copy before

  // allow(slow-guard): Only the proof uses this.
  draft.replace_each(steps)
  draft.undo() is not none and draft.glyphs == before.glyphs and draft.undos == before.undos
}

// A redo takes back an undo, however many came before it.
pub fn redo_is_exact(before: Draft) -> Bool {
  claim result

  var draft = copy before
  draft.undo() is none or (draft.redo() is not none and draft == before)
}

// Undoing two changes that were joined is the same as undoing each.
pub fn joined_undo_is_exact(before: Draft) -> Bool {
  claim result

  var joined = copy before, separate = copy before
  joined.join_last_changes()
  if joined == before { return true }
  _ = joined.undo()
  _ = separate.undo()
  _ = separate.undo()
  joined.glyphs == separate.glyphs and joined.undos == separate.undos
}
