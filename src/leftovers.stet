// Finds the details in a draft that still belong to an earlier client.
import unicode
import ./addresses
import ./archive { Proposal }
import ./details { Detail }
import ./draft { Draft, Glyph, Origin }
import ./lexicon { Lexicon }
import ./prose
import ./source { Source, Span }

// `span` is in the draft. It's what remains of `detail`, which is in the source that `origin`
// names.
pub data Leftover { span: Span, origin: Origin, detail: Detail }

// A Finder serves one draft, and remembers the details of each of its sources.
pub type Finder { pub readonly lexicon: Frozen<Lexicon>, details: List<Frozen<List<Detail>>> = [] }

pub fn Finder.new(take lexicon: Lexicon) -> Finder { Finder { lexicon: Frozen.of(lexicon) } }

// Whether the details that it remembers are those of this draft's sources.
pub spec fn Finder.serves(self, draft: Draft) -> Bool {
  @details.size <= draft.sources.size and every at, known in @details {
    known.value == details_of(draft.sources[at].value, @lexicon.value, draft.client)
  }
}

spec fn details_of(source: Source, lexicon: Lexicon, client: Text) -> [Detail] {
  opaque

  claim details.are_in_order(source.chars, result)

  if details.find(source, lexicon, client) returns _ {
    details.find(source, lexicon, client)
  } else {
    []
  }
}

spec fn addresses_of(chars: List<Char>) -> [Span] {
  if addresses.find(chars) returns _ { addresses.find(chars) } else { [] }
}

// Returns the leftovers in order.
pub fn Finder.find(edit self, draft: Draft) -> List<Leftover> {
  proved require @serves(draft)
  claim @serves(draft) and identical(@lexicon, old @lexicon)

  // A suspect word stays lit, wherever it's moved, until it's typed in or approved. An address does
  // even if it's typed in, while any part of it is as it was borrowed.
  claim @lights_all(draft, result)

  // A term that every client has is never a leftover, even if an edit made it out of one that was.
  claim every leftover in result {
    not @lexicon.is_shared_by_all(prose.term(draft.chars(), leftover.span))
  }

  // Replacing a leftover can't join two borrowed lines, since any line break in it was typed.
  claim every leftover in result { has_no_borrowed_break(draft.glyphs, leftover.span) }

  // No word of our own name is lit.
  claim every leftover in result {
    @leaves_out_ours(draft.chars(), prose.words(draft.chars()), leftover.span)
  }

  // A leftover never spans two sources, or two details of one, so nor does its approval.
  claim every leftover in result {
    is_one_detail(draft.glyphs, prose.words(draft.chars()), leftover)
  }

  for source in draft.sources[@details.size..] {
    @details.push(Frozen.of(details.find(source.value, @lexicon.value, draft.client)))
  }

  chars = draft.chars()
  @trace_words(draft, chars).filter(leftover => {
    not @lexicon.is_shared_by_all(prose.term(chars, leftover.span))
  })
}

// Whether each suspect word is in a leftover, unless it's in our own name or every client uses it.
pub spec fn Finder.lights_all(self, draft: Draft, leftovers: [Leftover]) -> Bool {
  chars = draft.glyphs.map(glyph => glyph.char)
  prose.words(chars) returns _ and every at, word in prose.words(chars) {
    if is_suspect_word(draft, @lexicon.value, word)
        and not @lexicon.own_names.is_ours(chars, prose.words(chars), at)
        and not @lexicon.value.all_have_word(prose.key_at(chars, word)) {
      any leftover in leftovers { leftover.span.holds(word) }
    }
  }
}

// Whether some of the word is suspect, and either nothing in the word was typed, or that's in a part
// of an address which is as it was borrowed.
spec fn is_suspect_word(draft: Draft, lexicon: Lexicon, word: Span) -> Bool {
  word.end <= draft.glyphs.size and any at in word.start..word.end {
    is_suspect(draft, lexicon, draft.glyphs[at])
      and (is_all_borrowed(draft.glyphs, word) or is_in_unchanged_part(draft, at))
  }
}

spec fn is_all_borrowed(glyphs: [Glyph], span: Span) -> Bool {
  span.end <= glyphs.size and every at in span.start..span.end { glyphs[at].origin is not none }
}

spec fn is_in_unchanged_part(draft: Draft, position: Int) -> Bool {
  draft.glyphs.get(position) is some(glyph)
    and glyph.origin is some(origin)
    and draft.sources.get(origin.source) is some(source)
    and any address in addresses_of(source.chars) {
      any part: Span {
        addresses.is_part(source.chars, address, part)
          and part.has(origin.offset)
          and has_passage(draft.glyphs, position - origin.offset, origin.source, part)
      }
    }
}

// Whether each character of a source's passage is among the glyphs, `shift` places further on.
spec fn has_passage(glyphs: [Glyph], shift: Int, source: Size, passage: Span) -> Bool {
  every offset in passage.start..passage.end {
    glyphs.get(offset + shift) is some(glyph)
      and glyph.origin is some(origin)
      and origin.source == source
      and origin.offset == offset
  }
}

// Whether it's a letter or a digit of a detail in its source, and hasn't been approved.
spec fn is_suspect(draft: Draft, lexicon: Lexicon, glyph: Glyph) -> Bool {
  prose.is_word_char(glyph.char)
    and not glyph.is_approved
    and glyph.origin is some(origin)
    and draft.sources.get(origin.source) is some(source)
    and any detail in details_of(source.value, lexicon, draft.client) {
      detail.span.has(origin.offset)
    }
}

spec fn has_no_borrowed_break(glyphs: [Glyph], span: Span) -> Bool {
  span.end <= glyphs.size
    and every at in span.start..span.end { glyphs[at].char != '\n' or glyphs[at].origin is none }
}

spec fn Finder.leaves_out_ours(self, chars: [Char], words: [Span], span: Span) -> Bool {
  every at, word in words {
    if word.overlaps(span) { not @lexicon.own_names.is_ours(chars, words, at) }
  }
}

// Whether each of the leftover's words has a character of its detail that isn't approved.
spec fn is_one_detail(glyphs: [Glyph], words: [Span], leftover: Leftover) -> Bool {
  every word in words {
    if word.overlaps(leftover.span) {
      has_piece(glyphs, word, leftover.origin.source, leftover.detail)
    }
  }
}

spec fn has_piece(glyphs: [Glyph], word: Span, source: Size, detail: Detail) -> Bool {
  any at, glyph in glyphs {
    word.has(at)
      and not glyph.is_approved
      and glyph.origin is some(origin)
      and origin.source == source
      and detail.span.has(origin.offset)
  }
}

// From the past proposals to the lights: whatever the draft, no leftover is a term that's in every
// client's proposals.
pub fn shared_terms_stay_unlit(proposals: [Proposal], draft: Draft) -> ProofOnly<Bool> {
  claim result

  var finder = Finder.new(Lexicon.learn(proposals))
  terms = finder.find(draft).map(leftover => prose.term(draft.chars(), leftover.span))
  proof_only(every term in terms { not lexicon.is_in_every_client(term, proposals) })
}

// The text of a draft that has no leftovers. Only this module can make one, and an export needs
// one.
pub check Cleared { pub text: Text }

pub fn Finder.clear_for_export(edit self, draft: Draft) -> Cleared? {
  proved require @serves(draft)
  claim @serves(draft) and identical(@lexicon, old @lexicon)

  // What's exported is the draft, and has no word that should be lit.
  claim if result is some(cleared) { cleared.text == draft.text() and @lights_all(draft, []) }

  if @find(draft).is_empty() { Cleared { text: draft.text() } } else { none }
}

fn Finder.trace_words(self, draft: Draft, chars: [Char]) -> List<Leftover> {
  proved require chars == draft.chars() and @serves(draft) and @details.size == draft.sources.size
  claim every at, word in prose.words(chars) {
    if is_suspect_word(draft, @lexicon.value, word)
        and not @lexicon.own_names.is_ours(chars, prose.words(chars), at) {
      any leftover in result { leftover.span.holds(word) }
    }
  }

  claim every leftover in result { has_no_borrowed_break(draft.glyphs, leftover.span) }
  claim every leftover in result { @leaves_out_ours(chars, prose.words(chars), leftover.span) }
  claim every leftover in result { is_one_detail(draft.glyphs, prose.words(chars), leftover) }

  var found = List<Leftover>(), previous: Leftover? = none
  words = prose.words(chars)
  for at, word in words {
    invariant if previous is some(earlier) {
      found.last() is some(last) and last.span.end == earlier.span.end
    }

    invariant if previous is some(earlier) { at > 0 and earlier.span == words[at - 1] }
    invariant every leftover in found { @leaves_out_ours(chars, words, leftover.span) }

    invariant every leftover in found { is_one_detail(draft.glyphs, words, leftover) }
    invariant if previous is some(earlier) {
      found.last() is some(last)
        and last.origin.source == earlier.origin.source
        and last.detail == earlier.detail
    }

    invariant every done in 0..at {
      if is_suspect_word(draft, @lexicon.value, words[done])
          and not @lexicon.own_names.is_ours(chars, words, done) {
        any leftover in found { leftover.span.holds(words[done]) }
      }
    }

    // An edit can make our own name out of words that were suspect in their source.
    var current = @trace_word(draft, chars, word)
    if current is not none and @lexicon.own_names.covers(chars, words, at) { current = none }
    if current is some(next) {
      if previous is some(earlier) and is_same_occurrence(draft.glyphs, earlier, next) {
        found[found.size - 1].span.end = word.end
      } else {
        found.push(next)
      }
    }

    previous = current
  }

  found
}

// Whether two neighboring words are parts of one detail, and not two copies of it.
fn is_same_occurrence(glyphs: [Glyph], first: Leftover, second: Leftover) -> Bool {
  first.origin.source == second.origin.source
    and first.detail == second.detail
    and first.origin.offset < second.origin.offset
    and can_reach_over(glyphs[first.span.end..second.span.start])
}

// A leftover may reach over one line break, but only if the user typed it.
fn can_reach_over(gap: [Glyph]) -> Bool {
  gap.count(glyph => glyph.char == '\n') <= 1
    and gap.all(glyph => glyph.char != '\n' or glyph.origin is none)
}

// Edits can put pieces of several sources in one word, and any of them can make it a leftover.
fn Finder.trace_word(self, draft: Draft, chars: [Char], word: Span) -> Leftover? {
  proved require @serves(draft) and @details.size == draft.sources.size
  claim if is_suspect_word(draft, @lexicon.value, word) { result is not none }
  claim if result is some(leftover) {
    leftover.span == word and has_piece(draft.glyphs, word, leftover.origin.source, leftover.detail)
  }

  glyphs = draft.glyphs[word.start..word.end]
  for at, glyph in glyphs {
    invariant if every each in glyphs { each.origin is not none } {
      every earlier in 0..at { not is_suspect(draft, @lexicon.value, glyphs[earlier]) }
    }

    if glyph.is_approved or (at > 0 and follows_on(glyphs[at - 1], glyph)) { continue }
    origin = glyph.origin else continue
    detail = details.find_at(@details[origin.source].value, origin.offset) else continue
    original = word_at(draft.sources[origin.source].chars, detail.span, origin.offset) else continue
    if not is_rewritten(glyphs, prose.key(chars, word), original) {
      return Leftover { span: word, origin, detail }
    }
  }

  none
}

// Whether the second glyph has nothing to add to what the first has shown.
fn follows_on(first: Glyph, second: Glyph) -> Bool {
  origin = first.origin else return false
  not first.is_approved
    and prose.is_word_char(first.char)
    and second.origin == Origin { ..origin, offset: origin.offset + 1 }
}

// Returns the key of the word at `offset`, which is inside `within`.
fn word_at(chars: [Char], within: Span, offset: Size) -> Text? {
  claim if within.has(offset) and prose.is_word_char(chars[offset]) { result is not none }

  part = chars[within.start..within.end]
  prose.key(part, try prose.words(part).first_where(word => word.has(offset - within.start)))
}

// A word counts as replaced once something has been typed in it and something of the original has
// gone. So a stray key or a stray Backspace doesn't put its light out. Accents are taken off their
// letters first, since a key joins one that was typed to the letter before it.
fn is_rewritten(glyphs: [Glyph], key: Str, original: Str) -> Bool {
  glyphs.any(glyph => glyph.origin is none)
    and not has_in_order(unicode.nfd(key), unicode.nfd(original))
}

fn has_in_order(text: Str, wanted: Str) -> Bool {
  var matched: Size = 0
  for byte in text.bytes {
    if wanted.get(matched) == byte { matched += 1 }
  }

  matched == wanted.size
}
