// Traces each word of the draft back to the detail that it came from.
part of leftovers

// What a word may be traced to: a suspect detail of its source, or a watched word.
type Sought = suspect | watched

fn Finder.trace_words(self, draft: Draft, chars: [Char]) -> List<Leftover> {
  proved require chars == draft.chars() and @is_up_to_date(draft)
  claim every at, word in prose.words(chars) {
    if (@is_suspect_word(draft, chars, word) or @is_watched_word(draft, chars, word))
        and not @lexicon.own_names.is_ours(chars, prose.words(chars), at) {
      any leftover in result { leftover.span.holds(word) }
    }
  }

  claim every leftover in result { has_no_borrowed_break(draft.glyphs, leftover.span) }
  claim every leftover in result { @leaves_out_ours(chars, prose.words(chars), leftover.span) }
  claim every leftover in result { @is_one_detail(draft, chars, leftover) }
  claim every leftover in result { is_from_another(draft, leftover) }

  var found = List<Leftover>(), previous: Leftover? = none
  words = prose.words(chars)
  draft_addresses = addresses.find(chars, words)
  for at, word in words {
    invariant if previous is some(earlier) {
      found.last() is some(last) and last.span.end == earlier.span.end
    }

    invariant if previous is some(earlier) { at > 0 and earlier.span == words[at - 1] }
    invariant every leftover in found { @leaves_out_ours(chars, words, leftover.span) }

    invariant every leftover in found { is_from_another(draft, leftover) }
    invariant every leftover in found { @is_one_detail(draft, chars, leftover) }
    invariant if previous is some(earlier) {
      found.last() is some(last)
        and last.origin.source == earlier.origin.source
        and last.detail == earlier.detail
    }

    invariant every done in 0..at {
      if (@is_suspect_word(draft, chars, words[done])
            or @is_watched_word(draft, chars, words[done]))
          and not @lexicon.own_names.is_ours(chars, words, done) {
        any leftover in found { leftover.span.holds(words[done]) }
      }
    }

    whole = addresses.find_at(draft_addresses, word.start) else word
    var current = @trace_word(draft, chars, word, whole, :suspect)

    // Watching only lights what would otherwise be unlit, so it changes no other leftover.
    if current is none and not @watchlist.keys.is_empty() {
      current = @trace_word(draft, chars, word, whole, :watched)
    }

    // An edit can make our own name out of words that were suspect in their source.
    if current is not none and @lexicon.own_names.covers(chars, words, at) { current = none }
    if current is some(next) {
      if previous is some(earlier) and is_same_occurrence(draft.glyphs, earlier, next, whole) {
        found[found.size - 1].span.end = word.end
      } else {
        found.push(next)
      }
    }

    previous = current
  }

  found
}

// Whether two neighboring words are parts of one detail, and not two copies of it. `whole` is the
// address that the second is in, or else that word.
fn is_same_occurrence(glyphs: [Glyph], first: Leftover, second: Leftover, whole: Span) -> Bool {
  first.origin.source == second.origin.source
    and first.detail == second.detail
    and (first.origin.offset < second.origin.offset or whole.has(first.span.start))
    and can_reach_over(glyphs[first.span.end..second.span.start])
}

// A leftover may reach over one line break, but only if the user typed it.
fn can_reach_over(gap: [Glyph]) -> Bool {
  gap.count(glyph => glyph.char == '\n') <= 1
    and gap.all(glyph => glyph.char != '\n' or glyph.origin is none)
}

// A word that's been replaced or typed is lit along with the rest of its address.
fn Finder.trace_word(
  self,
  draft: Draft,
  chars: [Char],
  word: Span,
  whole: Span,
  sought: Sought,
) -> Leftover? {
  proved require chars == draft.chars() and @is_up_to_date(draft)
  claim if sought is :suspect
      and prose.is_word(chars, word)
      and @is_suspect_word(draft, chars, word) {
    result is not none
  }

  claim if sought is :watched and @is_watched_word(draft, chars, word) { result is not none }
  claim if result is some(leftover) { leftover.span == word and is_from_another(draft, leftover) }

  if @trace(draft, chars, word, sought) is some(leftover) { return leftover }
  if word == whole or draft.glyphs[word.start..word.end].all(glyph => glyph.is_approved) {
    return none
  }

  rest = try @trace(draft, chars, whole, sought)
  if @address_at(rest.origin) is none { none } else { Leftover { ..rest, span: word } }
}

// `span` is a word or an address. Edits can put pieces of several sources in one word, and any of
// them can make it a leftover.
fn Finder.trace(self, draft: Draft, chars: [Char], span: Span, sought: Sought) -> Leftover? {
  proved require chars == draft.chars() and @is_up_to_date(draft)
  claim if result is some(leftover) { is_from_another(draft, leftover) }
  claim if result is some(leftover) {
    leftover.span == span and has_piece(draft.glyphs, span, leftover.origin.source, leftover.detail)
  }

  match sought {
    :suspect => @trace_suspect(draft, chars, span)
    :watched => @trace_watched(draft, chars, span)
  }
}

fn Finder.trace_suspect(self, draft: Draft, chars: [Char], span: Span) -> Leftover? {
  proved require chars == draft.chars() and @is_up_to_date(draft)
  claim if prose.is_word(chars, span) and @is_suspect_word(draft, chars, span) {
    result is not none
  }

  for at in span.start..span.end {
    invariant if prose.is_word(chars, span)
        and not @lexicon.value.all_have_word(prose.key_at(chars, span)) {
      every earlier in span.start..at { not is_suspect_at(draft, @lexicon.value, span, earlier) }
    }

    origin = piece_starting(draft.glyphs, span, at) else continue
    detail = details.find_at(@findings[origin.source].details, origin.offset) else continue
    if @is_left(draft, chars, span, at, origin) { return Leftover { span, origin, detail } }
  }

  none
}

fn Finder.trace_watched(self, draft: Draft, chars: [Char], span: Span) -> Leftover? {
  proved require chars == draft.chars() and @is_up_to_date(draft)
  claim if @is_watched_word(draft, chars, span) { result is not none }

  reads_as_watched = @watchlist.keys.has(prose.key(chars, span))
  for at in span.start..span.end {
    invariant if reads_as_watched and is_all_borrowed(draft.glyphs, span) {
      every earlier in span.start..at { not is_anothers_at(draft, earlier) }
    }

    origin = piece_starting(draft.glyphs, span, at) else continue
    detail = @watchlist.detail_at(draft, origin, reads_as_watched) else continue
    if @is_left(draft, chars, span, at, origin) { return Leftover { span, origin, detail } }
  }

  none
}

// Returns the origin of the piece of `span` that starts at `at`, if one does and it isn't approved.
fn piece_starting(glyphs: [Glyph], span: Span, at: Size) -> Origin? {
  glyph = glyphs[at]
  if glyph.is_approved or (at > span.start and follows_on(glyphs[at - 1], glyph)) { return none }
  glyph.origin
}

// Whether the second glyph has nothing to add to what the first has shown.
fn follows_on(first: Glyph, second: Glyph) -> Bool {
  origin = first.origin else return false
  not first.is_approved
    and prose.is_word_char(first.char)
    and second.origin == Origin { ..origin, offset: origin.offset + 1 }
}

// Whether the piece of `span` that starts at `at`, and came from `origin`, hasn't been replaced.
fn Finder.is_left(self, draft: Draft, chars: [Char], span: Span, at: Size, origin: Origin) -> Bool {
  address = @address_at(origin) else return replaced.is_word_left(draft, chars, span, origin)
  if not prose.is_word_char(chars[at]) { return false }
  if not replaced.has_typing(draft.glyphs, span) { return true }

  // Typing in an address can also make it one that every client has.
  replaced.is_part_left(draft, chars, at, address)
    and not @is_shared_by_all(prose.term(chars, span))
}
