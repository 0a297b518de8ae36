// What must be lit, and what mustn't. These are the terms of `Finder.find`'s claims, and never run.
part of leftovers

// Whether each suspect or watched word is in a leftover, unless it's in our own name or every
// client uses it.
pub spec fn Finder.lights_all(self, draft: Draft, leftovers: [Leftover]) -> Bool {
  chars = draft.glyphs.map(glyph => glyph.char)
  prose.words(chars) returns _ and every at, word in prose.words(chars) {
    if (@is_suspect_word(draft, chars, word) or @is_watched_word(draft, chars, word))
        and not @lexicon.own_names.is_ours(chars, prose.words(chars), at) {
      any leftover in leftovers { leftover.span.holds(word) }
    }
  }
}

// Whether some of the word is suspect where it stands, and not every client uses the word.
spec fn Finder.is_suspect_word(self, draft: Draft, chars: [Char], word: Span) -> Bool {
  not @lexicon.value.all_have_word(prose.key_at(chars, word))
    and any at in word.start..word.end { is_suspect_at(draft, @lexicon.value, word, at) }
}

// Whether this character of the word is suspect, and either nothing in the word was typed, or it's
// in a part of an address that's as it was borrowed.
spec fn is_suspect_at(draft: Draft, lexicon: Lexicon, word: Span, position: Int) -> Bool {
  draft.glyphs.get(position) is some(glyph)
    and is_suspect(draft, lexicon, glyph)
    and (is_all_borrowed(draft.glyphs, word) or is_in_unchanged_part(draft, position))
}

// Whether it reads as a watched word that not every client uses, nothing in it was typed, and some
// of it is another's.
spec fn Finder.is_watched_word(self, draft: Draft, chars: [Char], word: Span) -> Bool {
  (any key in draft.watched { key == prose.key_at(chars, word) })
    and not @lexicon.value.all_have_word(prose.key_at(chars, word))
    and is_all_borrowed(draft.glyphs, word)
    and any at in word.start..word.end { is_anothers_at(draft, at) }
}

// Whether it's a letter or a digit from another client or another program, and hasn't been
// approved.
spec fn is_anothers_at(draft: Draft, position: Int) -> Bool {
  draft.glyphs.get(position) is some(glyph)
    and prose.is_word_char(glyph.char)
    and not glyph.is_approved
    and glyph.origin is some(origin)
    and draft.sources.get(origin.source) is some(source)
    and watchlist.is_from_elsewhere(source.value, draft.client)
}

spec fn is_from_another(draft: Draft, leftover: Leftover) -> Bool {
  draft.sources.get(leftover.origin.source) is some(source)
    and watchlist.is_from_elsewhere(source.value, draft.client)
}

spec fn is_all_borrowed(glyphs: [Glyph], span: Span) -> Bool {
  span.end <= glyphs.size and every at in span.start..span.end { glyphs[at].origin is not none }
}

spec fn is_in_unchanged_part(draft: Draft, position: Int) -> Bool {
  draft.glyphs.get(position) is some(glyph)
    and glyph.origin is some(origin)
    and draft.sources.get(origin.source) is some(source)
    and any address in addresses_of(source.chars) {
      replaced.is_in_unchanged_part_of(draft, position, address)
    }
}

// Whether it's a letter or a digit of a detail in its source, and hasn't been approved.
spec fn is_suspect(draft: Draft, lexicon: Lexicon, glyph: Glyph) -> Bool {
  prose.is_word_char(glyph.char)
    and not glyph.is_approved
    and glyph.origin is some(origin)
    and draft.sources.get(origin.source) is some(source)
    and any detail in details_of(source.value, lexicon, draft.client) {
      detail.span.has(origin.offset)
    }
}

spec fn has_no_borrowed_break(glyphs: [Glyph], span: Span) -> Bool {
  span.end <= glyphs.size
    and every at in span.start..span.end { glyphs[at].char != '\n' or glyphs[at].origin is none }
}

spec fn Finder.leaves_out_ours(self, chars: [Char], words: [Span], span: Span) -> Bool {
  every at, word in words {
    if word.overlaps(span) { not @lexicon.own_names.is_ours(chars, words, at) }
  }
}

spec fn Finder.is_one_detail(self, draft: Draft, chars: [Char], leftover: Leftover) -> Bool {
  prose.words(chars) returns _ and every word in prose.words(chars) {
    if word.overlaps(leftover.span) {
      @is_of_detail(draft, chars, word, leftover.origin.source, leftover.detail)
    }
  }
}

// Whether the word has a character of the detail that isn't approved. Or else its address has one,
// and nothing calls for the word itself to be lit.
spec fn Finder.is_of_detail(
  self,
  draft: Draft,
  chars: [Char],
  word: Span,
  source: Size,
  detail: Detail,
) -> Bool {
  has_piece(draft.glyphs, word, source, detail)
    or (not @is_suspect_word(draft, chars, word) and any address in addresses_of(chars) {
      address.has(word.start) and has_piece(draft.glyphs, address, source, detail)
    })
}

spec fn has_piece(glyphs: [Glyph], word: Span, source: Size, detail: Detail) -> Bool {
  any at, glyph in glyphs {
    word.has(at)
      and not glyph.is_approved
      and glyph.origin is some(origin)
      and origin.source == source
      and detail.span.has(origin.offset)
  }
}

spec fn details_of(source: Source, lexicon: Lexicon, client: Text) -> [Detail] {
  opaque

  claim details.are_in_order(source.chars, result)
  claim result.is_empty() or watchlist.is_from_elsewhere(source, client)

  if details.find(source, lexicon, client) returns _ {
    details.find(source, lexicon, client)
  } else {
    []
  }
}

spec fn addresses_of(chars: [Char]) -> [Address] {
  opaque

  claim addresses.are_in_order(chars, result)

  if chars.size <= 1 << 48 and addresses_in(chars) returns _ { addresses_in(chars) } else { [] }
}

// From the past proposals to the lights: whatever the draft, no leftover is a term that's in every
// client's proposals.
pub fn shared_terms_stay_unlit(proposals: [Proposal], draft: Draft) -> ProofOnly<Bool> {
  claim result

  var finder = Finder.new(Lexicon.learn(proposals))
  terms = finder.find(draft).map(leftover => prose.term(draft.chars(), leftover.span))
  proof_only(every term in terms { not lexicon.is_in_every_client(term, proposals) })
}
