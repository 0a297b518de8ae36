// What a saved draft's pieces stand for, which is the link between saving and opening.
part of saved

spec fn spelled(pieces: [Piece], sources: [SavedSource]) -> [Fact] {
  pieces.flat_map(piece => piece_facts(piece, sources))
}

spec fn piece_facts(piece: Piece, sources: [SavedSource]) -> [Fact] {
  if not fits(piece, sources) { return [] }
  match piece.content {
    :typed(text) =>
      text.chars.remaining().map(char => Fact { char, is_approved: piece.is_approved, place: none })
    :borrowed(passage) => {
      range_list(passage.start, passage.end)
        .map(offset => fact_at(sources[passage.source], offset, piece.is_approved))
    }
  }
}

spec fn fact_at(source: SavedSource, offset: Int, is_approved: Bool) -> Fact {
  chars = source.text.chars.remaining()
  place = Place { client: source.client, title: source.title, chars, offset }
  Fact { char: if 0 <= offset < chars.size { chars[offset] } else { ' ' }, is_approved, place }
}

spec fn fits(piece: Piece, sources: [SavedSource]) -> Bool {
  :borrowed(passage) = piece.content else return true
  passage.source < sources.size
    and passage.start <= passage.end <= sources[passage.source].text.chars.remaining().size
}

spec fn all_fit(pieces: [Piece], sources: [SavedSource]) -> Bool {
  every piece in pieces { fits(piece, sources) }
}

spec fn all_texts_fit(texts: Map<Text, SavedText>) -> Bool {
  every _, text in texts { all_fit(text.pieces, text.sources) }
}

spec fn spelled_for(texts: Map<Text, SavedText>, term: Text) -> [Fact] {
  if texts.get(term) is some(text) { spelled(text.pieces, text.sources) } else { [] }
}

spec fn unapproved(facts: [Fact]) -> [Fact] {
  facts.map(fact => Fact { ..fact, is_approved: false })
}

spec fn is_copy(saved: SavedSource, source: Source) -> Bool {
  saved.client == source.client
    and saved.title == source.title
    and saved.text.chars.remaining() == source.chars
}

// Whether the characters follow on in one source, or were all typed, and are approved or not alike.
spec fn is_one_piece(glyphs: [Glyph]) -> Bool {
  every at, glyph in glyphs {
    glyph.is_approved == glyphs[0].is_approved
      and if glyphs[0].origin is some(first) {
        glyph.origin is some(origin)
          and origin.source == first.source
          and origin.offset == first.offset + at
      } else {
        glyph.origin is none
      }
  }
}

// Whether `positions` leads from a draft's sources to their saved copies.
spec fn are_placed(
  positions: Map<Size, Size>,
  sources: [Frozen<Source>],
  saved: [SavedSource],
) -> Bool {
  every from, to in positions {
    from < sources.size and to < saved.size and is_copy(saved[to], sources[from].value)
  }
}

// Whether `positions` leads from each saved source to its copy in a draft.
spec fn are_restored(positions: [Size], sources: [Frozen<Source>], saved: [SavedSource]) -> Bool {
  positions.size == saved.size and every from, to in positions {
    to < sources.size and is_copy(saved[from], sources[to].value)
  }
}

proof fn more_sources_spell_the_same(pieces: [Piece], before: [SavedSource], after: [SavedSource]) {
  require all_fit(pieces, before), before.is_prefix_of(after)
  claim all_fit(pieces, after) and spelled(pieces, after) == spelled(pieces, before)
}
