// A draft as JSON. It holds a copy of each source that it uses, so that its origins stay true even
// if a past proposal is later changed or removed.
part proofs/saved

import json { Json }
import ./draft { Draft, Glyph }
import ./source { Source, Span }

data SavedDraft {
  client: Text,
  pieces: List<Piece>,
  sources: List<SavedSource>,
  replacements: Map<Text, SavedText> = Map(),
  watched: List<Text> = [],
  // The id of the window that saved it, or empty if it names none.
  window: Text = "",
}

// A run of characters, with the sources that its own pieces name.
data SavedText { pieces: List<Piece>, sources: List<SavedSource> }
data SavedSource { client: Text?, title: Text, text: Text }

// A piece of the draft, all of whose characters are approved or not alike.
data Piece { content: Content, is_approved: Bool = false }
type Content = typed(Text) | borrowed(Passage)
data Passage { source: Size, start: Size, end: Size }

SavedDraft is Json { is_saved = true }

pub data Damaged { reason: Text }

// What a user can tell of a character: itself, its approval, and where in which text it's from.
spec data Fact { char: Char, is_approved: Bool, place: Place? }
spec data Place { client: Text?, title: Text, chars: List<Char>, offset: Int }

spec fn facts_of(glyphs: [Glyph], sources: [Frozen<Source>]) -> [Fact] {
  glyphs.map(glyph => Fact {
    char: glyph.char,
    is_approved: glyph.is_approved,
    place: place_of(glyph, sources),
  })
}

spec fn place_of(glyph: Glyph, sources: [Frozen<Source>]) -> Place? {
  origin = glyph.origin else return none
  source = sources.get(origin.source) else return none
  Place { client: source.client, title: source.title, chars: source.chars, offset: origin.offset }
}

// A draft that's saved can be opened, and each character comes back with its source and approval.
pub fn reopening_is_exact(before: Draft, window: Text) -> ProofOnly<Bool> {
  claim succeeds and result

  after = decode(encode(before, window))
  proof_only(
    after.client == before.client
      and facts_of(after.glyphs, after.sources) == facts_of(before.glyphs, before.sources)
  )
}

// So does each remembered replacement, and no other appears.
pub fn replacements_reopen_exactly(before: Draft, window: Text, term: Text) -> ProofOnly<Bool> {
  claim succeeds and result

  after = decode(encode(before, window))
  proof_only(remembered_in(after, term) == remembered_in(before, term))
}

// The same words are watched afterwards.
pub fn watched_words_reopen_exactly(before: Draft, window: Text, key: Text) -> Bool {
  claim succeeds and result

  decode(encode(before, window)).watched.has(key) == before.watched.has(key)
}

spec fn remembered_in(draft: Draft, term: Text) -> [Fact] {
  if draft.replacements.get(term) is some(glyphs) { facts_of(glyphs, draft.sources) } else { [] }
}

pub fn encode(draft: Draft, window: Str = "") -> Text {
  json.encode(SavedDraft { ..SavedDraft.of(draft), window })
}

// Returns the id of the window that saved these contents, or fails if they aren't a draft's. It's
// none for a draft from before windows had ids, and for one that was printed instead of saved.
pub fn window_of(contents: [u8]) -> Text? {
  saved = json.decode_saved<SavedDraft>(contents) catch e { fail Damaged { reason: "{e}" } }
  if saved.window.is_empty() { none } else { saved.window }
}

fn SavedDraft.of(draft: Draft) -> SavedDraft {
  claim result.client == draft.client and all_fit(result.pieces, result.sources)
  claim spelled(result.pieces, result.sources) == facts_of(draft.glyphs, draft.sources)
  claim every key: Text { result.watched.has(key) == draft.watched.has(key) }
  claim all_texts_fit(result.replacements)
  claim every term: Text {
    spelled_for(result.replacements, term) == remembered_in(draft, term)
  }

  var replacements = Map<Text, SavedText>()
  for term, glyphs in draft.replacements {
    invariant all_texts_fit(replacements)
    invariant every done: Text {
      spelled_for(replacements, done)
        == if _rest.has(done) { [] } else { remembered_in(draft, done) }
    }

    replacements[term] = SavedText.of(glyphs, draft.sources)
  }

  SavedText { pieces, sources } = SavedText.of(draft.glyphs, draft.sources)
  SavedDraft { client: draft.client, pieces, sources, replacements, watched: draft.watched.keys() }
}

fn SavedText.of(glyphs: [Glyph], sources: [Frozen<Source>]) -> SavedText {
  proved require draft.all_match(glyphs, sources)
  claim all_fit(result.pieces, result.sources)
  claim spelled(result.pieces, result.sources) == facts_of(glyphs, sources)

  var saved = SavedText { pieces: [], sources: [] }
  var positions = Map<Size, Size>(), start: Size = 0
  for at, glyph in glyphs {
    invariant start <= at
      and (start == at or (at < glyphs.size and is_one_piece(glyphs[start..at + 1])))
    invariant are_placed(positions, sources, saved.sources)
    invariant all_fit(saved.pieces, saved.sources)
    invariant spelled(saved.pieces, saved.sources) == facts_of(glyphs[..start], sources)

    if glyphs.get(at + 1) is some(next) and glyph.is_in_piece_with(next) { continue }
    piece = glyphs[start..at + 1]
    spec before = saved.sources
    start = at + 1
    content: Content = if piece[0].origin is some(origin) {
      source = positions.get(origin.source) else saved.sources.size
      if source == saved.sources.size {
        positions[origin.source] = source
        saved.sources.push(SavedSource.of(sources[origin.source].value))
      }

      :borrowed(Passage { source, start: origin.offset, end: origin.offset + piece.size })
    } else {
      :typed(text_of(piece.map(each => each.char)))
    }

    added = Piece { content, is_approved: glyph.is_approved }
    proof more_sources_spell_the_same(saved.pieces, before, saved.sources)
    prove piece_facts(added, saved.sources) == facts_of(piece, sources)
    saved.pieces.push(added)
  }

  saved
}

fn SavedSource.of(source: Source) -> SavedSource {
  claim is_copy(result, source)

  SavedSource { client: source.client, title: source.title, text: text_of(source.chars) }
}

fn text_of(chars: [Char]) -> Text {
  claim result.char_list() == chars

  Text.from_chars(chars)
}

pub fn decode(contents: [u8]) -> Draft {
  saved = json.decode_saved<SavedDraft>(contents) catch e { fail Damaged { reason: "{e}" } }
  saved.restore()
}

fn SavedDraft.restore(self) -> Draft {
  claim if all_fit(@pieces, @sources) and all_texts_fit(@replacements) { succeeds }
  claim if succeeds {
    every term: Text {
      remembered_in(result, term) == unapproved(spelled_for(@replacements, term))
    }
  }

  claim if succeeds {
    result.client == @client
      and facts_of(result.glyphs, result.sources) == spelled(@pieces, @sources)
  }

  claim if succeeds {
    every key: Text { result.watched.has(key) == @watched.has(key) }
  }

  var restored = SavedText { pieces: @pieces, sources: @sources }.restore(@client)
  for term, text in @replacements {
    invariant restored.client == @client and restored.watched.is_empty()
    invariant facts_of(restored.glyphs, restored.sources) == spelled(@pieces, @sources)
    invariant every done: Text {
      remembered_in(restored, done)
        == if _rest.has(done) { [] } else { unapproved(spelled_for(@replacements, done)) }
    }

    restored.remember(term, text.restore(@client))
  }

  for key in @watched { restored.set_watched(key, true) }
  restored
}

fn SavedText.restore(self, client: Str) -> Draft {
  claim if all_fit(@pieces, @sources) { succeeds }
  claim if succeeds {
    result.client == client
      and result.replacements.is_empty()
      and result.watched.is_empty()
      and facts_of(result.glyphs, result.sources) == spelled(@pieces, @sources)
  }

  var restored = Draft.new(client), positions = List<Size>()
  for source in @sources {
    positions.push(restored.add_source(Source {
      client: source.client,
      title: source.title,
      chars: source.text.char_list(),
    }))
  }

  for count, piece in @pieces {
    invariant restored.client == client and are_restored(positions, restored.sources, @sources)

    invariant restored.replacements.is_empty() and restored.watched.is_empty()

    // The draft so far is what the pieces so far stand for.
    invariant facts_of(restored.glyphs, restored.sources) == spelled(@pieces[..count], @sources)

    spec before = facts_of(restored.glyphs, restored.sources)
    start = restored.glyphs.size
    match piece.content {
      :typed(text) => restored.write(Span.at(start), text)
      :borrowed(passage) => {
        source = positions.get(passage.source)
          else fail Damaged { reason: "a passage has no source" }
        if not (passage.start <= passage.end <= restored.sources[source].chars.size) {
          fail Damaged { reason: "a passage is outside its source" }
        }

        restored.borrow(Span.at(start), source, Span { start: passage.start, end: passage.end })
      }
    }

    if piece.is_approved { restored.approve(Span { start, end: restored.glyphs.size }) }
    prove facts_of(restored.glyphs, restored.sources) == before + piece_facts(piece, @sources)
  }

  restored.forget_history()
  restored
}
