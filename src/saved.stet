// A draft as JSON. It holds a copy of each source that it uses, so that its origins stay true even
// if a past proposal is later changed or removed.
import json { Json }
import ./draft { Draft, Glyph }
import ./source { Source, Span }

data SavedDraft { client: Text, pieces: List<Piece>, sources: List<SavedSource> }
data SavedSource { client: Text?, title: Text, text: Text }

// A piece of the draft, all of whose characters are approved or not alike.
data Piece { content: Content, is_approved: Bool = false }
type Content = typed(Text) | borrowed(Passage)
data Passage { source: Size, start: Size, end: Size }

SavedDraft is Json { is_saved = true }

pub data Damaged { reason: Text }

pub fn encode(draft: Draft) -> Text {
  var saved = SavedDraft { client: draft.client, pieces: [], sources: [] }
  var positions = Map<Size, Size>(), start: Size = 0
  for at, glyph in draft.glyphs {
    if draft.glyphs.get(at + 1) is some(next) and is_same_piece(glyph, next) { continue }
    piece = draft.glyphs[start..at + 1]
    start = at + 1
    content: Content = if piece[0].origin is some(origin) {
      source = positions.get_or_insert(origin.source, positions.size)
      :borrowed(Passage { source, start: origin.offset, end: origin.offset + piece.size })
    } else {
      :typed(Text.from_chars(piece.map(each => each.char)))
    }

    saved.pieces.push(Piece { content, is_approved: glyph.is_approved })
  }

  for used, _ in positions {
    source = draft.sources[used]
    saved.sources.push(SavedSource {
      client: source.client,
      title: source.title,
      text: Text.from_chars(source.chars),
    })
  }

  json.encode(saved)
}

fn is_same_piece(first: Glyph, second: Glyph) -> Bool {
  first.is_approved == second.is_approved
    and second.origin
      == first.origin.map(origin => draft.Origin { ..origin, offset: origin.offset + 1 })
}

pub fn decode(contents: [u8]) -> Draft {
  saved = json.decode_saved<SavedDraft>(contents) catch e { fail Damaged { reason: "{e}" } }
  var restored = Draft.new(saved.client)
  positions = saved.sources.map(source => {
    restored.add_source(Source {
      client: source.client,
      title: source.title,
      chars: source.text.char_list(),
    })
  })

  for piece in saved.pieces {
    start = restored.glyphs.size
    match piece.content {
      :typed(text) => restored.write(Span.at(start), text)
      :borrowed(passage) => {
        source = positions.get(passage.source)
          else fail Damaged { reason: "a passage has no source" }
        if not (passage.start <= passage.end <= restored.sources[source].chars.size) {
          fail Damaged { reason: "a passage is outside its source" }
        }

        restored.borrow(Span.at(start), source, Span { start: passage.start, end: passage.end })
      }
    }

    if piece.is_approved { restored.approve(Span { start, end: restored.glyphs.size }) }
  }

  restored.forget_history()
  restored
}
