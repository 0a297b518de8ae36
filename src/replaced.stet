// When a borrowed word, or a part of a borrowed address, counts as replaced.
import unicode
import ./addresses { Address }
import ./draft { Draft, Glyph, Origin }
import ./prose
import ./source { Span }

// Whether the word that `origin` is in hasn't been replaced. `now` is what it has become in the
// draft, whose characters are `chars`.
pub fn is_word_left(draft: Draft, chars: [Char], now: Span, origin: Origin) -> Bool {
  source = draft.sources[origin.source].chars[..]
  prose.word_at(source, origin.offset) is some(original)
    and not is_rewritten(draft.glyphs, chars, now, source, original)
}

// A word or a part counts as replaced once something has been typed in it and something of the
// original has gone. So a stray key or a stray Backspace doesn't put its light out.
fn is_rewritten(glyphs: [Glyph], chars: [Char], now: Span, source: [Char], original: Span) -> Bool {
  // Accents are taken off their letters, since a key joins one that was typed to the letter before.
  has_typing(glyphs, now)
    and not has_in_order(
      unicode.nfd(prose.key(chars, now)),
      unicode.nfd(prose.key(source, original)),
    )
}

pub fn has_typing(glyphs: [Glyph], span: Span) -> Bool {
  glyphs[span.start..span.end].any(glyph => glyph.origin is none)
}

fn has_in_order(text: Str, wanted: Str) -> Bool {
  var matched: Size = 0
  for byte in text.bytes {
    if wanted.get(matched) == byte { matched += 1 }
  }

  matched == wanted.size
}

// Whether the glyph at `position` is from a part that hasn't been replaced. `address` is in the
// glyph's source.
pub fn is_part_left(draft: Draft, chars: [Char], position: Size, address: Address) -> Bool {
  claim if is_in_unchanged_part_of(draft, position, address) { result }

  glyphs = draft.glyphs[..]
  origin = glyphs[position].origin else return false
  source = draft.sources[origin.source].chars[..]
  part = addresses.part_at(source, address, origin.offset)
  if is_unchanged(glyphs, position - origin.offset, origin.source, part) { return true }

  // A divider that's typed between the part's own is typing in the part. But once one of its own
  // has gone, a typed one stands in for it.
  whole = addresses.linked_words_at(chars, position)
  wide =
    whole.around(position, at => addresses.is_divider(chars[at]) and glyphs[at].origin is not none)
  has_own_start =
    part.start == address.start or is_from(glyphs, wide.start - 1, origin.source, part.start - 1)
  has_own_end = part.end == address.end or is_from(glyphs, wide.end, origin.source, part.end)
  now = if has_own_start and has_own_end { wide } else { addresses.part_at(chars, whole, position) }
  not is_rewritten(glyphs, chars, now, source, part)
}

fn is_unchanged(glyphs: [Glyph], shift: Int, source: Size, passage: Span) -> Bool {
  claim result == has_passage(glyphs, shift, source, passage)

  for offset in passage.start..passage.end {
    if not is_from(glyphs, offset + shift, source, offset) { return false }
  }

  true
}

fn is_from(glyphs: [Glyph], position: Int, source: Size, offset: Size) -> Bool {
  glyphs.get(position) is some(glyph) and glyph.origin == Origin { source, offset }
}

pub spec fn is_in_unchanged_part_of(draft: Draft, position: Int, address: Address) -> Bool {
  draft.glyphs.get(position) is some(glyph)
    and glyph.origin is some(origin)
    and draft.sources.get(origin.source) is some(source)
    and any part: Span {
      addresses.is_part(source.chars, address, part)
        and part.has(origin.offset)
        and has_passage(draft.glyphs, position - origin.offset, origin.source, part)
    }
}

// Whether each character of a source's passage is among the glyphs, `shift` places further on.
spec fn has_passage(glyphs: [Glyph], shift: Int, source: Size, passage: Span) -> Bool {
  every offset in passage.start..passage.end {
    glyphs.get(offset + shift) is some(glyph)
      and glyph.origin is some(origin)
      and origin.source == source
      and origin.offset == offset
  }
}
