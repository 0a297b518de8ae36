// What a user can tell of each character: itself, its approval, and which source and where.
fn facts(draft: Draft, glyphs: [Glyph]) -> List<(Char, Bool, (Source, Size)?)> {
  glyphs.map(glyph => {
    origin = glyph.origin.map(known => (copy draft.sources[known.source].value, known.offset))
    (glyph.char, glyph.is_approved, origin)
  })
}

type Change = write(Text) | borrow(Source) | approve | remember(Text) | watch(Text, Bool)

test "every character comes back with its source and its approval" (
  changes: List<(Change, u8, u8)>,
) {
  var before = Draft.new("Harbor")
  for (change, place, size) in changes.first_items(20) {
    start = place % (before.glyphs.size + 1)
    span = Span { start, end: min(start + size % 4, before.glyphs.size) }
    match change {
      :write(text) => before.write(span, text)
      :borrow(source) => {
        added = before.add_source(source)
        before.borrow(span, added, Span { start: source.chars.size / 3, end: source.chars.size })
      }
      :approve => before.approve(span)
      :remember(term) => before.remember(term, copy before)
      :watch(key, is_watched) => before.set_watched(key, is_watched)
    }
  }

  var after = decode(encode(before))
  expect after.client == "Harbor" and facts(after, after.glyphs) == facts(before, before.glyphs)
  expect after.replacements.keys() == before.replacements.keys()
  for term, glyphs in before.replacements {
    expect facts(after, after.replacement_for(term)) == facts(before, glyphs)
  }

  expect after.watched == before.watched and after.undo() is none
}

test "a source that the draft no longer uses isn't saved" {
  var before = Draft.new("Harbor")
  for text in ["secret", "kept"] {
    added = before.add_source(Source.outside(text))
    before.borrow(Span { start: 0, end: before.glyphs.size }, added, Span { start: 0, end: 4 })
  }

  expect not encode(before).contains("secret") and decode(encode(before)).text() == "kept"
}

test "a damaged draft is refused" {
  good = `{"client":"H","pieces":[{"content":{"borrowed":{"source":0,"start":1,"end":3}}}],`
    + `"sources":[{"title":"t","text":"abc"}]}`
  expect decode(good).text() == "bc"
  (part, wrong) =
    each((`"source":0`, `"source":1`), (":3", ":4"), (":1", ":9"), ("pieces", "parts"))
  expect decode(good.replace(part, wrong)) fails Damaged { .. }
}

test "a draft that was saved before replacements were remembered still opens" {
  opened = decode(`{"client":"H","pieces":[{"content":{"typed":"Dear all"}}],"sources":[]}`)
  expect opened.text() == "Dear all" and opened.replacements.is_empty()
}

test "a draft that was saved before words were watched still opens" {
  opened = decode(
    `{"client":"H","pieces":[{"content":{"typed":"Dear all"}}],"sources":[],"replacements":{}}`
  )

  expect opened.text() == "Dear all" and opened.watched.is_empty()
}

test "a damaged replacement is refused" {
  good = `{"client":"H","pieces":[],"sources":[],"replacements":{"leeds":{`
    + `"pieces":[{"content":{"borrowed":{"source":0,"start":1,"end":3}}}],`
    + `"sources":[{"title":"t","text":"abc"}]}}}`
  expect draft.text_of(decode(good).replacement_for("leeds")) == "bc"
  (part, wrong) = each((`"source":0`, `"source":1`), (":3", ":4"))
  expect decode(good.replace(part, wrong)) fails Damaged { .. }
}

test "a draft names the window that saved it, an older one names none, and a damaged one fails" {
  expect window_of(encode(Draft.new("Harbor"), "first")) == "first"
  expect window_of(`{"client":"H","pieces":[],"sources":[]}`) is none
  expect window_of(`{"client":"H`) fails Damaged { .. }
}
