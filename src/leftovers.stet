// Finds the details in a draft that still belong to an earlier client.
import unicode
import ./addresses
import ./archive { Proposal }
import ./details { Detail }
import ./draft { Draft, Glyph, Origin }
import ./lexicon { Lexicon }
import ./prose
import ./source { Source, Span }
import ./watchlist { Watchlist }

// `span` is in the draft. It's what remains of `detail`, which is in the source that `origin`
// names.
pub data Leftover { span: Span, origin: Origin, detail: Detail }

// What's been found in one source.
data Findings { details: List<Detail>, addresses: List<Span> }

// What a word may be traced to: a suspect detail of its source, or a watched word.
type Sought = suspect | watched

// A Finder serves one draft, and remembers what it found in each of its sources.
pub type Finder {
  pub readonly lexicon: Frozen<Lexicon>,
  findings: List<Frozen<Findings>> = [],
  // Whether every client has the term. Asking the lexicon can mean searching all of a client's
  // proposals, which is too slow to do for each leftover at each key.
  known_terms: Map<Text, Bool> = Map(),
  watchlist: Watchlist = Watchlist.empty(),
}
  claim every term, is_shared in @known_terms { is_shared == @lexicon.value.is_listed_by_all(term) }

pub fn Finder.new(take lexicon: Lexicon) -> Finder { Finder { lexicon: Frozen.of(lexicon) } }

// Whether what it remembers is true of this draft's sources.
pub spec fn Finder.serves(self, draft: Draft) -> Bool {
  @watchlist.serves(draft)
    and @findings.size <= draft.sources.size
    and every at, known in @findings {
      known.details == details_of(draft.sources[at].value, @lexicon.value, draft.client)
        and known.addresses == addresses_of(draft.sources[at].chars)
    }
}

spec fn details_of(source: Source, lexicon: Lexicon, client: Text) -> [Detail] {
  opaque

  claim details.are_in_order(source.chars, result)
  claim result.is_empty() or watchlist.is_anothers(source, client)

  if details.find(source, lexicon, client) returns _ {
    details.find(source, lexicon, client)
  } else {
    []
  }
}

spec fn addresses_of(chars: [Char]) -> [Span] {
  opaque

  claim addresses.are_in_order(chars, result)

  if chars.size <= 1 << 48 and addresses_in(chars) returns _ { addresses_in(chars) } else { [] }
}

fn addresses_in(chars: [Char]) -> List<Span> { addresses.find(chars, prose.words(chars)) }

// Returns the leftovers in order.
pub fn Finder.find(edit self, draft: Draft) -> List<Leftover> {
  proved require @serves(draft)
  claim @serves(draft) and identical(@lexicon, old @lexicon)

  // A suspect word stays lit, wherever it's moved, until it's typed in or approved. An address does
  // even if it's typed in, while any part of it is as it was borrowed. A watched word is lit too.
  claim @lights_all(draft, result)

  // A term that every client has is never a leftover, even if an edit made it out of one that was.
  claim every leftover in result {
    not @lexicon.value.is_listed_by_all(prose.term(draft.chars(), leftover.span))
  }

  // Replacing a leftover can't join two borrowed lines, since any line break in it was typed.
  claim every leftover in result { has_no_borrowed_break(draft.glyphs, leftover.span) }

  // No word of our own name is lit.
  claim every leftover in result {
    @leaves_out_ours(draft.chars(), prose.words(draft.chars()), leftover.span)
  }

  // No leftover is traced to one of the new client's own proposals, even if a word of it is
  // watched.
  claim every leftover in result { is_from_another(draft, leftover) }

  // A leftover never spans two sources, or two details of one, so nor does its approval.
  claim every leftover in result { @is_one_detail(draft, draft.chars(), leftover) }

  for source in draft.sources[@findings.size..] {
    @findings.push(Frozen.of(Findings {
      details: details.find(source.value, @lexicon.value, draft.client),
      addresses: addresses_in(source.chars),
    }))
  }

  @watchlist.update(draft, @lexicon.value)
  chars = draft.chars()
  traced = @trace_words(draft, chars)
  for leftover in traced { @remember(prose.term(chars, leftover.span)) }
  traced.filter(leftover => not @is_shared_by_all(prose.term(chars, leftover.span)))
}

fn Finder.remember(edit self, term: Str) {
  claim identical(self, Finder { ..old self, known_terms: @known_terms })

  if not @known_terms.has(term) { @known_terms[term] = @lexicon.is_shared_by_all(term) }
}

fn Finder.is_shared_by_all(self, term: Str) -> Bool {
  claim result == @lexicon.value.is_listed_by_all(term)

  @known_terms.get(term) else @lexicon.is_shared_by_all(term)
}

// Whether each suspect or watched word is in a leftover, unless it's in our own name or every
// client uses it.
pub spec fn Finder.lights_all(self, draft: Draft, leftovers: [Leftover]) -> Bool {
  chars = draft.glyphs.map(glyph => glyph.char)
  prose.words(chars) returns _ and every at, word in prose.words(chars) {
    if (@is_suspect_word(draft, chars, word) or @is_watched_word(draft, chars, word))
        and not @lexicon.own_names.is_ours(chars, prose.words(chars), at) {
      any leftover in leftovers { leftover.span.holds(word) }
    }
  }
}

// Whether some of the word is suspect where it stands, and not every client uses the word.
spec fn Finder.is_suspect_word(self, draft: Draft, chars: [Char], word: Span) -> Bool {
  not @lexicon.value.all_have_word(prose.key_at(chars, word))
    and any at in word.start..word.end { is_suspect_at(draft, @lexicon.value, word, at) }
}

// Whether this character of the word is suspect, and either nothing in the word was typed, or it's
// in a part of an address that's as it was borrowed.
spec fn is_suspect_at(draft: Draft, lexicon: Lexicon, word: Span, position: Int) -> Bool {
  draft.glyphs.get(position) is some(glyph)
    and is_suspect(draft, lexicon, glyph)
    and (is_all_borrowed(draft.glyphs, word) or is_in_unchanged_part(draft, position))
}

// Whether it reads as a watched word that not every client uses, nothing in it was typed, and some
// of it is another's.
spec fn Finder.is_watched_word(self, draft: Draft, chars: [Char], word: Span) -> Bool {
  (any key in draft.watched { key == prose.key_at(chars, word) })
    and not @lexicon.value.all_have_word(prose.key_at(chars, word))
    and is_all_borrowed(draft.glyphs, word)
    and any at in word.start..word.end { is_anothers_at(draft, at) }
}

// Whether it's a letter or a digit from another client or another program, and hasn't been
// approved.
spec fn is_anothers_at(draft: Draft, position: Int) -> Bool {
  draft.glyphs.get(position) is some(glyph)
    and prose.is_word_char(glyph.char)
    and not glyph.is_approved
    and glyph.origin is some(origin)
    and draft.sources.get(origin.source) is some(source)
    and watchlist.is_anothers(source.value, draft.client)
}

spec fn is_from_another(draft: Draft, leftover: Leftover) -> Bool {
  draft.sources.get(leftover.origin.source) is some(source)
    and watchlist.is_anothers(source.value, draft.client)
}

spec fn Finder.knows_watched(self, draft: Draft) -> Bool {
  every key in draft.watched {
    @watchlist.keys.has(key) or @lexicon.value.is_listed_by_all(key)
  }
}

spec fn is_all_borrowed(glyphs: [Glyph], span: Span) -> Bool {
  span.end <= glyphs.size and every at in span.start..span.end { glyphs[at].origin is not none }
}

spec fn is_in_unchanged_part(draft: Draft, position: Int) -> Bool {
  draft.glyphs.get(position) is some(glyph)
    and glyph.origin is some(origin)
    and draft.sources.get(origin.source) is some(source)
    and any address in addresses_of(source.chars) {
      is_in_unchanged_part_of(draft, position, address)
    }
}

spec fn is_in_unchanged_part_of(draft: Draft, position: Int, address: Span) -> Bool {
  draft.glyphs.get(position) is some(glyph)
    and glyph.origin is some(origin)
    and draft.sources.get(origin.source) is some(source)
    and any part: Span {
      addresses.is_part(source.chars, address, part)
        and part.has(origin.offset)
        and has_passage(draft.glyphs, position - origin.offset, origin.source, part)
    }
}

// Whether each character of a source's passage is among the glyphs, `shift` places further on.
spec fn has_passage(glyphs: [Glyph], shift: Int, source: Size, passage: Span) -> Bool {
  every offset in passage.start..passage.end {
    glyphs.get(offset + shift) is some(glyph)
      and glyph.origin is some(origin)
      and origin.source == source
      and origin.offset == offset
  }
}

// Whether it's a letter or a digit of a detail in its source, and hasn't been approved.
spec fn is_suspect(draft: Draft, lexicon: Lexicon, glyph: Glyph) -> Bool {
  prose.is_word_char(glyph.char)
    and not glyph.is_approved
    and glyph.origin is some(origin)
    and draft.sources.get(origin.source) is some(source)
    and any detail in details_of(source.value, lexicon, draft.client) {
      detail.span.has(origin.offset)
    }
}

spec fn has_no_borrowed_break(glyphs: [Glyph], span: Span) -> Bool {
  span.end <= glyphs.size
    and every at in span.start..span.end { glyphs[at].char != '\n' or glyphs[at].origin is none }
}

spec fn Finder.leaves_out_ours(self, chars: [Char], words: [Span], span: Span) -> Bool {
  every at, word in words {
    if word.overlaps(span) { not @lexicon.own_names.is_ours(chars, words, at) }
  }
}

spec fn Finder.is_one_detail(self, draft: Draft, chars: [Char], leftover: Leftover) -> Bool {
  prose.words(chars) returns _ and every word in prose.words(chars) {
    if word.overlaps(leftover.span) {
      @is_of_detail(draft, chars, word, leftover.origin.source, leftover.detail)
    }
  }
}

// Whether the word has a character of the detail that isn't approved. Or else its address has one,
// and nothing calls for the word itself to be lit.
spec fn Finder.is_of_detail(
  self,
  draft: Draft,
  chars: [Char],
  word: Span,
  source: Size,
  detail: Detail,
) -> Bool {
  has_piece(draft.glyphs, word, source, detail)
    or (not @is_suspect_word(draft, chars, word) and any address in addresses_of(chars) {
      address.has(word.start) and has_piece(draft.glyphs, address, source, detail)
    })
}

spec fn has_piece(glyphs: [Glyph], word: Span, source: Size, detail: Detail) -> Bool {
  any at, glyph in glyphs {
    word.has(at)
      and not glyph.is_approved
      and glyph.origin is some(origin)
      and origin.source == source
      and detail.span.has(origin.offset)
  }
}

// From the past proposals to the lights: whatever the draft, no leftover is a term that's in every
// client's proposals.
pub fn shared_terms_stay_unlit(proposals: [Proposal], draft: Draft) -> ProofOnly<Bool> {
  claim result

  var finder = Finder.new(Lexicon.learn(proposals))
  terms = finder.find(draft).map(leftover => prose.term(draft.chars(), leftover.span))
  proof_only(every term in terms { not lexicon.is_in_every_client(term, proposals) })
}

// The text of a draft that has no leftovers. Only this module can make one, and an export needs
// one.
pub check Cleared { pub text: Text }

pub fn Finder.clear_for_export(edit self, draft: Draft) -> Cleared? {
  proved require @serves(draft)
  claim @serves(draft) and identical(@lexicon, old @lexicon)

  // What's exported is the draft, and has no word that should be lit.
  claim if result is some(cleared) { cleared.text == draft.text() and @lights_all(draft, []) }

  if @find(draft).is_empty() { Cleared { text: draft.text() } } else { none }
}

fn Finder.trace_words(self, draft: Draft, chars: [Char]) -> List<Leftover> {
  proved require chars == draft.chars() and @serves(draft) and @findings.size == draft.sources.size
  proved require @knows_watched(draft)
  claim every at, word in prose.words(chars) {
    if (@is_suspect_word(draft, chars, word) or @is_watched_word(draft, chars, word))
        and not @lexicon.own_names.is_ours(chars, prose.words(chars), at) {
      any leftover in result { leftover.span.holds(word) }
    }
  }

  claim every leftover in result { has_no_borrowed_break(draft.glyphs, leftover.span) }
  claim every leftover in result { @leaves_out_ours(chars, prose.words(chars), leftover.span) }
  claim every leftover in result { @is_one_detail(draft, chars, leftover) }
  claim every leftover in result { is_from_another(draft, leftover) }

  var found = List<Leftover>(), previous: Leftover? = none
  words = prose.words(chars)
  in_draft = addresses.find(chars, words)
  for at, word in words {
    invariant if previous is some(earlier) {
      found.last() is some(last) and last.span.end == earlier.span.end
    }

    invariant if previous is some(earlier) { at > 0 and earlier.span == words[at - 1] }
    invariant every leftover in found { @leaves_out_ours(chars, words, leftover.span) }

    invariant every leftover in found { is_from_another(draft, leftover) }
    invariant every leftover in found { @is_one_detail(draft, chars, leftover) }
    invariant if previous is some(earlier) {
      found.last() is some(last)
        and last.origin.source == earlier.origin.source
        and last.detail == earlier.detail
    }

    invariant every done in 0..at {
      if (@is_suspect_word(draft, chars, words[done])
            or @is_watched_word(draft, chars, words[done]))
          and not @lexicon.own_names.is_ours(chars, words, done) {
        any leftover in found { leftover.span.holds(words[done]) }
      }
    }

    whole = addresses.find_at(in_draft, word.start) else word
    var current = @trace_word(draft, chars, word, whole, :suspect)

    // Watching only lights what would otherwise be unlit, so it changes no other leftover.
    if current is none and not @watchlist.keys.is_empty() {
      current = @trace_word(draft, chars, word, whole, :watched)
    }

    // An edit can make our own name out of words that were suspect in their source.
    if current is not none and @lexicon.own_names.covers(chars, words, at) { current = none }
    if current is some(next) {
      if previous is some(earlier) and is_same_occurrence(draft.glyphs, earlier, next, whole) {
        found[found.size - 1].span.end = word.end
      } else {
        found.push(next)
      }
    }

    previous = current
  }

  found
}

// Whether two neighboring words are parts of one detail, and not two copies of it. `whole` is the
// address that the second is in, or else that word.
fn is_same_occurrence(glyphs: [Glyph], first: Leftover, second: Leftover, whole: Span) -> Bool {
  first.origin.source == second.origin.source
    and first.detail == second.detail
    and (first.origin.offset < second.origin.offset or whole.has(first.span.start))
    and can_reach_over(glyphs[first.span.end..second.span.start])
}

// A leftover may reach over one line break, but only if the user typed it.
fn can_reach_over(gap: [Glyph]) -> Bool {
  gap.count(glyph => glyph.char == '\n') <= 1
    and gap.all(glyph => glyph.char != '\n' or glyph.origin is none)
}

// A word that's been replaced or typed is lit along with the rest of its address.
fn Finder.trace_word(
  self,
  draft: Draft,
  chars: [Char],
  word: Span,
  whole: Span,
  sought: Sought,
) -> Leftover? {
  proved require chars == draft.chars() and @serves(draft) and @findings.size == draft.sources.size
  proved require @knows_watched(draft)

  if @trace(draft, chars, word, sought) is some(leftover) { return leftover }
  if word == whole or draft.glyphs[word.start..word.end].all(glyph => glyph.is_approved) {
    return none
  }

  rest = try @trace(draft, chars, whole, sought)
  if @address_at(rest.origin) is none { none } else { Leftover { ..rest, span: word } }
}

// `span` is a word or an address. Edits can put pieces of several sources in one word, and any of
// them can make it a leftover.
fn Finder.trace(self, draft: Draft, chars: [Char], span: Span, sought: Sought) -> Leftover? {
  proved require chars == draft.chars() and @serves(draft) and @findings.size == draft.sources.size
  proved require @knows_watched(draft)
  claim if sought is :suspect
      and prose.is_word(chars, span)
      and @is_suspect_word(draft, chars, span) {
    result is not none
  }

  claim if sought is :watched and @is_watched_word(draft, chars, span) { result is not none }
  claim if result is some(leftover) { is_from_another(draft, leftover) }
  claim if result is some(leftover) {
    leftover.span == span and has_piece(draft.glyphs, span, leftover.origin.source, leftover.detail)
  }

  glyphs = draft.glyphs[span.start..span.end]
  reads_as_watched = sought is :watched and @watchlist.keys.has(prose.key(chars, span))
  for at, glyph in glyphs {
    invariant if sought is :suspect
        and prose.is_word(chars, span)
        and not @lexicon.value.all_have_word(prose.key_at(chars, span)) {
      every earlier in span.start..span.start + at {
        not is_suspect_at(draft, @lexicon.value, span, earlier)
      }
    }

    invariant if reads_as_watched and is_all_borrowed(draft.glyphs, span) {
      every earlier in span.start..span.start + at { not is_anothers_at(draft, earlier) }
    }

    if glyph.is_approved or (at > 0 and follows_on(glyphs[at - 1], glyph)) { continue }
    origin = glyph.origin else continue
    found = match sought {
      :suspect => details.find_at(@findings[origin.source].details, origin.offset)
      :watched => @watchlist.detail_at(draft, origin, reads_as_watched)
    }

    detail = found else continue
    is_left = if @address_at(origin) is some(address) {
      prose.is_word_char(glyph.char)
        and (not has_typing(glyphs)
          or (is_part_left(draft, chars, span.start + at, address)
            and not @is_shared_by_all(prose.term(chars, span))))
    } else {
      word_at(draft.sources[origin.source].chars, detail.span, origin.offset) is some(original)
        and not is_rewritten(glyphs, prose.key(chars, span), original)
    }

    if is_left { return Leftover { span, origin, detail } }
  }

  none
}

pub fn Finder.address_at(self, origin: Origin) -> Span? {
  addresses.find_at(@findings[origin.source].addresses, origin.offset)
}

// Whether the glyph at `position` is from a part that hasn't been replaced. `address` is in the
// glyph's source.
fn is_part_left(draft: Draft, chars: [Char], position: Size, address: Span) -> Bool {
  claim if is_in_unchanged_part_of(draft, position, address) { result }

  glyphs = draft.glyphs[..]
  origin = glyphs[position].origin else return false
  source = draft.sources[origin.source].chars[..]
  part = addresses.part_at(source, address, origin.offset)
  if is_unchanged(glyphs, position - origin.offset, origin.source, part) { return true }

  // A divider that's typed between the part's own is typing in the part. But once one of its own
  // has gone, a typed one stands in for it.
  whole = addresses.linked_words_at(chars, position)
  wide =
    whole.around(position, at => addresses.is_divider(chars[at]) and glyphs[at].origin is not none)
  has_own_start =
    part.start == address.start or is_from(glyphs, wide.start - 1, origin.source, part.start - 1)
  has_own_end = part.end == address.end or is_from(glyphs, wide.end, origin.source, part.end)
  now = if has_own_start and has_own_end { wide } else { addresses.part_at(chars, whole, position) }
  not is_rewritten(glyphs[now.start..now.end], prose.key(chars, now), prose.key(source, part))
}

fn is_unchanged(glyphs: [Glyph], shift: Int, source: Size, passage: Span) -> Bool {
  claim result == has_passage(glyphs, shift, source, passage)

  for offset in passage.start..passage.end {
    if not is_from(glyphs, offset + shift, source, offset) { return false }
  }

  true
}

fn is_from(glyphs: [Glyph], position: Int, source: Size, offset: Size) -> Bool {
  glyphs.get(position) is some(glyph) and glyph.origin == Origin { source, offset }
}

fn has_typing(glyphs: [Glyph]) -> Bool { glyphs.any(glyph => glyph.origin is none) }

// Whether the second glyph has nothing to add to what the first has shown.
fn follows_on(first: Glyph, second: Glyph) -> Bool {
  origin = first.origin else return false
  not first.is_approved
    and prose.is_word_char(first.char)
    and second.origin == Origin { ..origin, offset: origin.offset + 1 }
}

// Returns the key of the word at `offset`, which is inside `within`.
fn word_at(chars: [Char], within: Span, offset: Size) -> Text? {
  claim if within.has(offset) and prose.is_word_char(chars[offset]) { result is not none }

  part = chars[within.start..within.end]
  prose.key(part, try prose.words(part).first_where(word => word.has(offset - within.start)))
}

// A word counts as replaced once something has been typed in it and something of the original has
// gone. So a stray key or a stray Backspace doesn't put its light out. Accents are taken off their
// letters first, since a key joins one that was typed to the letter before it.
fn is_rewritten(glyphs: [Glyph], key: Str, original: Str) -> Bool {
  has_typing(glyphs) and not has_in_order(unicode.nfd(key), unicode.nfd(original))
}

fn has_in_order(text: Str, wanted: Str) -> Bool {
  var matched: Size = 0
  for byte in text.bytes {
    if wanted.get(matched) == byte { matched += 1 }
  }

  matched == wanted.size
}
