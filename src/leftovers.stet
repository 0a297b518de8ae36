// Finds the details in a draft that still belong to an earlier client.
part leftovers/must_light, leftovers/tracing

import ./addresses { Address }
import ./archive { Proposal }
import ./details { Detail }
import ./draft { Draft, Glyph, Origin }
import ./lexicon { Lexicon }
import ./prose
import ./replaced
import ./source { Source, Span }
import ./watchlist { Watchlist }

// `span` is in the draft. It's what remains of `detail`, which is in the source that `origin`
// names.
pub data Leftover { span: Span, origin: Origin, detail: Detail }

// What's been found in one source.
data Findings { details: List<Detail>, addresses: List<Address> }

// A Finder serves one draft, and remembers what it found in each of its sources.
pub type Finder {
  pub readonly lexicon: Frozen<Lexicon>,
  findings: List<Frozen<Findings>> = [],
  // Whether every client has the term. Asking the lexicon can mean searching all of a client's
  // proposals, which is too slow to do for each leftover at each key.
  known_terms: Map<Text, Bool> = Map(),
  watchlist: Watchlist = Watchlist.empty(),
}
  claim every term, is_shared in @known_terms { is_shared == @lexicon.value.is_listed_by_all(term) }

pub fn Finder.new(take lexicon: Lexicon) -> Finder { Finder { lexicon: Frozen.of(lexicon) } }

// Whether what it remembers is true of this draft's sources.
pub spec fn Finder.serves(self, draft: Draft) -> Bool {
  @watchlist.serves(draft)
    and @findings.size <= draft.sources.size
    and every at, known in @findings {
      known.details == details_of(draft.sources[at].value, @lexicon.value, draft.client)
        and known.addresses == addresses_of(draft.sources[at].chars)
    }
}

// Whether it has searched all of the draft's sources, for all of its watched words.
spec fn Finder.is_up_to_date(self, draft: Draft) -> Bool {
  @serves(draft) and @findings.size == draft.sources.size and every key in draft.watched {
    @watchlist.keys.has(key) or @lexicon.value.is_listed_by_all(key)
  }
}

fn addresses_in(chars: [Char]) -> List<Address> { addresses.find(chars, prose.words(chars)) }

// Returns the leftovers in order.
pub fn Finder.find(edit self, draft: Draft) -> List<Leftover> {
  proved require @serves(draft)
  claim @serves(draft) and identical(@lexicon, old @lexicon)

  // A suspect word stays lit, wherever it's moved, until it's typed in or approved. An address does
  // even if it's typed in, while any part of it is as it was borrowed. A watched word is lit too.
  claim @lights_all(draft, result)

  // A term that every client has is never a leftover, even if an edit made it out of one that was.
  claim every leftover in result {
    not @lexicon.value.is_listed_by_all(prose.term(draft.chars(), leftover.span))
  }

  // Replacing a leftover can't join two borrowed lines, since any line break in it was typed.
  claim every leftover in result { has_no_borrowed_break(draft.glyphs, leftover.span) }

  // No word of our own name is lit.
  claim every leftover in result {
    @leaves_out_ours(draft.chars(), prose.words(draft.chars()), leftover.span)
  }

  // No leftover is traced to one of the new client's own proposals, even if a word of it is
  // watched.
  claim every leftover in result { is_from_another(draft, leftover) }

  // A leftover never spans two sources, or two details of one, so nor does its approval.
  claim every leftover in result { @is_one_detail(draft, draft.chars(), leftover) }

  for source in draft.sources[@findings.size..] {
    @findings.push(Frozen.of(Findings {
      details: details.find(source.value, @lexicon.value, draft.client),
      addresses: addresses_in(source.chars),
    }))
  }

  @watchlist.update(draft, @lexicon.value)
  chars = draft.chars()
  traced = @trace_words(draft, chars)
  for leftover in traced { @remember(prose.term(chars, leftover.span)) }
  traced.filter(leftover => not @is_shared_by_all(prose.term(chars, leftover.span)))
}

fn Finder.remember(edit self, term: Str) {
  claim identical(self, Finder { ..old self, known_terms: @known_terms })

  if not @known_terms.has(term) { @known_terms[term] = @lexicon.is_shared_by_all(term) }
}

fn Finder.is_shared_by_all(self, term: Str) -> Bool {
  claim result == @lexicon.value.is_listed_by_all(term)

  @known_terms.get(term) else @lexicon.is_shared_by_all(term)
}

fn Finder.address_at(self, origin: Origin) -> Address? {
  addresses.find_at(@findings[origin.source].addresses, origin.offset)
}

// Counts those of the draft's leftovers that hold the word, or are only lit as what's left of it.
pub fn Finder.count_with_word(self, draft: Draft, leftovers: [Leftover], key: Str) -> Size {
  (chars, keys) = (draft.chars(), Set.of([Text(key)]))
  draft_addresses = addresses_in(chars)
  leftovers.count(leftover => {
    if watchlist.holds_any(chars, leftover.span, draft_addresses, keys) { return true }
    if not leftover.detail.is_watched { return false }
    (source, known) = (draft.sources[leftover.origin.source], @findings[leftover.origin.source])
    watchlist.holds_any(source.chars, leftover.detail.span, known.addresses, keys)
  })
}
