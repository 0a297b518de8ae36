// Where the watched words are in a draft's sources.
import ./addresses { Address }
import ./archive
import ./details { Detail }
import ./draft { Draft, Origin }
import ./figures
import ./lexicon { Lexicon }
import ./prose
import ./sentences
import ./source { Source, Span }

// A Watchlist serves one draft, and only searches a source again when the words have changed.
pub type Watchlist {
  // The watched words, apart from any that every client has come to use.
  pub readonly keys: Set<Text> = Set(),
  // What's in each source, or none for one of the new client's own proposals.
  found: List<Frozen<List<Detail>>?> = [],
}

pub fn Watchlist.empty() -> Watchlist { Watchlist {} }

// Whether what it remembers is true of this draft's sources.
pub spec fn Watchlist.serves(self, draft: Draft) -> Bool {
  @found.size <= draft.sources.size and every at, known in @found {
    (known is not none) == is_from_elsewhere(draft.sources[at].value, draft.client)
  }
}

// Whether it's from another client or another program.
pub spec fn is_from_elsewhere(source: Source, new_client: Str) -> Bool {
  if source.client is some(client) { details.differ(client, new_client) } else { true }
}

pub fn Watchlist.update(edit self, draft: Draft, lexicon: Lexicon) {
  proved require @serves(draft)
  claim @serves(draft)
  claim every key in draft.watched { @keys.has(key) or lexicon.is_listed_by_all(key) }

  keys = draft.watched.filter(key => not lexicon.is_shared_by_all(key))
  if keys != @keys { self = Watchlist { keys } }
  if @keys.is_empty() { return }

  for source in draft.sources[@found.size..] {
    is_own = source.client is some(client) and archive.is_same_client(client, draft.client)
    @found.push(if is_own { none } else { Frozen.of(find(source.chars, @keys)) })
  }
}

// The rule of watching. Returns each of the words that's one of `keys`, and then each of the
// addresses that has one as a part, other than its ending.
fn matches(chars: [Char], words: [Span], some_addresses: [Address], keys: Set<Text>) -> List<Span> {
  words.filter(word => keys.has(prose.key(chars, word))) + some_addresses.filter(address => {
    addresses.parts_before_ending(chars, address).any(part => keys.has(part))
  })
}

// Whether `span`, which is made of whole words, has any of a match in it.
pub fn holds_any(chars: [Char], span: Span, all_addresses: [Address], keys: Set<Text>) -> Bool {
  words = prose.words(chars[span.start..span.end]).map(word => {
    Span { start: span.start + word.start, end: span.start + word.end }
  })

  not matches(chars, words, addresses.overlapping(all_addresses, span), keys).is_empty()
}

// Returns a source's matches in order. A word that's in an address brings all of that address.
fn find(chars: [Char], keys: Set<Text>) -> List<Detail> {
  words = prose.words(chars)
  all_addresses = addresses.find(chars, words)
  var spans = matches(chars, words, all_addresses, keys)
    .map(span => addresses.find_at(all_addresses, span.start) else span)
  spans.sort_by(span => span.start)
  spans.dedup()
  spans.map(span => watched_detail(chars, span))
}

// A watched word, or the address that it's in. Unless it's a figure, it's taken for jargon.
fn watched_detail(chars: [Char], span: Span) -> Detail {
  part = chars[span.start..span.end]
  has_figure = sentences.read_words(part) is [word]
    and figures.is_figure(word)
    and not addresses.is_address(part)
  Detail { span, kind: if has_figure { :figure } else { :jargon }, is_watched: true }
}

// Returns the watched detail that a character of the draft is from. An edit can make a watched word
// out of another, so `is_in_watched` says whether the word that it's in now reads as one.
pub fn Watchlist.detail_at(self, draft: Draft, origin: Origin, is_in_watched: Bool) -> Detail? {
  proved require @serves(draft)
  spec source = draft.sources[origin.source].value
  claim if result is some(detail) {
    detail.span.has(origin.offset) and is_from_elsewhere(source, draft.client)
  }

  claim if is_in_watched
      and is_from_elsewhere(source, draft.client)
      and source.chars.get(origin.offset) is some(char)
      and prose.is_word_char(char) {
    result is not none
  }

  found = try @found[origin.source]
  if details.find_at(found.value, origin.offset) is some(detail) { return detail }
  if not is_in_watched { return none }
  chars = draft.sources[origin.source].chars[..]
  watched_detail(chars, try prose.word_at(chars, origin.offset))
}
