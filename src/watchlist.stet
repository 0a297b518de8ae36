// Where the watched words are in a draft's sources.
import ./addresses
import ./archive
import ./details { Detail }
import ./draft { Draft, Origin }
import ./lexicon { Lexicon }
import ./prose
import ./source { Source }

// A Watchlist serves one draft, and only searches a source again when the words have changed.
pub type Watchlist {
  // The watched words, apart from any that every client has come to use.
  pub readonly keys: Set<Text> = Set(),
  // What's in each source, or none for one of the new client's own proposals.
  found: List<Frozen<List<Detail>>?> = [],
}

pub fn Watchlist.empty() -> Watchlist { Watchlist {} }

// Whether what it remembers is true of this draft's sources.
pub spec fn Watchlist.serves(self, draft: Draft) -> Bool {
  @found.size <= draft.sources.size and every at, known in @found {
    (known is not none) == is_from_elsewhere(draft.sources[at].value, draft.client)
  }
}

// Whether it's from another client or another program.
pub spec fn is_from_elsewhere(source: Source, new_client: Str) -> Bool {
  if source.client is some(client) { details.differ(client, new_client) } else { true }
}

pub fn Watchlist.update(edit self, draft: Draft, lexicon: Lexicon) {
  proved require @serves(draft)
  claim @serves(draft)
  claim every key in draft.watched { @keys.has(key) or lexicon.is_listed_by_all(key) }

  keys = draft.watched.filter(key => not lexicon.is_shared_by_all(key))
  if keys != @keys { self = Watchlist { keys } }
  if @keys.is_empty() { return }

  for source in draft.sources[@found.size..] {
    is_own = source.client is some(client) and archive.is_same_client(client, draft.client)
    @found.push(if is_own { none } else { Frozen.of(find(source.chars, @keys)) })
  }
}

// Returns each of these words, or the address that it's a word or a part of, in order.
fn find(chars: [Char], keys: Set<Text>) -> List<Detail> {
  words = prose.words(chars)
  in_text = addresses.find(chars, words)
  var spans = words
    .filter(word => keys.has(prose.key(chars, word)))
    .map(word => addresses.find_at(in_text, word.start) else word)
  spans.extend(
    in_text.filter(each => addresses.parts_before_ending(chars, each).any(part => keys.has(part)))
  )
  spans.sort_by(span => span.start)
  spans.dedup()
  spans.map(span => details.watched(chars, span))
}

// Returns the watched detail that a character of the draft is from. An edit can make a watched word
// out of another, so `is_in_watched` says whether the word that it's in now reads as one.
pub fn Watchlist.detail_at(self, draft: Draft, origin: Origin, is_in_watched: Bool) -> Detail? {
  proved require @serves(draft)
  spec source = draft.sources[origin.source].value
  claim if result is some(detail) {
    detail.span.has(origin.offset) and is_from_elsewhere(source, draft.client)
  }

  claim if is_in_watched
      and is_from_elsewhere(source, draft.client)
      and source.chars.get(origin.offset) is some(char)
      and prose.is_word_char(char) {
    result is not none
  }

  found = try @found[origin.source]
  if details.find_at(found.value, origin.offset) is some(detail) { return detail }
  if not is_in_watched { return none }
  chars = draft.sources[origin.source].chars[..]
  details.watched(chars, try prose.word_at(chars, origin.offset))
}
