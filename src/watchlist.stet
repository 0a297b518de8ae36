// Where the watched words are in a draft's sources.
import ./addresses
import ./archive
import ./details { Detail }
import ./draft { Draft, Origin }
import ./lexicon { Lexicon }
import ./prose

// A Watchlist serves one draft, and only searches a source again when the words have changed.
pub type Watchlist {
  // The watched words, apart from any that every client has come to use.
  pub readonly keys: Set<Text> = Set(),
  // What's in each source, or none for one of the new client's own proposals.
  found: List<Frozen<List<Detail>>?> = [],
}

pub fn Watchlist.empty() -> Watchlist { Watchlist {} }

pub fn Watchlist.update(edit self, draft: Draft, lexicon: Lexicon) {
  keys = draft.watched.filter(key => not lexicon.is_shared_by_all(key))
  if keys != @keys { self = Watchlist { keys } }
  if @keys.is_empty() { return }

  for source in draft.sources[@found.size..] {
    is_own = source.client is some(client) and archive.is_same_client(client, draft.client)
    @found.push(if is_own { none } else { Frozen.of(find(source.chars, @keys)) })
  }
}

// Returns each of these words, or the address that it's in, in order.
fn find(chars: [Char], keys: Set<Text>) -> List<Detail> {
  words = prose.words(chars)
  in_text = addresses.find(chars, words)
  var spans = words
    .filter(word => keys.has(prose.key(chars, word)))
    .map(word => addresses.find_at(in_text, word.start) else word)
  spans.dedup()
  spans.map(span => details.watched(chars, span))
}

// Returns the watched detail that a character of the draft is from. An edit can make a watched word
// out of another, so `is_in_watched` says whether the word that it's in now reads as one.
pub fn Watchlist.detail_at(self, draft: Draft, origin: Origin, is_in_watched: Bool) -> Detail? {
  found = try @found[origin.source]
  if details.find_at(found.value, origin.offset) is some(detail) { return detail }
  if not is_in_watched { return none }
  chars = draft.sources[origin.source].chars[..]
  details.watched(chars, try prose.word_at(chars, origin.offset))
}
