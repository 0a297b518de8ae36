// Picks out the details of a source that would be out of place in another client's proposal.
import unicode
import ./addresses { Address }
import ./archive
import ./echoes
import ./english
import ./figures
import ./joins
import ./lexicon { Lexicon }
import ./own_names { OwnNames }
import ./prose
import ./sentences { Word }
import ./source { Source, Span }

pub table Kind | description: Str {
  name         | "a name or place"
  figure       | "a figure or date"
  jargon       | "a word peculiar to one client"
}

// `is_watched` is true for one that's only suspect because the user watches a word of it.
pub data Detail { span: Span, kind: Kind, is_watched: Bool = false }

// An ordinary word is a client's own if no other client uses it, and that one does this often.
const min_jargon_count = 3
const min_jargon_size = 3

// Returns the suspect details in order, for a proposal that's being written for `new_client`.
pub fn find(source: Source, lexicon: Lexicon, new_client: Str) -> List<Detail> {
  // A detail ends where its line ends.
  claim every detail in result { prose.is_on_one_line(source.chars, detail.span) }

  claim are_in_order(source.chars, result)

  // Nothing from the new client's own proposals is suspect.
  claim if source.client is some(client) and not differ(client, new_client) { result.is_empty() }

  // Each telling word that's another client's is in a detail, unless it's in our own name or every
  // client uses it.
  claim every at, word in sentences.read_words(source.chars) {
    if is_telling(source.chars, word)
        and is_another_clients_word(word, source, lexicon, new_client)
        and not lexicon.own_names.is_ours(source.chars, prose.words(source.chars), at)
        and not lexicon.all_have_word(word.key) {
      any detail in result { detail.span.holds(word.span) }
    }
  }

  if source.client is some(client) and archive.is_same_client(client, new_client) { return [] }
  chars = source.chars[..]
  words = sentences.read_words(chars)
  all_addresses = addresses.find(chars, words.map(word => word.span))
  unshared = candidates(source, words, all_addresses, lexicon, lexicon.own_names)
    .filter(detail => not lexicon.is_shared_by_all(prose.term(chars, detail.span)))
  if source.client is not none { return unshared }
  echoes.among(unshared, chars, words, all_addresses, lexicon, new_client)
}

// A word inside a sentence that isn't in lower case, or a number anywhere but where a list has one.
// Others can be suspect too, by rules of thumb.
pub spec fn is_telling(chars: [Char], word: Word) -> Bool {
  (not word.is_lower and word.opening is not :certain and word.key != "i")
    or ((any char in word.key.chars.remaining() { unicode.is_digit(char) })
      and sentences.is_inside_line(chars, word.span.start))
}

// Whether the word is known to be another client's. One from another program only is if another
// client has used it.
spec fn is_another_clients_word(
  word: Word,
  source: Source,
  lexicon: Lexicon,
  new_client: Str,
) -> Bool {
  if source.client is some(client) { return differ(client, new_client) }
  echoes.is_used_by_another(word.key, lexicon, new_client)
}

// The claims don't use `is_same_client`, so that they judge it too.
pub spec fn differ(first: Str, second: Str) -> Bool {
  unicode.name_key(first) returns _
    and unicode.name_key(second) returns _
    and unicode.name_key(first) != unicode.name_key(second)
}

// Whether they're in order, don't overlap, and are each made of whole words.
pub spec fn are_in_order(chars: [Char], details: [Detail]) -> Bool {
  (every detail in details { prose.is_whole_words(chars, detail.span) }) and are_apart(details)
}

spec fn are_apart(details: [Detail]) -> Bool {
  every later in 0..details.size {
    every earlier in 0..later { details[earlier].span.end <= details[later].span.start }
  }
}

// Returns the terms of the names that stand by themselves: each is no part of a longer name or
// address, and isn't where any word might have a capital.
pub fn standalone_names(source: Source, lexicon: Lexicon) -> List<Text> {
  words = sentences.read_words(source.chars)
  all_addresses = addresses.find(source.chars, words.map(word => word.span))
  candidates(source, words, all_addresses, lexicon, OwnNames.empty()).filter_map(detail => {
    first = sentences.words_in(words, detail.span)[0]
    if detail.kind is :name
        and first.opening is :absent
        and not addresses.is_path_piece(source.chars, first) {
      prose.term(source.chars, detail.span)
    } else {
      none
    }
  })
}

// Returns the one of these details, which are in order, that has the character at `offset`.
pub fn find_at(details: [Detail], offset: Size) -> Detail? {
  claim if result is some(found) { details.has(found) and found.span.has(offset) }
  claim if are_apart(details) and any each in details { each.span.has(offset) } {
    result is not none
  }

  detail = try details.get(details.partition_point(each => each.span.end <= offset))
  if detail.span.has(offset) { detail } else { none }
}

// Returns every name, figure and piece of jargon, whoever else uses it, apart from `own_names`.
fn candidates(
  source: Source,
  words: [Word],
  all_addresses: [Address],
  lexicon: Lexicon,
  own_names: OwnNames,
) -> List<Detail> {
  proved require every word in words { prose.is_on_one_line(source.chars, word.span) }
  spec word_spans = words.map(word => word.span)
  proved require prose.are_words(source.chars, word_spans)
  claim every detail in result { prose.is_on_one_line(source.chars, detail.span) }
  claim are_in_order(source.chars, result)
  claim every at, word in words {
    if is_telling(source.chars, word) and not own_names.is_ours(source.chars, word_spans, at) {
      any detail in result { detail.span.holds(word.span) }
    }
  }

  chars = source.chars[..]
  client_name = client_name_keys(source, lexicon)
  spans = words.map(word => word.span)
  var found = List<Detail>(), can_continue = false
  for at, word in words {
    invariant are_in_order(chars, found)
    invariant every detail in found { at > 0 and detail.span.end <= spans[at - 1].end }
    invariant every done in 0..at {
      if is_telling(chars, words[done]) and not own_names.is_ours(chars, spans, done) {
        any detail in found { detail.span.holds(spans[done]) }
      }
    }

    // Our own name ends a detail, even between hyphens.
    if own_names.covers(chars, spans, at) {
      can_continue = false
      continue
    }

    if at > 0 and stop_ends_name(chars, words[at - 1], word, lexicon) { can_continue = false }
    kind: Kind = if addresses.find_at(all_addresses, word.span.start) is not none {
      :name
    } else if figures.is_one_in_figure(chars, words, at) {
      :figure
    } else {
      kind_of(chars, word, lexicon, client_name.has(word.key)) else continue
    }

    if can_continue
        and edit found.last() is some(last)
        and continues(chars, last, words, at, kind) {
      last.kind = kind
      last.span = Span { start: last.span.start, end: word.span.end }
    } else {
      found.push(Detail { span: word.span, kind })
      can_continue = true
    }
  }

  found
}

// Outside text may be any client's, so it gets each word that a client uses of its own name.
fn client_name_keys(source: Source, lexicon: Lexicon) -> Set<Text> {
  if source.client is some(client) { return Set.of(keys_in(client)) }
  Set.of(lexicon.clients.flat_map(known => keys_in(known.client).filter(key => known.has(key))))
}

fn keys_in(name: Str) -> List<Text> { sentences.read_words(name.char_list()).map(word => word.key) }

fn kind_of(chars: [Char], word: Word, lexicon: Lexicon, is_in_client_name: Bool) -> Kind? {
  claim if is_telling(chars, word) { result is not none }

  if sentences.is_list_number(chars, word) { return none }
  if figures.is_figure(word) { return :figure }
  if not word.is_lower and word.opening is not :certain and word.key != "i" { return :name }
  if english.common_words.has(word.key) { return none }

  // A capital that opens a sentence proves nothing, so go by how the word is written elsewhere.
  usage = lexicon.usage(word.key)
  if not word.is_lower and (is_in_client_name or usage.is_name or not usage.is_ever_lower) {
    return :name
  }

  if usage.client_count != 1 or word.span.size() < min_jargon_size { return none }
  count = usage.count + other_form_count(word.key, lexicon)
  if is_in_client_name or count >= min_jargon_count { :jargon } else { none }
}

// How often the word's plural, or its singular, is used, unless another client uses that.
fn other_form_count(key: Str, lexicon: Lexicon) -> Int {
  other: Text = if key.strip_suffix("s") is some(singular) { singular } else { "{key}s" }
  usage = lexicon.usage(other)
  if usage.client_count == 1 and lexicon.users(other) == lexicon.users(key) {
    usage.count
  } else {
    0
  }
}

// Whether a name ends at the full stop of "St." or of an initial, as in "Park St. We", though no
// sentence is taken to. A surname is often an ordinary word, so after an initial, only a common
// word ends it.
fn stop_ends_name(chars: [Char], before: Word, word: Word, lexicon: Lexicon) -> Bool {
  if chars[before.span.end] != '.' or english.titles.has(before.key) { return false }
  if sentences.is_initial(chars, word.span) { return false }
  english.common_words.has(word.key)
    or (before.key == "st" and lexicon.usage(word.key).is_ever_lower)
}

// Whether `words[at]` belongs to the detail before it, as York does to New, and March to 14.
fn continues(chars: [Char], last: Detail, words: [Word], at: Size, kind: Kind) -> Bool {
  (kind == last.kind or (kind is :figure and addresses.may_begin_figure(chars, words, at - 1)))
    and kind is not :jargon
    and joins.are_joined(chars, last.span, words[at].span)
}
