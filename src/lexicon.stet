// What's learned from the past proposals: which clients use which terms, and how words are written.
// A term is one or more words, in the form that `prose.term` gives.
part proofs/lexicon

import ./addresses
import ./archive { Proposal, client_key, is_same_client }
import ./own_names { OwnNames }
import ./prose
import ./sentences { Word }

// How a word is used across all of the proposals.
pub data Usage {
  count: Int = 0,
  client_count: Int = 0,
  // It has a capital somewhere that it needn't have one.
  is_name: Bool = false,
  is_ever_lower: Bool = false,
}

pub type Vocabulary {
  pub readonly client: Text,
  words: Set<Text> = Set(),
  // Each proposal's words in order, on a line of its own, with a space on both sides of every word.
  running_text: Text = "",
  // These aren't words, so they only count in judging another address.
  address_parts: Set<Text> = Set(),
}

// Whether the term is in any of this client's proposals.
pub fn Vocabulary.has(self, term: Str) -> Bool {
  claim result == @lists(term)

  if not term.has(' ') { return @words.has(term) }
  term.split(' ').all(word => @words.has(word)) and @running_text.contains(" {term} ")
}

pub spec fn Vocabulary.lists(self, term: [u8]) -> Bool {
  (every key in term.parts(' ') { @has_word(key) })
    and (not term.has(' ') or @running_text.bytes.contains([' '] + term + [' ']))
}

pub spec fn Vocabulary.has_word(self, key: [u8]) -> Bool {
  any word in @words { word == key }
}

// Adds a proposal's words, and counts them in `usages`.
fn Vocabulary.add(edit self, words: [Word], edit usages: Map<Text, Usage>) {
  spec keys = keys_of(words)
  claim @client == old @client
  claim @running_text == (old @running_text).bytes + running(keys) + [' ', '\n']
  claim every key: Text { @words.has(key) == ((old @words).has(key) or keys.has(key)) }
  claim every key in keys { @has_word(key) }

  for at, word in words {
    invariant @running_text == (old @running_text).bytes + running(keys[..at])
    invariant every done in words[..at] { @words.has(done.key) }
    invariant every key: Text {
      @words.has(key) == ((old @words).has(key) or keys[..at].has(key))
    }

    @running_text.add(" {word.key}")
    edit usage = usages.get_or_insert(word.key, Usage {})
    usage.count += 1
    if @words.add(word.key) { usage.client_count += 1 }
    if word.is_lower {
      usage.is_ever_lower = true
    } else if word.opening is not :certain {
      usage.is_name = true
    }
  }

  @running_text.add(" \n")
}

pub type Lexicon {
  pub readonly clients: List<Vocabulary> = [],
  pub readonly own_names: OwnNames = OwnNames.empty(),
  usages: Map<Text, Usage> = Map(),
}

pub fn Lexicon.learn(proposals: [Proposal]) -> Lexicon {
  // A term that's in every client's proposals is found for every client.
  claim every term: Text {
    if is_in_every_client(term, proposals) { result.is_listed_by_all(term) }
  } by {
    all_list(result.clients, proposals, term)
  }

  // A word that one client never uses isn't.
  claim every key: Text {
    if result.all_have_word(key) { is_in_every_client(key, proposals) }
  } by {
    all_mention(result.clients, proposals, key)
  }

  // Our own names are learned from all of those words.
  claim identical(result.own_names, OwnNames.learn(proposals, Lexicon {
    ..result,
    own_names: OwnNames.empty(),
  }))

  var lexicon = Lexicon {}
  for read_count, proposal in proposals {
    invariant are_learned(lexicon.clients, proposals[..read_count])

    spec before = lexicon.clients
    at = lexicon.clients.find_where(known => is_same_client(known.client, proposal.client)) else {
      lexicon.clients.push(Vocabulary { client: proposal.client })
      lexicon.clients.size - 1
    }

    spec earlier = lexicon.clients[at]
    words = words_in(proposal)
    lexicon.clients[at].add(words, edit lexicon.usages)
    lexicon.clients[at].address_parts.extend(address_parts_in(proposal, words))
    proof reads_one_more(earlier, lexicon.clients[at], proposals[..read_count + 1])
  }

  lexicon.own_names = OwnNames.learn(proposals, lexicon)
  lexicon
}

fn words_in(proposal: Proposal) -> List<Word> {
  claim every word in result { not word.key.has(' ') }
  claim prose.are_words(proposal.text.char_list(), result.map(word => word.span))

  sentences.read_words(proposal.text.char_list())
}

fn address_parts_in(proposal: Proposal, words: [Word]) -> List<Text> {
  proved require prose.are_words(proposal.text.char_list(), words.map(word => word.span))

  chars = proposal.text.char_list()
  addresses.find(chars, words.map(word => word.span)).flat_map(each => addresses.parts(chars, each))
}

// Whether each client has a proposal that has the term.
pub spec fn is_in_every_client(term: [u8], proposals: [Proposal]) -> Bool {
  every one in proposals {
    any other in proposals {
      client_key(other.client) == client_key(one.client) and mentions(other, term)
    }
  }
}

// Whether the term is one word of the proposal, or several in a row.
spec fn mentions(proposal: Proposal, term: [u8]) -> Bool {
  keys = keys_in(proposal)
  any start in 0..keys.size {
    any end in start + 1..=keys.size { keys[start..end].join(" ") == term }
  }
}

spec fn keys_in(proposal: Proposal) -> [[u8]] {
  claim every key in result { not key.has(' ') }

  if words_in(proposal) returns _ { keys_of(words_in(proposal)) } else { [] }
}

spec fn keys_of(words: [Word]) -> [[u8]] { words.map(word => word.key.bytes) }

pub spec fn Lexicon.is_listed_by_all(self, term: [u8]) -> Bool {
  every client in @clients { client.lists(term) }
}

pub spec fn Lexicon.all_have_word(self, key: [u8]) -> Bool {
  every client in @clients { client.has_word(key) }
}

pub fn Lexicon.usage(self, word: Str) -> Usage { @usages.get(word) else Usage {} }

pub fn Lexicon.is_shared_by_all(self, term: Str) -> Bool {
  claim result == every client in @clients { client.has(term) }
  claim result == @is_listed_by_all(term)

  @clients.all(client => client.has(term))
}

// The clients whose proposals have the term.
pub fn Lexicon.users(self, term: Str) -> List<Text> {
  claim every vocabulary in @clients {
    if vocabulary.lists(term) { result.has(vocabulary.client) }
  }

  claim (result.size < @clients.size) == not @is_listed_by_all(term)

  @clients.filter_map(vocabulary => if vocabulary.has(term) { vocabulary.client } else { none })
}

// The clients whose proposals have it, whether as a word or as a part of an address.
pub fn Lexicon.part_users(self, part: Str) -> List<Text> {
  @clients.filter_map(vocabulary => {
    if vocabulary.address_parts.has(part) or vocabulary.has(part) {
      vocabulary.client
    } else {
      none
    }
  })
}
