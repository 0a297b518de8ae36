// The names that are our own, such as the firm's and its people's. These are never lit.
import ./archive { Proposal, client_key }
import ./details
import ./joins
import ./lexicon { Lexicon }
import ./prose
import ./source { Source, Span }

// Where a word is in a name, by how many words come before it and after it.
data Position { before: Size, after: Size }

pub type OwnNames {
  pub readonly terms: Set<Text> = Set(),
  positions: Map<Text, Set<Position>> = Map(),
}
  // Each word of each name leads to that name.
  claim every term in @terms { is_term_indexed(@positions, term) }

spec fn is_term_indexed(positions: Map<Text, Set<Position>>, term: [u8]) -> Bool {
  keys = term.parts(' ')
  every at, key in keys { is_indexed(positions, key, at, keys.size - 1 - at) }
}

spec fn is_indexed(
  positions: Map<Text, Set<Position>>,
  key: [u8],
  before: Int,
  after: Int,
) -> Bool {
  any word, known in positions {
    word == key and any position in known { position.before == before and position.after == after }
  }
}

pub fn OwnNames.empty() -> OwnNames { OwnNames {} }

// A name is our own if every client's proposals have it standing by itself. What counts as a name
// depends on how words are written elsewhere, so the lexicon must have all of its words by now.
pub fn OwnNames.learn(proposals: [Proposal], lexicon: Lexicon) -> OwnNames {
  claim every term: Text {
    result.terms.has(term)
      == (lexicon.clients.size > 0 and every vocabulary in lexicon.clients {
        stands_alone(term, vocabulary.client, proposals, lexicon)
      })
  }

  var terms = Set<Text>()
  for at, vocabulary in lexicon.clients {
    var found = Set<Text>()
    for read_count, proposal in proposals {
      invariant every term: Text {
        found.has(term) == stands_alone(term, vocabulary.client, proposals[..read_count], lexicon)
      }

      if not archive.is_same_client(proposal.client, vocabulary.client) { continue }

      // This saves reading most of a large folder a second time.
      if at > 0 and found.has_all(terms) { break }
      found.extend(names_in(proposal, lexicon))
    }

    terms = if at == 0 { found } else { terms.intersection(found) }
  }

  var positions = Map<Text, Set<Position>>()
  for term in terms {
    invariant every done in terms { _rest.has(done) or is_term_indexed(positions, done) }

    index(term, edit positions)
  }

  OwnNames { terms, positions }
}

fn index(term: Str, edit positions: Map<Text, Set<Position>>) {
  claim is_term_indexed(positions, term)
  claim keeps(old positions, positions)

  keys = term.split(' ').list()
  for at, key in keys {
    invariant keeps(old positions, positions)
    invariant every done in 0..at {
      is_indexed(positions, keys[done], done, keys.size - 1 - done)
    }

    positions.get_or_insert(key, Set()).add(Position { before: at, after: keys.size - 1 - at })
  }
}

spec fn keeps(before: Map<Text, Set<Position>>, after: Map<Text, Set<Position>>) -> Bool {
  every key, known in before {
    after.get(key) is some(now) and every each in known { now.has(each) }
  }
}

// Whether one of the client's proposals has the term as a name that stands by itself.
spec fn stands_alone(term: Str, client: Str, proposals: [Proposal], lexicon: Lexicon) -> Bool {
  any proposal in proposals {
    client_key(proposal.client) == client_key(client)
      and names_in(proposal, lexicon) returns _
      and names_in(proposal, lexicon).has(term)
  }
}

fn names_in(proposal: Proposal, lexicon: Lexicon) -> List<Text> {
  details.standalone_names(Source.of(proposal), lexicon)
}

// Whether `words[at]` is all or part of one of our names, given the words around it.
pub fn OwnNames.covers(self, chars: [Char], words: [Span], at: Size) -> Bool {
  claim result == @is_ours(chars, words, at)

  prove every first in 0..=at {
    every end in at + 1..=words.size {
      if @is_name(chars, words[first..end]) {
        is_indexed(@positions, prose.key_at(chars, words[at]), at - first, end - at - 1)
      }
    }
  } by {
    prose.term_splits(prose.keys_at(chars, words[first..end]))
  }

  positions = @positions.get(prose.key(chars, words[at])) else return false
  positions.any(position => {
    position.before <= at
      and at + position.after < words.size
      and @has(chars, words[at - position.before..=at + position.after])
  })
}

pub spec fn OwnNames.is_ours(self, chars: [Char], words: [Span], at: Int) -> Bool {
  any first in 0..=at {
    any end in at + 1..=words.size { @is_name(chars, words[first..end]) }
  }
}

spec fn OwnNames.is_name(self, chars: [Char], words: [Span]) -> Bool {
  (every at in 1..words.size { joins.is_join(chars, words[at - 1], words[at]) })
    and any term in @terms { term == prose.keys_at(chars, words).join(" ") }
}

fn OwnNames.has(self, chars: [Char], words: [Span]) -> Bool {
  claim result == @is_name(chars, words)

  for at in 1..words.size {
    if not joins.are_joined(chars, words[at - 1], words[at]) { return false }
  }

  @terms.has(prose.term_of(chars, words))
}
