// The names that are our own, such as the firm's and its people's. These are never lit.
import ./archive { Proposal }
import ./details
import ./lexicon { Lexicon }
import ./prose
import ./source { Source, Span }

// Where a word is in a name, by how many words come before it and after it.
data Position { before: Size, after: Size }

pub type OwnNames {
  pub readonly terms: Set<Text> = Set(),
  positions: Map<Text, Set<Position>> = Map(),
}

pub fn OwnNames.empty() -> OwnNames { OwnNames {} }

// A name is our own if every client's proposals have it standing by itself. What counts as a name
// depends on how words are written elsewhere, so the lexicon must have all of its words by now.
pub fn OwnNames.learn(proposals: [Proposal], lexicon: Lexicon) -> OwnNames {
  claim every term: Text {
    result.terms.has(term)
      == (lexicon.clients.size > 0 and every vocabulary in lexicon.clients {
        stands_alone(term, vocabulary.client, proposals, lexicon)
      })
  }

  var terms = Set<Text>()
  for at, vocabulary in lexicon.clients {
    invariant every term: Text {
      terms.has(term)
        == (at > 0 and every earlier in lexicon.clients[..at] {
          stands_alone(term, earlier.client, proposals, lexicon)
        })
    }

    var found = Set<Text>()
    for read_count, proposal in proposals {
      invariant every term: Text {
        found.has(term) == stands_alone(term, vocabulary.client, proposals[..read_count], lexicon)
      }

      if proposal.client != vocabulary.client { continue }

      // This saves reading most of a large folder a second time.
      if at > 0 and found.has_all(terms) { break }
      found.extend(names_in(proposal, lexicon))
    }

    terms = if at == 0 { found } else { terms.intersection(found) }
  }

  var positions = Map<Text, Set<Position>>()
  for term in terms {
    keys = term.split(' ').list()
    for at, key in keys {
      positions.get_or_insert(key, Set()).add(Position { before: at, after: keys.size - 1 - at })
    }
  }

  OwnNames { terms, positions }
}

// Whether one of the client's proposals has the term as a name that stands by itself.
spec fn stands_alone(term: Str, client: Str, proposals: [Proposal], lexicon: Lexicon) -> Bool {
  any proposal in proposals {
    proposal.client == client
      and names_in(proposal, lexicon) returns _
      and names_in(proposal, lexicon).has(term)
  }
}

fn names_in(proposal: Proposal, lexicon: Lexicon) -> List<Text> {
  details.standalone_names(Source.of(proposal), lexicon)
}

// Whether `words[at]` is all or part of one of our names, given the words around it.
pub fn OwnNames.covers(self, chars: [Char], words: [Span], at: Size) -> Bool {
  positions = @positions.get(prose.key(chars, words[at])) else return false
  positions.any(position => {
    position.before <= at
      and at + position.after < words.size
      and @has(chars, words[at - position.before..=at + position.after])
  })
}

fn OwnNames.has(self, chars: [Char], words: [Span]) -> Bool {
  for at in 1..words.size {
    if not prose.are_joined(chars, words[at - 1], words[at]) { return false }
  }

  @terms.has(prose.term(chars, Span { start: words[0].start, end: words[words.size - 1].end }))
}
