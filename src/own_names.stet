// The names that are our own, such as the firm's and its people's. These are never lit.
import ./archive { Proposal }
import ./details
import ./lexicon { Lexicon }
import ./prose
import ./source { Source, Span }

// Where a word is in a name, by how many words come before it and after it.
data Position { before: Size, after: Size }

pub type OwnNames { terms: Set<Text> = Set(), positions: Map<Text, Set<Position>> = Map() }

pub fn OwnNames.empty() -> OwnNames { OwnNames {} }

// A name is our own if every client's proposals have it standing by itself. What counts as a name
// depends on how words are written elsewhere, so the lexicon must have all of its words by now.
pub fn OwnNames.learn(proposals: [Proposal], lexicon: Lexicon) -> OwnNames {
  var terms = Set<Text>()
  for at, vocabulary in lexicon.clients {
    var found = Set<Text>()
    for proposal in proposals {
      if proposal.client != vocabulary.client { continue }

      // This saves reading most of a large folder a second time.
      if at > 0 and found.has_all(terms) { break }
      found.extend(details.standalone_names(Source.of(proposal), lexicon))
    }

    terms = if at == 0 { found } else { terms.intersection(found) }
  }

  var positions = Map<Text, Set<Position>>()
  for term in terms {
    keys = term.split(' ').list()
    for at, key in keys {
      positions.get_or_insert(key, Set()).add(Position { before: at, after: keys.size - 1 - at })
    }
  }

  OwnNames { terms, positions }
}

// Whether `words[at]` is all or part of one of our names, given the words around it.
pub fn OwnNames.covers(self, chars: [Char], words: [Span], at: Size) -> Bool {
  positions = @positions.get(prose.key(chars, words[at])) else return false
  positions.any(position => {
    position.before <= at
      and at + position.after < words.size
      and @has(chars, words[at - position.before..=at + position.after])
  })
}

fn OwnNames.has(self, chars: [Char], words: [Span]) -> Bool {
  for at in 1..words.size {
    if not prose.are_joined(chars, words[at - 1], words[at]) { return false }
  }

  @terms.has(prose.term(chars, Span { start: words[0].start, end: words[words.size - 1].end }))
}
