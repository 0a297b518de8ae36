// What's learned from the past proposals: which clients use which terms, and how words are written.
// A term is one or more words, in the form that `prose.term` gives.
import ./archive { Proposal }
import ./own_names { OwnNames }
import ./prose

// How a word is used across all of the proposals.
pub data Usage {
  count: Int = 0,
  client_count: Int = 0,
  // It has a capital somewhere that it needn't have one.
  is_name: Bool = false,
  is_ever_lower: Bool = false,
}

pub type Vocabulary {
  pub readonly client: Text,
  words: Set<Text> = Set(),
  // Each proposal's words in order, on a line of its own, with a space on both sides of every word.
  running_text: Text = "",
}

// Whether the term is in any of this client's proposals.
pub fn Vocabulary.has(self, term: Str) -> Bool {
  if not term.has(' ') { return @words.has(term) }
  term.split(' ').all(word => @words.has(word)) and @running_text.contains(" {term} ")
}

pub type Lexicon {
  pub readonly clients: List<Vocabulary> = [],
  pub readonly own_names: OwnNames = OwnNames.empty(),
  usages: Map<Text, Usage> = Map(),
}

pub fn Lexicon.learn(proposals: [Proposal]) -> Lexicon {
  var lexicon = Lexicon {}
  for proposal in proposals {
    at = lexicon.clients.find_where(known => known.client == proposal.client) else {
      lexicon.clients.push(Vocabulary { client: proposal.client })
      lexicon.clients.size - 1
    }

    edit vocabulary = lexicon.clients[at]
    for word in prose.read_words(proposal.text.char_list()) {
      vocabulary.running_text.add(" {word.key}")
      edit usage = lexicon.usages.get_or_insert(word.key, Usage {})
      usage.count += 1
      if vocabulary.words.add(word.key) { usage.client_count += 1 }
      if word.is_lower {
        usage.is_ever_lower = true
      } else if not word.is_opening {
        usage.is_name = true
      }
    }

    vocabulary.running_text.add(" \n")
  }

  lexicon.own_names = OwnNames.learn(proposals, lexicon)
  lexicon
}

pub fn Lexicon.usage(self, word: Str) -> Usage { @usages.get(word) else Usage {} }

pub fn Lexicon.is_shared_by_all(self, term: Str) -> Bool {
  claim result == every client in @clients { client.has(term) }

  @clients.all(client => client.has(term))
}

// The clients whose proposals have the term.
pub fn Lexicon.users(self, term: Str) -> List<Text> {
  @clients.filter_map(vocabulary => if vocabulary.has(term) { vocabulary.client } else { none })
}
