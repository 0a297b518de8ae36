// Why looking a term up agrees with the proposals that were learned from.
part of lexicon

// What a proposal with these keys adds to a vocabulary's running text, apart from its line's end.
spec fn running(keys: [[u8]]) -> [u8] { keys.flat_map(key => [' '] + key) }

spec fn Vocabulary.has_read(self, proposal: Proposal) -> Bool {
  (every key in keys_in(proposal) { @has_word(key) })
    and @running_text.bytes.contains(running(keys_in(proposal)) + [' '])
}

// Whether the vocabulary has all that its client's proposals have, and no other word.
spec fn Vocabulary.is_learned(self, proposals: [Proposal]) -> Bool {
  (every proposal in proposals {
    if client_key(proposal.client) == client_key(@client) { @has_read(proposal) }
  })
    and every word in @words {
      any proposal in proposals {
        client_key(proposal.client) == client_key(@client) and keys_in(proposal).has(word)
      }
    }
}

// Whether there's just one vocabulary for each client.
spec fn are_learned(clients: [Vocabulary], proposals: [Proposal]) -> Bool {
  (every vocabulary in clients { vocabulary.is_learned(proposals) })
    and (every vocabulary in clients {
      any each in proposals { client_key(each.client) == client_key(vocabulary.client) }
    })
    and (every each in proposals {
      any vocabulary in clients { client_key(each.client) == client_key(vocabulary.client) }
    })
    and every later in 0..clients.size {
      every earlier in 0..later {
        client_key(clients[earlier].client) != client_key(clients[later].client)
      }
    }
}

proof fn reads_one_more(before: Vocabulary, after: Vocabulary, proposals: [Proposal]) {
  require proposals.size > 0, before.is_learned(proposals[..proposals.size - 1])

  spec keys = keys_in(proposals[proposals.size - 1])

  require after.client == before.client
  require client_key(after.client) == client_key(proposals[proposals.size - 1].client)
  require after.running_text == before.running_text.bytes + running(keys) + [' ', '\n']
  require every key: Text {
    after.words.has(key) == (before.words.has(key) or keys.has(key))
  }

  require every key in keys { after.has_word(key) }

  claim after.is_learned(proposals)
}

proof fn running_is_joined(keys: [[u8]]) {
  require keys.size > 0
  claim running(keys) == [' '] + keys.join(" ")
  decreases keys.size

  if keys.size > 1 { running_is_joined(keys[..keys.size - 1]) }
}

proof fn lists_a_stretch(vocabulary: Vocabulary, proposal: Proposal, start: Int, end: Int) {
  spec keys = keys_in(proposal)

  require vocabulary.has_read(proposal), 0 <= start < end <= keys.size

  claim vocabulary.lists(keys[start..end].join(" "))

  running_is_joined(keys[start..end])
  prove running(keys) == running(keys[..start]) + running(keys[start..end]) + running(keys[end..])
}

proof fn lists_a_mention(vocabulary: Vocabulary, proposal: Proposal, term: [u8]) {
  require vocabulary.has_read(proposal), mentions(proposal, term)
  claim vocabulary.lists(term)

  spec keys = keys_in(proposal)
  prove every start in 0..keys.size {
    every end in start + 1..=keys.size { vocabulary.lists(keys[start..end].join(" ")) }
  } by {
    lists_a_stretch(vocabulary, proposal, start, end)
  }
}

proof fn all_list(clients: [Vocabulary], proposals: [Proposal], term: [u8]) {
  require are_learned(clients, proposals), is_in_every_client(term, proposals)
  claim every vocabulary in clients { vocabulary.lists(term) }

  prove every vocabulary in clients {
    every proposal in proposals {
      if client_key(proposal.client) == client_key(vocabulary.client) and mentions(proposal, term) {
        vocabulary.lists(term)
      }
    }
  } by {
    lists_a_mention(vocabulary, proposal, term)
  }
}

proof fn mentions_its_word(proposal: Proposal, key: [u8]) {
  require keys_in(proposal).has(key)
  claim mentions(proposal, key)

  if keys_in(proposal).find(key) is some(at) {
    prove keys_in(proposal)[at..at + 1].join(" ") == key
  }
}

proof fn all_mention(clients: [Vocabulary], proposals: [Proposal], key: [u8]) {
  require are_learned(clients, proposals), every vocabulary in clients { vocabulary.has_word(key) }
  claim is_in_every_client(key, proposals)

  prove every proposal in proposals {
    if keys_in(proposal).has(key) { mentions(proposal, key) }
  } by {
    mentions_its_word(proposal, key)
  }
}
