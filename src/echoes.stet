// What's suspect in text that was pasted from another program. Nobody knows whose that text is, so
// it's only suspect where it echoes a past proposal.
import ./addresses { Address }
import ./archive
import ./details { Detail }
import ./lexicon { Lexicon }
import ./prose
import ./sentences { Word }
import ./source { Span }

// Returns what's suspect of a pasted text's details. That's all of one that has an echo in it. Of
// any other, it's just the addresses that have an echo as a part, and nothing beside them.
pub fn among(
  possible: [Detail],
  chars: [Char],
  words: [Word],
  all_addresses: [Address],
  lexicon: Lexicon,
  new_client: Str,
) -> List<Detail> {
  proved require details.are_in_order(chars, possible)
  proved require addresses.are_in_order(chars, all_addresses)
  proved require prose.are_words(chars, words.map(word => word.span))
  claim details.are_in_order(chars, result)
  claim every each in result {
    any detail in possible { detail.span.holds(each.span) }
  }

  claim every detail in possible { keeps_echoes(result, detail, words, lexicon, new_client) }

  echoing_addresses =
    all_addresses.filter(address => has_echoing_part(chars, address, lexicon, new_client))
  var found = List<Detail>()
  for at, detail in possible {
    invariant details.are_in_order(chars, found)
    invariant every each in found { at > 0 and each.span.end <= possible[at - 1].span.end }
    invariant every each in found {
      any whole in possible { whole.span.holds(each.span) }
    }

    invariant every done in possible[..at] { keeps_echoes(found, done, words, lexicon, new_client) }

    if has_echo(sentences.words_in(words, detail.span), all_addresses, lexicon, new_client) {
      found.push(detail)
    } else {
      found.extend(cut_to(chars, echoing_addresses, detail.span))
    }
  }

  found
}

// Whether `kept` has each of the detail's words that another client uses, unless every client does.
spec fn keeps_echoes(
  kept: [Detail],
  detail: Detail,
  words: [Word],
  lexicon: Lexicon,
  new_client: Str,
) -> Bool {
  every word in words {
    if detail.span.holds(word.span)
        and is_used_by_another(word.key, lexicon, new_client)
        and not lexicon.all_have_word(word.key) {
      any each in kept { each.span.holds(word.span) }
    }
  }
}

pub spec fn is_used_by_another(key: [u8], lexicon: Lexicon, new_client: Str) -> Bool {
  any user in lexicon.clients {
    user.has_word(key) and details.differ(user.client, new_client)
  }
}

// An echo is something that an earlier client uses, but not every client.
fn is_echo(users: [Text], lexicon: Lexicon, new_client: Str) -> Bool {
  users.size < lexicon.clients.size
    and users.any(client => not archive.is_same_client(client, new_client))
}

// Whether one of a detail's words is an echo, or a run of them from one edge to another is.
fn has_echo(words: [Word], all_addresses: [Address], lexicon: Lexicon, new_client: Str) -> Bool {
  claim every word in words {
    if is_used_by_another(word.key, lexicon, new_client) and not lexicon.all_have_word(word.key) {
      result
    }
  }

  for word in words {
    if is_echoing_word(word.key, lexicon, new_client) { return true }
  }

  edges = edges_of(words, all_addresses)
  for at, start in edges {
    for end in edges[at + 1..] {
      users = lexicon.users(words[start..end].map(word => word.key).join(" "))
      if users.is_empty() { break }
      if is_echo(users, lexicon, new_client) { return true }
    }
  }

  false
}

fn is_echoing_word(key: Str, lexicon: Lexicon, new_client: Str) -> Bool {
  claim if not key.has(' ') and is_used_by_another(key, lexicon, new_client) {
    result == not lexicon.all_have_word(key)
  }

  is_echo(lexicon.users(key), lexicon, new_client)
}

// Where a name could begin or end among a detail's words. That's at the detail's own ends, and on
// each side of a word that may open a sentence or is in an address, which may be no part of it.
fn edges_of(words: [Word], all_addresses: [Address]) -> List<Int> {
  is_loose = words.map(word => {
    word.opening is not :absent or addresses.find_at(all_addresses, word.span.start) is not none
  })

  List.filled_by(words.size + 1, at => at).filter(at => {
    at == 0 or at == words.size or is_loose[at - 1] or is_loose[at]
  })
}

// An address's ending doesn't count, and nor does an address that every client has.
fn has_echoing_part(chars: [Char], address: Address, lexicon: Lexicon, new_client: Str) -> Bool {
  not lexicon.is_shared_by_all(prose.term(chars, address))
    and addresses.parts_before_ending(chars, address)
      .any(part => { is_echo(lexicon.part_users(part), lexicon, new_client) })
}

// As much of each of these addresses, which are in order, as lies in `span`.
fn cut_to(chars: [Char], some_addresses: [Address], span: Span) -> List<Detail> {
  proved require prose.is_whole_words(chars, span) and addresses.are_in_order(chars, some_addresses)
  claim details.are_in_order(chars, result) and every detail in result { span.holds(detail.span) }

  addresses.overlapping(some_addresses, span).map(address => Detail {
    span: Span { start: max(address.start, span.start), end: min(address.end, span.end) },
    kind: :name,
  })
}
