import ./fixtures { learned }

test "a term is shared if any proposal of each client has it, in any case" {
  lexicon =
    learned([("A", "Our Project Manager"), ("B", "Hello"), ("B", "a senior project\nmanager.")])
  expect lexicon.is_shared_by_all("project manager") and lexicon.is_shared_by_all("manager")
  expect lexicon.users("our project") == ["A"] and lexicon.users("hello") == ["B"]
}

test "a phrase doesn't match part of a word, or run from one proposal into the next" {
  lexicon = learned([("A", "york renew york new"), ("A", "york")])
  expect lexicon.users("new york").is_empty() and lexicon.users("york new") == ["A"]
}

test "it learns how a word is written" {
  lexicon = learned([("A", "Training is in Bath. Take a bath."), ("B", "Training")])
  expect lexicon.usage("bath")
    == Usage { count: 2, client_count: 1, is_name: true, is_ever_lower: true }
  expect lexicon.usage("training") == Usage { count: 2, client_count: 2 }
}

type Client = acme | birch | cobalt
type Token = new | york | renew

test "a term is shared just when a plain search finds it for each client" (
  proposals: List<(Client, List<Token>)>,
  first: Token,
  second: Token?,
) {
  wanted: List<Token> = if second is some(next) { [first, next] } else { [first] }
  lexicon = Lexicon.learn(proposals.map(((client, tokens)) => Proposal {
    client: client.name,
    title: "bid.txt",
    text: tokens.map(token => token.name.upper_ascii()).join(", "),
  }))

  is_everywhere = proposals.all(((client, _)) => proposals.any(((other, tokens)) => {
    other == client and List
      .filled_by(tokens.size, at => at)
      .any(at => { tokens[at..].first_items(wanted.size) == wanted })
  }))

  expect lexicon.is_shared_by_all(wanted.map(token => token.name).join(" ")) == is_everywhere
}
