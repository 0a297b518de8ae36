// Which terms are suspect, by who uses them. Names, figures, addresses and pasted text have files
// of their own.
import ./fixtures { details_in, details_of, learned, plain_bid, proposal }

test "a term that every client has is left alone, unless it's part of a longer name" {
  expect details_in("We are BRIGHTLINE, in 2026, with a New Project.").is_empty()
  expect details_in("We are on New Street.") == ["New Street"]
}

test "a name isn't lit by itself if every client has the ordinary word" {
  expect details_in("We met Will, and Will Jones.") == ["Will Jones"]
}

test "an ordinary word is lit if only one client uses it, and often or in its name" {
  expect details_in("A tanker, a tanker, a tanker, a van, a van, a dairy.")
    == ["tanker", "tanker", "tanker", "dairy"]
  expect details_in("A plan, a plan, a plan, because because because.").is_empty()
}

test "a name that several clients use is lit, but their ordinary words aren't" {
  text = "A tanker, a tanker, a tanker, a van, some vans, some vans, in Leeds."
  lexicon = Lexicon.learn([
    proposal("Acme Dairy", text),
    proposal("Birch", "A tanker, some vans, in Leeds."),
    proposal("Cobalt", plain_bid),
  ])

  source = Source.of(proposal("Acme Dairy", text))
  expect find(source, lexicon, "Harbor").map(each => each.span.text_in(source.chars)) == ["Leeds"]
}

test "a word and its plural count together" {
  expect details_in("A tanker, a tanker, some tankers, a van, some vans.")
    == ["tanker", "tanker", "tankers"]
}

test "another client's plural doesn't count" {
  acme = proposal("Acme", "a garden")
  lexicon = Lexicon.learn([acme, proposal("Birch", "gardens, gardens")])
  expect find(Source.of(acme), lexicon, "Harbor").is_empty()
}

test "the new client's own proposals have no leftovers" {
  text = "We open in Leeds."
  expect details_of(Source.of(proposal("Acme Dairy", text)), text, "acme dairy").is_empty()
}

test "a client whose name only resembles the new client's is another client" {
  text = "We open in Leeds."
  new_client = each("Acme", "Dairy", "Acme Dairy North", "AcmeDairy", "Acme Diary", "Acmé Dairy")
  source = each(Source.of(proposal("Acme Dairy", text)), Source.outside(text))
  expect details_of(source, text, new_client) == ["Leeds"]
}

test "details are in order, and don't overlap" (text: Text) {
  source = Source.of(proposal("Acme Dairy", text))
  var end = 0
  for detail in find(source, Lexicon.learn([proposal("Birch", plain_bid)]), "Harbor") {
    expect end <= detail.span.start < detail.span.end <= source.chars.size
    end = detail.span.end
  }
}

test "an ordinary word is lit just when it's one client's, three times with its other form" {
  (word, other_form) = each(("van", "vans"), ("vans", "van"))
  (count, other_count) = (each(1..=3), each(0..=2))
  (birch_count, birch_other_count) = (each(0..=1), each(0..=2))
  acme = List.filled(count, word) + List.filled(other_count, other_form)
  birch = List.filled(birch_count, word) + List.filled(birch_other_count, other_form)

  source = Source.of(proposal("Acme Dairy", word))
  lexicon = learned([("Acme Dairy", acme.join(" ")), ("Birch", birch.join(" "))])
  is_lit = not find(source, lexicon, "Harbor").is_empty()
  own_count = count + if birch_other_count == 0 { other_count } else { 0 }
  expect is_lit == (birch_count == 0 and own_count >= 3)
}
