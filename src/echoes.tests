// What's suspect in text from another program. Its addresses are in addresses.tests.
import ./fixtures { details_of, learned, proposal }
import ./source { Source }

test "outside text isn't lit for echoing the new client's own proposals" {
  text = "We open in Leeds."
  expect details_of(Source.outside(text), text, " ACME dairy ").is_empty()
}

test "outside text is lit only where it echoes an earlier client" {
  pasted = Source.outside("See Brightline in Hull, or Greater Leeds, for £5 or £6.")
  expect details_of(pasted, "We are Brightline, in Leeds, for £5.", "Harbor")
    == ["Greater Leeds", "£5"]
}

test "a word of an earlier client's name is lit in outside text too" {
  text = "We are in your dairy, at acme."
  expect details_of(Source.outside(text), text, "Harbor") == ["dairy", "acme"]
}

test "a pasted name of shared words goes unlit beside another shared word, unless that's ours" {
  ours = "We are Brightline, in a new house on your street."
  lexicon = learned([("Acme", "We go to New Street. {ours}"), ("Birch", ours)])
  expect details.find(Source.outside("at New Street Brightline"), lexicon, "Nova").size == 1
  expect details.find(Source.outside("at New Street House"), lexicon, "Nova").is_empty()
}

table Token | text: Str {
  acme      | "acme"
  dairy     | "dairy"
  opener    | "Dairy"
  birch     | "birch"
  van       | "van"
  vans      | "vans"
  leeds     | "Leeds"
  number    | "48"
  common    | "the"
  stop      | "."
}

type Tokens = List<Token> where it.size <= 8

fn text_of(tokens: [Token]) -> Text { tokens.map(token => token.text).join(" ") }

test "what's lit if a proposal is borrowed is lit if it's pasted from another program" (
  acme: Tokens,
  birch: Tokens,
) {
  lexicon = learned([("Acme Dairy", text_of(acme)), ("Birch", text_of(birch))])
  pasted = details.find(Source.outside(text_of(acme)), lexicon, "Harbor")
  for borrowed in details.find(
    Source.of(proposal("Acme Dairy", text_of(acme))),
    lexicon,
    "Harbor",
  ) {
    span = borrowed.span
    expect pasted.any(each => each.span.start <= span.start and span.end <= each.span.end)
  }
}
