import ./fixtures { details_in, details_of, plain_bid, proposal }

test "names and places" {
  expect details_in("We will meet Dr. Priya O'Neil in Stoke-on-Trent.")
    == ["Dr. Priya O'Neil", "Stoke-on-Trent"]
  expect details_in("In New York, Ware & Sons use iPads. Leeds too.")
    == ["New York", "Ware & Sons", "iPads", "Leeds"]
  expect details_in("We cover Acme's sites in 東京, e.g. at acme.example")
    == ["Acme", "東京", "acme.example"]
  expect details_in("For Priya\nLeeds") == ["Priya", "Leeds"]
}

test "no common word is joined to a name that may end its sentence, but a title keeps it" {
  for common in english.common_words {
    word = common[..1].upper_ascii() + common[1..]
    for name in ["Park St", "Route B", "B"] {
      expect details_in("We are in {name}. {word} we are")[0] == name
    }

    if common != "i" and common != "may" {
      expect details_in("We are with Mr. {word} Jones") == ["Mr. {word} Jones"]
    }
  }
}

test "after a full stop that may end a sentence, a word is judged by itself if it's ordinary" {
  expect details_in("We are on Park St. Plan the day.") == ["Park St"]
  expect details_in("We are with K. Than.") == ["K", "Than"]
  expect details_in("We are with J. A. Plan, in St. Albans.") == ["J. A. Plan", "St. Albans"]
}

test "hyphens don't carry a name over a line break" {
  expect details_in("We are in Stoke-\non-Trent.") == ["Stoke", "Trent"]
}

test "figures and dates" {
  expect details_in("It's £1.2 million, or 12% by 14 March 2026.")
    == ["£1.2 million", "12%", "14 March 2026"]
  expect details_in("We have forty-two vans at LS1 4AP, and may add one.")
    == ["forty-two", "LS1 4AP"]
  expect details_in("7. We need 7.") == ["7"]
}

test "a currency sign or a percent sign is a figure by itself, or with a word" {
  sign = each("$", "€", "£", "%")
  expect details_in("{sign}") == [sign] and details_in("We pay in {sign}k.") == ["{sign}k"]
}

test "a number that opens a sentence is a figure, unless it numbers a list" {
  expect details_in("12 are in.\n\n13) we are\n\n450. We are") == ["12", "450"]
}

test "a number inside a line doesn't number a list" {
  expect details_in("We start on Sept. 14. We are at no. 42.") == ["Sept", "14", "42"]
  expect details_in("## We have (57)\n\n| (63) | (64) |") == ["57", "63", "64"]
  expect details_in("## 2. We are\n\n  - (3) we are\n**4.** We are").is_empty()
}

test "the invisible mark in an emoji isn't a name" {
  expect details_in("We are \u{2714}\u{fe0f} in Leeds \u{26a0}\u{fe0f}") == ["Leeds"]
}

test "a # only makes a heading at the start of a line" {
  expect details_in("We are # in Over.") == ["Over"] and details_in("# We are in Over").is_empty()
}

test "a term that every client has is left alone, unless it's part of a longer name" {
  expect details_in("We are BRIGHTLINE, in 2026, with a New Project.").is_empty()
  expect details_in("We are on New Street.") == ["New Street"]
}

test "a name isn't lit by itself if every client has the ordinary word" {
  expect details_in("We met Will, and Will Jones.") == ["Will Jones"]
}

test "a capital that opens a sentence or is in a heading needs other evidence" {
  expect details_in("# Our Routes\nDrivers know routes. However, drivers vary.").is_empty()
  expect details_in("Reading comes first. We are reading up on Reading.")
    == ["Reading", "reading", "Reading"]
  expect details_in("Bath is first. We take Bath.") == ["Bath", "Bath"]
}

test "an ordinary word is lit if only one client uses it, and often or in its name" {
  expect details_in("A tanker, a tanker, a tanker, a van, a van, a dairy.")
    == ["tanker", "tanker", "tanker", "dairy"]
  expect details_in("A plan, a plan, a plan, because because because.").is_empty()
}

test "a word of the client's name is a name where it opens a sentence" {
  expect details_in("Dairy Leeds is a dairy.") == ["Dairy Leeds", "dairy"]
}

test "a name that several clients use is lit, but their ordinary words aren't" {
  text = "A tanker, a tanker, a tanker, a van, some vans, some vans, in Leeds."
  lexicon = Lexicon.learn([
    proposal("Acme Dairy", text),
    proposal("Birch", "A tanker, some vans, in Leeds."),
    proposal("Cobalt", plain_bid),
  ])

  source = Source.of(proposal("Acme Dairy", text))
  expect find(source, lexicon, "Harbor").map(each => each.span.text_in(source.chars)) == ["Leeds"]
}

test "a word and its plural count together" {
  expect details_in("A tanker, a tanker, some tankers, a van, some vans.")
    == ["tanker", "tanker", "tankers"]
}

test "another client's plural doesn't count" {
  acme = proposal("Acme", "a garden")
  lexicon = Lexicon.learn([acme, proposal("Birch", "gardens, gardens")])
  expect find(Source.of(acme), lexicon, "Harbor").is_empty()
}

test "the new client's own proposals have no leftovers" {
  text = "We open in Leeds."
  expect details_of(Source.of(proposal("Acme Dairy", text)), text, "acme dairy").is_empty()
}

test "a client whose name only resembles the new client's is another client" {
  text = "We open in Leeds."
  new_client = each("Acme", "Dairy", "Acme Dairy North", "AcmeDairy", "Acme Diary", "Acmé Dairy")
  source = each(Source.of(proposal("Acme Dairy", text)), Source.outside(text))
  expect details_of(source, text, new_client) == ["Leeds"]
}

test "outside text isn't lit for echoing the new client's own proposals" {
  text = "We open in Leeds."
  expect details_of(Source.outside(text), text, " ACME dairy ").is_empty()
}

test "outside text is lit only where it echoes an earlier client" {
  pasted = Source.outside("See Brightline in Hull, or Greater Leeds, for £5 or £6.")
  expect details_of(pasted, "We are Brightline, in Leeds, for £5.", "Harbor")
    == ["Greater Leeds", "£5"]
}

test "a word of an earlier client's name is lit in outside text too" {
  text = "We are in your dairy, at acme."
  expect details_of(Source.outside(text), text, "Harbor") == ["dairy", "acme"]
}

test "details are in order, and don't overlap" (text: Text) {
  source = Source.of(proposal("Acme Dairy", text))
  var end = 0
  for detail in find(source, Lexicon.learn([proposal("Birch", plain_bid)]), "Harbor") {
    expect end <= detail.span.start < detail.span.end <= source.chars.size
    end = detail.span.end
  }
}

table Token | text: Str {
  acme      | "acme"
  dairy     | "dairy"
  opener    | "Dairy"
  birch     | "birch"
  van       | "van"
  vans      | "vans"
  leeds     | "Leeds"
  number    | "48"
  common    | "the"
  stop      | "."
}

type Tokens = List<Token> where it.size <= 8

fn text_of(tokens: [Token]) -> Text { tokens.map(token => token.text).join(" ") }

fn lexicon_of(acme: [Token], birch: [Token]) -> Lexicon {
  Lexicon.learn([proposal("Acme Dairy", text_of(acme)), proposal("Birch", text_of(birch))])
}

test "what's lit if a proposal is borrowed is lit if it's pasted from another program" (
  acme: Tokens,
  birch: Tokens,
) {
  lexicon = lexicon_of(acme, birch)
  pasted = find(Source.outside(text_of(acme)), lexicon, "Harbor")
  for borrowed in find(Source.of(proposal("Acme Dairy", text_of(acme))), lexicon, "Harbor") {
    span = borrowed.span
    expect pasted.any(each => each.span.start <= span.start and span.end <= each.span.end)
  }
}

test "an ordinary word is lit just when it's one client's, three times with its other form" {
  (word, other_form) = each((Token.van, Token.vans), (Token.vans, Token.van))
  (count, other_count) = (each(1..=3), each(0..=2))
  (birch_count, birch_other_count) = (each(0..=1), each(0..=2))
  acme = List.filled(count, word) + List.filled(other_count, other_form)
  birch = List.filled(birch_count, word) + List.filled(birch_other_count, other_form)

  source = Source.of(proposal("Acme Dairy", word.text))
  is_lit = not find(source, lexicon_of(acme, birch), "Harbor").is_empty()
  own_count = count + if birch_other_count == 0 { other_count } else { 0 }
  expect is_lit == (birch_count == 0 and own_count >= 3)
}

const tens: List<Text> = [
  "twenty", "thirty", "forty", "fifty", "sixty", "seventy", "eighty", "ninety",
]

const multiples: List<Text> = ["dozen", "hundred", "thousand", "million", "billion"]

// What's between two words, and whether "one" is a figure after a ten, and before a multiple.
table Gap     | text: Str  | after_ten: Bool | before_multiple: Bool {
  hyphen      | "-"        | true            | true
  hard_hyphen | "\u{2011}" | true            | true
  hyphen_wrap | "-\n"      | true            | true
  space       | " "        | false           | true
  hard_space  | "\u{a0}"   | false           | true
  wrap        | "\n"       | false           | true
  paragraph   | "\n\n"     | false           | false
  comma       | ", "       | false           | false
  stop        | ". "       | false           | false
  dash        | " - "      | false           | false
  ampersand   | " & "      | false           | false
}

test "beside any number word, one is lit as a digit is if it's in the figure, or else not at all" {
  (gap, is_first) = (each(Gap.all), each(false, true))
  for number in english.number_words {
    text = if is_first { "we are one{gap.text}{number}" } else { "we are {number}{gap.text}one" }
    is_figure = if is_first {
      gap.before_multiple and multiples.has(number)
    } else {
      gap.after_ten and tens.has(number)
    }

    as_digit = details_in(text.replace("one", "111")).map(term => term.replace("111", "one"))
    expect details_in(text) == if is_figure { as_digit } else { [number] }
  }
}

test "the one of a figure is part of it in any case" {
  expect details_in("One million are in. We are Twenty-One, of ONE HUNDRED and one.")
    == ["One million", "Twenty-One", "ONE HUNDRED"]
}
