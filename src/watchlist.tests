import ./clearance
import ./desk { Desk }
import ./fixtures { proposal }
import ./leftovers { Finder }
import ./source { Source, Span }

// The text is from another program if it's no client's.
fn watching(text: Str, watched: [Str], client: Text? = "Acme") -> Desk {
  lexicon = Lexicon.learn([
    if client is some(name) { proposal(name, text) } else { proposal("Acme", "We") },
    proposal("Birch", "We ask Sam Lee to plan a van."),
  ])

  var desk = Desk.new(Source { ..Source.outside(text), client }, lexicon)
  for key in watched { desk.draft.set_watched(key, true) }
  desk
}

test "a watched word is lit in any case, but not in another form" {
  var desk = watching("Lorry or lor\u{ad}ry's lorries", ["lorry"], each<Text?>("Acme", none))
  expect desk.leftovers() == ["Lorry*", "lor\u{ad}ry*"]
  expect clearance.clear(edit desk.finder, desk.draft) is none
  desk.draft.set_watched("lorry", false)
  expect desk.leftovers().is_empty()
  desk.draft.set_watched("lorries", true)
  expect desk.leftovers() == ["lorries*"]
}

test "it isn't lit where it was typed, approved or borrowed from this client" {
  var desk = watching("We wash a lorry.", ["lorry"])
  desk.draft.approve(desk.span("lorry"))
  desk.draft.write(Span.at(0), "A lorry. ")
  expect desk.leftovers().is_empty()
  var own = watching("We wash a lorry.", ["lorry"], " NOVA")
  expect own.leftovers().is_empty()
}

test "it leaves other leftovers as they are, and isn't joined to one beside it" {
  var desk = watching("We wash Stoke-on-Trent, a Crane Wharf crane hook", ["crane", "hook", "on"])
  expect desk.leftovers() == ["Stoke-on-Trent", "Crane Wharf", "crane*", "hook*"]
}

test "a slip doesn't put it out, and replacing it does" {
  (part, typed, lit) = each<(Str, Str, List<Text>)>(
    ("y", "", ["lorr*"]),
    (".", "x.", ["lorryx*"]),
    (" l", "l", ["alorry*"]),
    ("y", "ies", []),
    ("lorry", "lorry", []),
  )

  var desk = watching("We wash a lorry.", ["lorry"])
  desk.retype(part, typed)
  expect desk.leftovers() == lit
}

test "a word that's shortened or added to until it's a watched one is lit, unless it's replaced" {
  var desk = watching("We wash tankers, a hook and lorries.", ["tanker", "hooks", "lorry"])
  desk.retype("s,", ",")
  desk.retype(" and", "s and")
  desk.retype("ies", "y")
  expect desk.leftovers() == ["tanker*", "hooks*"]
}

test "an address with a watched word is one leftover, while any part is as it was" {
  var desk = watching("Ask mary-jane@hire.example", [each("mary", "jane@hire.example")], none)
  expect desk.leftovers() == ["mary-jane@hire.example*"]
  desk.retype("jane@hire", "lou@nova")
  desk.retype("mary", "di")
  expect desk.leftovers() == ["di-lou@nova.example*"]
  desk.retype("example", "test")
  expect desk.leftovers().is_empty()
}

test "a watched word that I type doesn't light the address that it's joined to" {
  var desk = watching("See hire.example", ["lorry"], none)
  desk.retype(" ", " lorry-")
  expect desk.leftovers().is_empty()
}

test "a watched word lights nothing once every client has it, and nor does our own name" {
  var desk = watching("We ask Sam Lee to wash a van.", ["van", "sam", "wash"])
  desk.retype(".", "x.")
  expect desk.leftovers() == ["wash*"]
}

const busy = "A crane at Crane Wharf, Stoke-on-Trent: ask Sam Lee, mary-jane@hire.example/crane,\nor 48 one-off"

table Typed | text: Str {
  letter    | "e"
  space     | " "
  hyphen    | "-"
  dot       | "."
  line      | "\n"
  nothing   | ""
}

type Move = write(Typed) | borrow(is_outside: Bool, from: u8) | approve | watch
type Moves = List<(Move, u8, u8)> where it.size <= 30

test "whatever is watched, every other leftover is as it would be with no word watched" (
  moves: Moves,
) {
  var desk = watching(busy, ["crane", "ask", "on", "off"])
  outside =
    desk.draft.add_source(Source.outside(busy.replace("mary", "lou").replace("hire", "van")))
  for (move, place, size) in moves {
    start = place % (desk.draft.glyphs.size + 1)
    span = Span { start, end: min(start + size % 8, desk.draft.glyphs.size) }
    match move {
      :write(typed) => desk.draft.write(span, typed.text)
      :borrow(is_outside, from) => {
        passage = Span { start: from % 70, end: from % 70 + size % 24 }
        desk.draft.borrow(span, if is_outside { outside } else { 0 }, passage)
      }
      :approve => desk.draft.approve(span)
      :watch => if prose.word_at(desk.draft.chars(), start) is some(word) {
        key = prose.key(desk.draft.chars(), word)
        desk.draft.set_watched(key, not desk.draft.watched.has(key))
      }
    }

    found = desk.finder.find(desk.draft)
    var plain = copy desk
    for key in desk.draft.watched { plain.draft.set_watched(key, false) }
    expect found.filter(leftover => not leftover.detail.is_watched)
      == plain.finder.find(plain.draft)
    for at in 1..found.size { expect found[at - 1].span.end < found[at].span.start }

    // Nothing is left behind from the words that were watched before.
    var fresh = Finder.new(desk.finder.lexicon.value)
    expect fresh.find(desk.draft) == found
  }
}
