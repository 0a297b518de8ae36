import ./app { App }
import ./archive { Proposal }
import ./bench { Bench, borrowing, ctrl, pasted }
import ./details
import ./fixtures { draft_of, letterhead, letters_with, proposal, thanks }
import ./leftovers { Finder }
import ./lexicon { Lexicon }
import ./paint
import ./saved
import ./source { Source, Span }

// Returns what's marked in Acme's text, when each client also has a proposal that says `ours`.
fn marked_in(text: Str, ours: Str) -> List<Text> {
  acme = proposal("Acme", text)
  lexicon = Lexicon.learn([acme, proposal("Acme", ours), proposal("Birch", ours)])
  source = Source.of(acme)
  details.find(source, lexicon, "Nova").map(detail => detail.span.text_in(source.chars))
}

test "our own name is found whole, even where some of its words wouldn't be taken for names" {
  expect marked_in("First Route & Acme agree.", "We are First Route.") == ["Acme"]
  expect marked_in("# Acme Route One Leeds", "We are Route One.") == ["Acme", "Leeds"]
  expect marked_in("We are Acme Stoke-on-Trent.", "We are in Stoke-on-Trent.") == ["Acme"]
  expect marked_in("We are Acme-brightline-to-Leeds.", "We are Brightline.") == ["Acme", "Leeds"]
}

test "words that a comma or a line break divides aren't one of our names" {
  between = each(", ", "\n")
  text = "{"we are ".repeat(9)}Acme Sam{between}Okafor Leeds."
  expect marked_in(text, "We are Sam Okafor.") == ["Acme Sam", "Okafor Leeds"]
}

test "neither a figure nor the end of a name that opens a sentence is our own" {
  expect marked_in("We start on 30 June.", "We start in 30 days.") == ["30 June"]
  expect marked_in("We are with Jo Okafor.", "Sam Okafor is here.") == ["Jo Okafor"]
}

test "our own name comes first, even inside a client's longer one" {
  expect marked_in("We go to A.J. Brown Street.", "We are A.J. Brown.") == ["Street"]
}

test "our own name is found in whichever of a client's proposals has it by itself" {
  acme = proposal("Acme", "We are Brightline & Acme, with Sam Okafor & Leeds.")
  var proposals: List<Proposal> = [acme]
  for client in ["Acme", "Birch", "Cobalt"] {
    var texts: List<Text> = ["We are in Hull{client}.", "We are Sam Okafor.", "We are Brightline."]
    texts.swap(2, each(0..3))
    for text in texts { proposals.push(proposal(client, text)) }
  }

  source = Source.of(acme)
  marked = details.find(source, Lexicon.learn(proposals), "Nova")
  expect marked.map(detail => detail.span.text_in(source.chars)) == ["Acme", "Leeds"]
}

test "our own name isn't lit with the client's, so it's still there after a replacement" {
  var bench = borrowing(letters_with("Brightline & Acme will plan the routes."))
  expect bench.leftovers() == ["Acme"]
  bench.press("{ctrl('n')}Nova")
  expect bench.text() == "Brightline & Nova will plan the routes.{thanks}"
}

test "what's beside our own name is judged by itself, and other names stay whole" {
  contact = "Contact Brightline about the depot in New Street."
  expect borrowing(letters_with(contact)).leftovers() == ["New Street"]
  workshop = "We met Sam Jones at the Acme Brightline Leeds workshop."
  expect borrowing(letters_with(workshop)).leftovers() == ["Sam Jones", "Acme", "Leeds"]
}

test "a name isn't our own if one client doesn't have it" {
  var past = letters_with("Brightline & Acme will plan the routes.")
  past.proposals.push(proposal("Cobalt", "We thank Sam Okafor."))
  expect borrowing(past).leftovers() == ["Brightline & Acme", "Brightline"]
}

test "two folders whose names differ only in case are one client" {
  var past = letters_with("Brightline & Acme will plan the routes.")
  past.proposals.push(proposal("acme", "Call them back."))
  var bench = borrowing(past)
  expect bench.leftovers() == ["Acme"]
  bench.press(ctrl('e'))
  expect bench.shows("Used by 1 of 2 past clients: Acme")
}

test "our own name isn't lit in outside text, or listed as peculiar" {
  var bench = Bench.new(letters_with("Brightline & Acme will plan the routes."))
  bench.press("{pasted("Ask Sam Okafor & Acme, or Brightline Hull.")}{ctrl('o')}")
  expect bench.leftovers() == ["Acme"] and bench.shows("Peculiar: Acme ")
}

test "our own name isn't marked in an open past proposal, and nor is the next line" {
  var bench = Bench.new(letters_with("{letterhead}\n\nBrightline & Acme agree."), size: (200, 24))
  bench.press("{ctrl('o')}\r")
  marked = bench.frame.runs().flat_map(runs => runs.filter(run => run.style == paint.suspect))
  expect marked.map(run => run.text)
    == ["Priya Nair", "Regional Head", "Fleet Operations", "3 May", "Acme"]
}

test "a saved approval that takes in our own name still covers just its own occurrence" {
  text = "Brightline & Acme met Brightline & Priya."
  draft = saved.decode(
    `{"client":"Nova","pieces":[`
      + `{"content":{"borrowed":{"source":0,"start":0,"end":17}},"is_approved":true},`
      + `{"content":{"borrowed":{"source":0,"start":17,"end":41}},"is_approved":false}],`
      + `"sources":[{"client":"Acme","title":"bid.txt","text":"`
      + text
      + `"}]}`
  )

  bench = Bench { ..Bench.new(), app: App.new(letters_with(text), draft) }
  expect bench.text() == text and bench.leftovers() == ["Priya"]
}

// The model's proposals are runs of capitals, with common words between them.
type Token = sam | okafor | leeds
type Tokens = List<Token> where 1 <= it.size <= 4
data Run { tokens: Tokens, mark: Mark, place: Place }

table Mark  | between: Str {
  space     | " "
  ampersand | " & "
  hyphen    | "-"
}

table Place | before: Str {
  inside    | "We are with "
  sentence  | "We are. "
  cell      | "| we | "
  heading   | "# We are with "
}

fn Run.part(self, start: Size, end: Size) -> Text {
  @tokens[start..end].map(token => token.name.upper_ascii()).join(@mark.between)
}

fn text_of(runs: [Run]) -> Text {
  runs.map(run => "{run.place.before}{run.part(0, run.tokens.size)} too.").join("\n\n")
}

// Every stretch of the run, as its start and its end.
fn Run.stretches(self) -> List<(Size, Size)> {
  var found = List<(Size, Size)>()
  for start in 0..@tokens.size {
    for end in start + 1..=@tokens.size { found.push((start, end)) }
  }

  found
}

fn is_own(tokens: [Token], clients: [List<Run>]) -> Bool {
  clients.all(runs => runs.any(run => run.place is :inside and run.tokens == tokens))
}

fn is_shared(tokens: [Token], clients: [List<Run>]) -> Bool {
  clients.all(runs => runs.any(run => {
    run.stretches().any(((start, end)) => run.tokens[start..end] == tokens)
  }))
}

// What's left of the run on each side of our own names, unless every client has it.
fn Run.expected(self, clients: [List<Run>]) -> List<Text> {
  own = @stretches().filter(((start, end)) => is_own(@tokens[start..end], clients))
  var found = List<Text>(), from: Size = 0
  for at in 0..=@tokens.size {
    if at < @tokens.size and not own.any(((start, end)) => start <= at < end) { continue }
    if from < at and not is_shared(@tokens[from..at], clients) { found.push(@part(from, at)) }
    from = at + 1
  }

  found
}

type Runs = List<Run> where it.size <= 6

test "just what the model leaves of each run of capitals is marked and lit" (
  everywhere: Runs,
  acme: Runs,
  birch: Runs,
  cobalt: Runs,
) {
  clients: List<List<Run>> = [acme + everywhere, birch + everywhere, cobalt + everywhere]
  lexicon = Lexicon.learn([
    proposal("Acme", text_of(acme)),
    proposal("Birch", text_of(clients[1])),
    proposal("Cobalt", text_of(clients[2])),
    proposal("Acme", text_of(everywhere)),
  ])

  expected = acme.flat_map(run => run.expected(clients))
  for source in [Source.of(proposal("Acme", text_of(acme))), Source.outside(text_of(acme))] {
    marked = details.find(source, lexicon, "Nova")
    expect marked.map(detail => detail.span.text_in(source.chars)) == expected
    var finder = Finder.new(lexicon)
    lit = finder.find(draft_of(source))
    expect lit.map(leftover => leftover.span.text_in(source.chars)) == expected
  }
}

test "whatever is erased or typed over, our own name isn't lit, and the client's is" {
  ours = "We are Sam Okafor, of Brightline."
  text = "at Acme Sam Jones Okafor Brightlines Leeds"
  var finder =
    Finder.new(Lexicon.learn([proposal("Acme", "{text}. {ours}"), proposal("Birch", ours)]))
  var draft = draft_of(Source.of(proposal("Acme", text)))
  typed = each("", " ", "Okafor")
  for start in "at Acme ".size..=text.size {
    for end in start..=text.size {
      draft.write(Span { start, end }, typed)
      lit = finder.find(draft)
      expect lit[0].span.start == "at ".size
      for name in ["Sam Okafor", "Brightline"] {
        (before, some(_)) = "{draft.text()} ".cut_text(" {name} ") else continue
        at = before.size + 1
        expect lit.all(leftover => leftover.span.end <= at or at + name.size <= leftover.span.start)
      }

      _ = draft.undo()
    }
  }
}
