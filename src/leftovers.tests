import ./archive { Proposal }
import ./clearance
import ./desk { Desk }
import ./fixtures { proposal, span_in }
import ./source { Source }

const acme = proposal("Acme", "we see Leeds and New Yorker for £48,000 in 2026")
const birch = proposal("Birch", "we see the new York for 2026")
const older = Proposal { client: "Acme", title: "old.txt", text: "the york" }

fn with_acme() -> Desk {
  Desk.new(Source.of(acme), Lexicon.learn([acme, birch, older]))
}

fn leftovers_after(part: Str, typed: Str) -> List<Text> {
  var desk = with_acme()
  desk.retype(part, typed)
  desk.leftovers()
}

test "a borrowed detail is lit, and the same word typed by hand isn't" {
  expect leftovers_after("we", "Leeds") == ["Leeds", "New Yorker", "£48,000"]
  expect leftovers_after("Leeds", "Leeds") == ["New Yorker", "£48,000"]
}

test "a detail goes out when it's rewritten, even if some of its characters stay" {
  expect leftovers_after("eeds", "ondon") == ["New Yorker", "£48,000"]
  expect leftovers_after("48", "52") == ["Leeds", "New Yorker"]
  expect leftovers_after("New", "Old") == ["Leeds", "Yorker", "£48,000"]
}

test "a slip doesn't put a detail out" {
  expect leftovers_after("ds", "")[0] == "Lee"
  expect leftovers_after("ds", "ds")[0] == "Leeds"
  expect leftovers_after("ds", "xds")[0] == "Leexds"
  expect leftovers_after(" L", "L")[0] == "seeLeeds"
}

test "an accent that's typed on a letter only adds to the word" {
  var desk = with_acme()
  desk.draft.write(Span.at(desk.span("Leeds").start + each(1..=5)), "\u{301}")
  expect desk.leftovers().size == 3
}

test "what an edit leaves isn't lit if every client has it" {
  expect leftovers_after("Yorker", "Forest") == ["Leeds", "£48,000"]
  var desk = with_acme()
  desk.retype("New ", "")
  desk.retype("er", "")
  expect desk.leftovers() == ["Leeds", "£48,000"]
}

test "an approval covers one occurrence, and not one that's pasted later" {
  var desk = with_acme()
  desk.draft.approve(desk.span("Leeds"))
  expect desk.leftovers() == ["New Yorker", "£48,000"]
  desk.draft.copy_span(desk.span("Leeds "))
  desk.draft.paste(Span.at(0))
  desk.draft.paste(Span.at(0))
  expect desk.leftovers() == ["Leeds", "Leeds", "New Yorker", "£48,000"]
}

test "an approved word doesn't shelter a detail that's pasted into it" {
  var desk = with_acme()
  desk.draft.approve(desk.span("Leeds"))
  desk.draft.borrow(Span.at(desk.span("Leeds").end), 0, span_in(acme.text, "Leeds"))
  expect desk.leftovers()[0] == "LeedsLeeds"
}

test "words from two proposals are two leftovers, even if their places in them are the same" {
  var desk = with_acme()
  other = Proposal { ..birch, text: "we see Derby and Old Market for £48,000 in 2026" }
  source = desk.draft.add_source(Source.of(other))
  desk.draft.borrow(desk.span("New"), source, span_in(other.text, "Old"))
  expect desk.leftovers() == ["Leeds", "Old", "Yorker", "£48,000"]
  desk.draft.approve(desk.finder.find(desk.draft)[1].span)
  expect desk.leftovers() == ["Leeds", "Yorker", "£48,000"]
}

test "a leftover doesn't reach over a borrowed line break, even between two copies of a name" {
  var desk = with_acme()
  lines = "at Leeds Castle\nsoon"
  source = desk.draft.add_source(Source.of(Proposal { ..acme, text: lines }))
  desk.draft.borrow(desk.span(acme.text), source, span_in(lines, "at Leeds Castle\n"))
  desk.draft.borrow(Span.at(desk.draft.glyphs.size), source, span_in(lines, "Castle"))
  desk.retype(" Castle", "")
  expect desk.draft.text() == "at Leeds\nCastle" and desk.leftovers() == ["Leeds", "Castle"]
}

type Move = write(Bool) | borrow | cut | paste | approve | undo | redo

test "whatever is done, just the right things are lit" (moves: List<(Move, u8, u8)>) {
  var desk = with_acme()
  for (move, place, size) in moves {
    start = place % (desk.draft.glyphs.size + 1)
    span = Span { start, end: min(start + size % 12, desk.draft.glyphs.size) }
    match move {
      :write(is_space) => desk.draft.write(span, if is_space { " " } else { "q" })
      :borrow => desk.draft.borrow(span, 0, Span { start: size % 8, end: 12 + size % 20 })
      :cut => desk.draft.cut(span)
      :paste => desk.draft.paste(span)
      :approve => desk.draft.approve(span)
      :undo => _ = desk.draft.undo()
      :redo => _ = desk.draft.redo()
    }
  }

  found = desk.finder.find(desk.draft)
  glyphs = desk.draft.glyphs
  expect (clearance.clear(edit desk.finder, desk.draft) is none) == (found.size > 0)

  // Each "Leeds" that's whole and not approved is lit.
  leeds = List.filled_by(5, at => Glyph {
    char: "Leeds".char_list()[at],
    origin: Origin { source: 0, offset: 7 + at },
  })

  for at in 0..glyphs.size {
    if glyphs[at..].first_items(5) == leeds { expect found.any(leftover => leftover.span.has(at)) }
  }

  var end = 0
  for leftover in found {
    text = leftover.span.text_in(desk.draft.chars())
    expect not ["we", "see", "new", "york", "for", "2026"].has(text.lower_ascii())
    expect glyphs[leftover.span.start..leftover.span.end].any(glyph => {
      glyph.origin == leftover.origin and not glyph.is_approved
    })

    expect end <= leftover.span.start
    end = leftover.span.end
  }
}
