// Drawn addresses, with a drawn change to each part, against the rule for when one goes out.
import ./draft { Draft }
import ./editor { Editor }
import ./fixtures { learned, leftovers_in, span_in }
import ./lexicon { Lexicon }
import ./saved
import ./source { Source }

// What's done to a part, and whether that leaves it to be replaced.
table Change   | is_left: Bool {
  keep         | true
  add_letter   | true
  add_dot      | true
  shorten      | true
  retype_start | false
  retype_end   | false
  dotted_end   | false
  type_same    | false
  type_other   | false
  type_hyphens | false
  paste_other  | false
}

table Divider | text: Str {
  at          | "@"
  dot         | "."
  underscore  | "_"
  hyphen      | "-"
}

data Part { has_apostrophe: Bool, change: Change, divider: Divider }
type Parts = List<Part> where 1 <= it.size <= 3

// An ending has no hyphen.
type Ending = Change where it is not :type_hyphens

fn put(edit editor: Editor, start: Size, end: Size, typed: Str) {
  editor.pane.select(Span { start, end })
  editor.write(typed)
}

fn make(edit editor: Editor, change: Change, part: Span) {
  (start, end) = (part.start, part.end)
  match change {
    :keep => {}
    :add_letter => put(edit editor, end, end, "q")
    :add_dot => put(edit editor, start + 2, start + 2, "q.q")
    :shorten => put(edit editor, start + 1, start + 2, "")
    :retype_start => put(edit editor, start, end - 1, "qq")
    :retype_end => put(edit editor, start + 1, end, "qq")
    :dotted_end => put(edit editor, start + 1, end, ".qq")
    :type_same => put(edit editor, start, end, part.text_in(editor.draft.chars()))
    :type_other => put(edit editor, start, end, "qq")
    :type_hyphens => put(edit editor, start, end, "q-q'q")
    :paste_other => {
      editor.pane.select(part)
      editor.paste_outside("qq")
    }
  }
}

const before = "we are at "
const after = "'s door"

fn lexicon_with(text: Str) -> Lexicon { learned([("Acme", text), ("Birch", "{before}sam{after}")]) }

fn editor_with(text: Str, is_outside: Bool = false) -> Editor {
  var editor = Editor.new(Draft.new("Nova"), lexicon_with(text))
  source = Source { ..Source.outside(text), client: if is_outside { none } else { "Acme" } }
  editor.borrow(source, Span { start: 0, end: source.chars.size })
  editor
}

// No client has this address, so it's only lit because its last word is watched.
fn watching(text: Str) -> Editor {
  var editor = Editor.new(Draft.new("Nova"), lexicon_with("{before}sam{after}"))
  editor.paste_outside(text)
  expect editor.leftovers.is_empty()
  editor.pane.select(Span.at(text.size - after.size))
  expect editor.toggle_watch() is :started(_, 1)
  editor
}

test "all of an address is one leftover, just while a part of it hasn't been replaced" (
  parts: Parts,
  ending: Ending,
  is_outside: Bool,
  is_watched: Bool,
) {
  var text = copy before, changes = List<(Change, Span)>()
  for at, part in parts {
    start = text.size
    text.add(if part.has_apostrophe { "north'wind" } else { "priya" })
    changes.push((part.change, Span { start, end: text.size }))
    text.add(if at + 1 < parts.size { part.divider.text } else { "." })
  }

  changes.push((ending, Span { start: text.size, end: text.size + "example".size }))
  text.add("example{after}")

  var editor = if is_watched { watching(text) } else { editor_with(text, is_outside) }
  for (change, span) in reverse changes { make(edit editor, change, span) }

  address = editor.draft.text().trim_prefix(before).trim_suffix(after)
  is_lit = changes.any(((change, _)) => change.is_left)
  expect leftovers_in(editor) == if is_lit { [address] } else { [] }
  expect leftovers_in(
    Editor.new(saved.decode(saved.encode(editor.draft)), editor.finder.lexicon.value)
  ) == leftovers_in(editor)
  expect editor.select_next() == is_lit and editor.approve() == is_lit
  expect editor.clear_for_export() is not none
}

// Types each pair's second text over the first place that has its first.
fn retyped(text: Str, edits: [(Str, Str)]) -> Editor {
  var editor = editor_with(text)
  for (part, typed) in edits {
    editor.pane.select(span_in(editor.draft.text(), part))
    editor.write(typed)
  }

  editor
}

test "a part that's gone counts as replaced, and what's left stays lit without its ending" {
  expect leftovers_in(retyped("at www.leeds.example", [("www.", ""), ("leeds", "q"), ("ple", "q")]))
    == []
  expect leftovers_in(retyped("at Acme_Leeds.xlsx", [("Leeds.xlsx", "York")])) == ["Acme_York"]
}

test "retyping what's beside a shortened part doesn't replace it" {
  expect leftovers_in(retyped("at northwind.example", [("wind.example", ".test")]))
    == ["north.test"]
  expect leftovers_in(retyped("at priya@northwind", [("priya@north", "owen@")])) == ["owen@wind"]
}

test "a hyphen divides an address's parts" {
  text = "at north-wind.example"
  expect leftovers_in(retyped(text, [("north", "south")])) == ["south-wind.example"]
  expect leftovers_in(retyped(text, [("north", "south"), ("example", "test")]))
    == ["south-wind.test"]
  expect leftovers_in(retyped(text, [("wind", "star"), ("example", "test")])) == ["north-star.test"]
  expect leftovers_in(retyped(text, [("north", "south"), ("wind", "star"), ("example", "test")]))
    == []
}

test "an apostrophe doesn't divide a part, but a word that wasn't typed in is still lit" {
  text = "at north'wind.example"
  expect leftovers_in(retyped(text, [("north", "south")])) == ["south'wind.example"]
  expect leftovers_in(retyped(text, [("north", "south"), ("example", "test")])) == []
  expect leftovers_in(retyped(text, [("wind", "star"), ("example", "test")])) == ["north"]
}

test "what a slash or a plus divides is judged piece by piece, and each piece by its parts" {
  expect leftovers_in(retyped("at priya+bids@leeds.example", [("priya", "owen")]))
    == ["bids@leeds.example"]
  text = "at leeds.example/north_yard"
  expect leftovers_in(retyped(text, [("leeds.example", "york.test"), ("yard", "q")])) == ["north_q"]
}

test "a word that isn't an address goes out when some of it is retyped" {
  word =
    each("£48,000", "48.50", "£48.5m", "48.5km", "48@£4.50", "48@£4", "v48.1", "c.£48m", "48_Leeds")
  expect leftovers_in(editor_with("at {word}")) == [word]
  expect leftovers_in(retyped("at {word}", [("48", "52")])) == []
}

test "an edit that makes a shared address puts it out, even in a longer name" {
  text = "sam@bright-line.example\n\nat Priya priya@north-line.example"
  var editor =
    Editor.new(Draft.new("Nova"), learned([("Acme", text), ("Birch", "sam@bright-line.example")]))

  editor.paste_outside("at Priya priya@north-line.example")
  put(edit editor, "at Priya ".size, "at Priya priya@north-l".size, "sam@bright-l")
  expect leftovers_in(editor) == ["Priya"]
}

test "where our own name divides an address, each side is approved by itself" {
  text = "at leeds-brightline-north.example, at Brightline"
  var editor = Editor.new(Draft.new("Nova"), learned([("Acme", text), ("Birch", "at Brightline")]))

  editor.paste_outside(text)
  expect leftovers_in(editor) == ["leeds", "north.example"]
  expect editor.select_next() and editor.approve() and leftovers_in(editor) == ["north.example"]
}

test "an address is lit and stays lit, however it begins and ends" {
  first = each("priya", "émile", "2026", "3m", "東京", "p.nair", "mary-jane")
  divider = each("@", ".", "_")
  ending = each(".xlsx", ".mp4", ".7z", ".co.uk", ".рф", "-2026.pdf", "_2.c", "_2.7z", "@intranet")
  address = "{first}{divider}northwind{ending}"
  expect leftovers_in(editor_with("at {address}")) == [address]
  expect leftovers_in(retyped("at {address}", [(first, "qq")])) == ["qq{divider}northwind{ending}"]
}

const typed_chars = "q@._-/ "
type Slips = List<(u8, u8, u8?)> where it.size <= 12

test "however addresses are edited, an unchanged part is lit, and approving puts it out" (
  slips: Slips,
) {
  text = "at mary-jane@leeds.example/north_yard or Acme_Leeds.xlsx"
  var editor = editor_with(text)
  for (place, size, key) in slips {
    start = place % (editor.draft.glyphs.size + 1)
    end = min(start + size % 8, editor.draft.glyphs.size)
    put(
      edit editor,
      start,
      end,
      if key is some(n) { "{Char(typed_chars[n % typed_chars.size])}" } else { "" },
    )
  }

  for part in ["mary", "jane", "leeds", "example", "north", "yard", "Acme", "Leeds", "xlsx"] {
    (start, some(_)) = editor.draft.text().cut_text(part) else continue
    expect editor.leftovers.any(leftover => leftover.span.has(start.size))
  }

  // Where two addresses have been run together, a replaced word may be a leftover by itself, and go
  // out with the rest of its address. So an approval can put out more than one.
  while editor.select_next() {
    count = editor.leftovers.size
    expect editor.approve() and editor.leftovers.size < count
  }

  expect editor.clear_for_export() is not none
}

test "only adding to a part leaves it lit, even if the rest of the address has gone" {
  mark = each("-", "'")
  edits = [("at ", "q"), ("e@leeds.", "e")]
  expect leftovers_in(retyped("at mary{mark}jane@leeds.example", edits))
    == ["qmary{mark}janeexample"]
}

// How a past client uses the word "dale".
table Use   | text: Str {
  unused    | "we go"
  as_word   | "we go to the Dale"
  as_part   | "we go to old_dale.doc"
  as_ending | "we go to old.dale"
}

// An address to paste, and whether "dale" is one of its parts, other than its ending.
table Pasted | text: Str             | has_part: Bool {
  user       | "dale@qq.test"        | true
  domain     | "kim@DALE.test"       | true
  host       | "kim.lou@dale"        | true
  middle     | "www.dale.co.test"    | true
  underscore | "Dale_qq.xlsx"        | true
  hyphen     | "qq-dale.pdf"         | true
  ending     | "qq-kim.dale"         | false
  longer     | "dales@airedale.test" | false
}

test "a pasted address is one leftover just if a part is watched, or another's but not everyone's" {
  (acme, birch, nova) = (each(Use.all), each(Use.all), each(Use.all))
  lexicon = learned([("Acme", acme.text), ("Birch", birch.text), ("Nova", nova.text)])
  users = [acme, birch, nova].count(use => use is not :unused)
  is_anothers = users < 3 and (acme is not :unused or birch is not :unused)
  can_watch = [acme, birch, nova].any(use => use is not :as_word)
  is_watched = each(false, true)
  for address in Pasted.all {
    var draft = Draft.new("Nova")
    draft.set_watched("dale", is_watched)
    var editor = Editor.new(draft, lexicon)

    // What's beside it would be one name with it, but is no client's.
    editor.paste_outside("Ask {address.text} owen@nova.test")
    is_lit = address.has_part and (is_anothers or (is_watched and can_watch))
    expect leftovers_in(editor) == if is_lit { [address.text] } else { [] }
  }
}

test "a part of an address doesn't count as a word anywhere else" {
  lexicon = learned([
    ("Acme", "we go to Leeds, or york_depot.pdf"),
    ("Birch", "we go to leeds_prices.xlsx"),
  ])

  var editor = Editor.new(Draft.new("Nova"), lexicon)
  editor.paste_outside("we go to Leeds, or York")
  expect leftovers_in(editor) == ["Leeds"]
}

test "each piece of a pasted address is judged by its own parts" {
  var editor = Editor.new(Draft.new("Nova"), lexicon_with("we are at priya@north-wind.example"))
  editor.paste_outside("qq.test/wind_qq/yard, priya+bids@qq.test")
  expect leftovers_in(editor) == ["wind_qq", "priya"]
}
