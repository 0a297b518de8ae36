// E-mail addresses, web addresses and file names: finding them, pasting them and retyping them.
import ./app { App }
import ./bench { Bench, borrowing, borrowing_paragraph, ctrl, past_for_nova, pasted }
import ./draft { Draft }
import ./editor { Editor }
import ./fixtures {
  details_in, learned, leftovers_in, letters_with, past_beginning, past_of, span_in, write_to_sam,
}
import ./lexicon { Lexicon }
import ./saved
import ./source { Source }

const before = "we are at "
const after = "'s door"

fn lexicon_with(text: Str) -> Lexicon { learned([("Acme", text), ("Birch", "{before}sam{after}")]) }

fn editor_with(text: Str, is_outside: Bool = false) -> Editor {
  var editor = Editor.new(Draft.new("Nova"), lexicon_with(text))
  source = Source { ..Source.outside(text), client: if is_outside { none } else { "Acme" } }
  editor.borrow(source, Span { start: 0, end: source.chars.size })
  editor
}

// Types each pair's second text over the first place that has its first.
fn retyped(text: Str, edits: [(Str, Str)]) -> Editor {
  var editor = editor_with(text)
  for (part, typed) in edits {
    editor.pane.select(span_in(editor.draft.text(), part))
    editor.write(typed)
  }

  editor
}

const write_to_priya = "Please write to priya@northwind.example today."

// What an address is, and where it ends

test "an e-mail address is a name, with or without a full stop" {
  expect details_in("We are at priya@acme.example or sales@acme now.")
    == ["priya@acme.example", "sales@acme"]
}

test "all of an address is lit, with its hyphens and its path" {
  expect details_in("We are mary-jane@acme.example") == ["mary-jane@acme.example"]
  expect details_in("We are at https://north-wind.example/wakefield/plan, by van.")
    == ["north-wind.example", "wakefield"]
}

test "an e-mail address is lit if it begins with an accented letter" {
  expect borrowing_paragraph("Please write to émile@northwind.example.").leftovers()
    == ["émile@northwind.example"]
}

fn borrowing_post(address: Str) -> Bench {
  acme = "We post at {address} daily."
  borrowing(past_of([("Acme", acme), ("Birch", "We post at youtube.com daily.")]))
}

test "the end of a web address is lit" {
  expect borrowing_post("youtube.com/@northdairy").leftovers() == ["northdairy"]
  var bench = borrowing_post(
    each("acme.example?depot=leeds", "acme.example#leeds", "acme.example:8080/leeds")
  )
  bench.type_over("acme.example", "nova.test")
  expect bench.leftovers().last() == "leeds" and not bench.leftovers().has("nova.test")
}

test "a question mark that ends the sentence isn't lit with a web address" {
  expect borrowing(letters_with("Have you seen acme.example? We have.")).leftovers()
    == ["acme.example"]
}

// Marks that divide words. None of the words that the addresses are made of is any other client's.
table Link   | mark: Str {
  hyphen     | "-"
  plus       | "+"
  apostrophe | "'"
  dot        | "."
}

table PathLink | mark: Str {
  slash        | "/"
  hyphen       | "-"
  query        | "?"
  equals       | "="
  ampersand    | "&"
  fragment     | "#"
  home         | "/~"
}

table Setting | before: Str     | after: Str {
  spaces      | "at "           | " or"
  sentence    | "at.\n"         | ". or"
  brackets    | "at <"          | ">or"
  link        | "[at](https://" | ")or"
  cell        | "|at|"          | "|or"
}

type Links = List<Link> where it.size <= 4
type PathLinks = List<PathLink> where it.size <= 4

test "each word of an address is lit, and none that's around it" (
  links: Links,
  is_mail: Bool,
  path: PathLinks?,
  setting: Setting,
) {
  var address = ""
  for at, link in links { address.add("{"p".repeat(at + 1)}{link.mark}") }
  address.add(if is_mail { "priya@leeds.example" } else { "leeds.example" })
  if path is some(steps) {
    address.add("/yard")
    for at, link in steps { address.add("{link.mark}{"q".repeat(at + 1)}") }
  }

  marked = details_in("{setting.before}{address}{setting.after}").join("")
  expect marked.bytes.filter(byte => byte.is_letter())
    == address.bytes.filter(byte => byte.is_letter())
}

const marks = `!"#$%&'()*+,-./:;<=>?@[\]^_{|}~—…`

test "each word after a domain is lit up to the next space, whatever marks come between" {
  start = each("/", "/@", "?", "#", ":8080/", ":8080?", "/#!/", ";", ",")
  for mark in marks.char_list() {
    for text in [
      "at leeds.example{start}{mark}yard or",
      "at leeds.example{start}q{mark}yard{mark} or",
    ] {
      found = details_in(text)
      expect found.any(term => term.contains("yard"))
        and not found.any(term => term.ends_with("or"))
    }
  }
}

test "a path ends with the brackets or the cell that its address is in, but not with its own" {
  (opening, closing) = each(("(see ", ")"), ("[", "]"), ("<", ">"), ("| ", "|"))
  expect details_in("{opening}leeds.example?q=(a)[b]yard{closing}or")[1..]
    == ["q", "a", "b", "yard"]
}

test "a figure that begins in a path is still lit whole" {
  figure = each("2026 million", "one million")
  expect details_in("at leeds.example—{figure}") == ["leeds.example", figure]
}

test "a piece of a path that every client has doesn't become our own name" {
  ours = "at brightline.example#street or brightline.example:80/"
  lexicon = learned([("Acme Dairy", ours), ("Birch", ours)])
  expect lexicon.own_names.terms.keys() == ["brightline.example"]
}

// Addresses from another program

test "a pasted address is lit if it has a part that's another client's" {
  past = past_of([
    ("Acme", "Acme writes to priya@northwind.example and to sam@brightline.example."),
    ("Birch", "We write to sam@brightline.example."),
  ])

  var bench = Bench.new(past, client: "Nova")
  bench.press(
    pasted(
      "accounts@northwind.example, Acme_prices.xlsx, kim@brightline.example, owen@nova.example"
    )
  )
  expect bench.leftovers() == ["accounts@northwind.example", "Acme_prices.xlsx"]
  bench.type_over("northwind", "nova")
  expect bench.leftovers() == ["accounts@nova.example", "Acme_prices.xlsx"]
}

test "a piece of a pasted path is lit only if it has a part that's another client's" {
  var bench = Bench.new(past_for_nova("We go to Leeds."), client: "Nova")
  bench.press(pasted("see maps.example/leeds_depot and then maps.example/york_depot"))
  expect bench.leftovers() == ["leeds_depot"]
}

// How a past client uses the word "dale".
table Use   | text: Str {
  unused    | "we go"
  as_word   | "we go to the Dale"
  as_part   | "we go to old_dale.doc"
  as_ending | "we go to old.dale"
}

// An address to paste, and whether "dale" is one of its parts, other than its ending.
table Pasted | text: Str             | has_part: Bool {
  user       | "dale@qq.test"        | true
  domain     | "kim@DALE.test"       | true
  host       | "kim.lou@dale"        | true
  middle     | "www.dale.co.test"    | true
  underscore | "Dale_qq.xlsx"        | true
  hyphen     | "qq-dale.pdf"         | true
  ending     | "qq-kim.dale"         | false
  longer     | "dales@airedale.test" | false
}

test "a pasted address is one leftover just if a part is watched, or another's but not everyone's" {
  (acme, birch, nova) = (each(Use.all), each(Use.all), each(Use.all))
  lexicon = learned([("Acme", acme.text), ("Birch", birch.text), ("Nova", nova.text)])
  users = [acme, birch, nova].count(use => use is not :unused)
  is_anothers = users < 3 and (acme is not :unused or birch is not :unused)
  can_watch = [acme, birch, nova].any(use => use is not :as_word)
  is_watched = each(false, true)
  for address in Pasted.all {
    var draft = Draft.new("Nova")
    draft.set_watched("dale", is_watched)
    var editor = Editor.new(draft, lexicon)

    // What's beside it would be one name with it, but is no client's.
    editor.paste_outside("Ask {address.text} owen@nova.test")
    is_lit = address.has_part and (is_anothers or (is_watched and can_watch))
    expect leftovers_in(editor) == if is_lit { [address.text] } else { [] }
  }
}

test "a part of an address doesn't count as a word anywhere else" {
  lexicon = learned([
    ("Acme", "we go to Leeds, or york_depot.pdf"),
    ("Birch", "we go to leeds_prices.xlsx"),
  ])

  var editor = Editor.new(Draft.new("Nova"), lexicon)
  editor.paste_outside("we go to Leeds, or York")
  expect leftovers_in(editor) == ["Leeds"]
}

test "each piece of a pasted address is judged by its own parts" {
  var editor = Editor.new(Draft.new("Nova"), lexicon_with("we are at priya@north-wind.example"))
  editor.paste_outside("qq.test/wind_qq/yard, priya+bids@qq.test")
  expect leftovers_in(editor) == ["wind_qq", "priya"]
}

// When a retyped address goes out

test "a half-retyped address is one leftover, also in a saved draft, until it's approved" {
  var bench = borrowing_paragraph(write_to_priya)
  bench.type_over("priya", "owen")
  expect bench.leftovers() == ["owen@northwind.example"]

  reopened = saved.decode(saved.encode(bench.app.editor.draft))
  bench.app = App.new(past_beginning(write_to_priya), reopened)
  bench.press(ctrl('e'))
  expect bench.lit() == ["owen@northwind.example"] and bench.shows("leftover 1 of 1")
  expect bench.shows(write_to_priya) and bench.app.editor.clear_for_export() is none
  bench.press("a\r")
  expect bench.app.request == :export
  expect bench.app.editor.clear_for_export()?.text
    == "Please write to owen@northwind.example today.\n\n"
}

test "an address goes out with its last part, and undo lights it again" {
  var bench = borrowing_paragraph(write_to_priya)
  bench.type_over("northwind", "nova")
  expect bench.leftovers() == ["priya@nova.example"]
  bench.type_over("priya", "owen")
  expect bench.leftovers() == ["owen@nova.example"]
  bench.type_over("example", "test")
  expect bench.leftovers().is_empty()
  bench.press(ctrl('z'))
  expect bench.leftovers() == ["owen@nova.example"]
}

test "an address goes out when all of it is replaced, in the draft or in the review" {
  var bench = borrowing_paragraph(write_to_priya)
  bench.press(each("{ctrl('n')}owen@nova.example", "{ctrl('e')}rowen@nova.example\r"))
  expect bench.text() == "Please write to owen@nova.example today.\n\n"
  expect bench.leftovers().is_empty()
}

test "an address goes out when an edit makes it one that every client has" {
  var bench = borrowing_paragraph(write_to_priya)
  bench.type_over("priya", "sam")
  bench.type_over("northwind", "brightline")
  expect bench.text() == "{write_to_sam} today.\n\n" and bench.leftovers().is_empty()
}

test "a half-retyped web address or file name stays lit, and a figure doesn't" {
  var bench = borrowing_paragraph(
    "Please see portal.northwind.example and Northwind_Leeds.xlsx by 14/03/2026."
  )

  bench.type_over("portal", "www")
  bench.type_over("Leeds", "York")
  bench.type_over("14", "21")
  expect bench.leftovers() == ["www.northwind.example", "Northwind_York.xlsx"]
}

test "a half-retyped address stays lit if it was pasted from another program" {
  var bench = Bench.new(past_beginning(write_to_priya), client: "Nova")
  bench.press(pasted(write_to_priya))
  bench.type_over("priya", "owen")
  expect bench.leftovers() == ["owen@northwind.example"]
}

test "a half-retyped file name stays lit if it begins with a year" {
  var bench = borrowing_paragraph("Please see 2026_Northwind.xlsx today.")
  bench.type_over("2026", "2027")
  expect bench.leftovers() == ["2027_Northwind.xlsx"]
}

test "a half-retyped file name stays lit while a part beside a hyphen is as it was" {
  var bench = borrowing_paragraph("Please see Leeds-Northwind.xlsx today.")
  bench.type_over("Leeds", "York")
  bench.type_over("xlsx", "pdf")
  expect bench.leftovers() == ["York-Northwind.pdf"]
  bench.type_over("Northwind", "Nova")
  expect bench.leftovers().is_empty()
}

// What's done to a part, and whether that leaves it to be replaced.
table Change   | is_left: Bool {
  keep         | true
  add_letter   | true
  add_dot      | true
  shorten      | true
  retype_start | false
  retype_end   | false
  dotted_end   | false
  type_same    | false
  type_other   | false
  type_hyphens | false
  paste_other  | false
}

table Divider | text: Str {
  at          | "@"
  dot         | "."
  underscore  | "_"
  hyphen      | "-"
}

data Part { has_apostrophe: Bool, change: Change, divider: Divider }
type Parts = List<Part> where 1 <= it.size <= 3

// An ending has no hyphen.
type Ending = Change where it is not :type_hyphens

fn put(edit editor: Editor, start: Size, end: Size, typed: Str) {
  editor.pane.select(Span { start, end })
  editor.write(typed)
}

fn make(edit editor: Editor, change: Change, part: Span) {
  (start, end) = (part.start, part.end)
  match change {
    :keep => {}
    :add_letter => put(edit editor, end, end, "q")
    :add_dot => put(edit editor, start + 2, start + 2, "q.q")
    :shorten => put(edit editor, start + 1, start + 2, "")
    :retype_start => put(edit editor, start, end - 1, "qq")
    :retype_end => put(edit editor, start + 1, end, "qq")
    :dotted_end => put(edit editor, start + 1, end, ".qq")
    :type_same => put(edit editor, start, end, part.text_in(editor.draft.chars()))
    :type_other => put(edit editor, start, end, "qq")
    :type_hyphens => put(edit editor, start, end, "q-q'q")
    :paste_other => {
      editor.pane.select(part)
      editor.paste_outside("qq")
    }
  }
}

// No client has this address, so it's only lit because its last word is watched.
fn watching(text: Str) -> Editor {
  var editor = Editor.new(Draft.new("Nova"), lexicon_with("{before}sam{after}"))
  editor.paste_outside(text)
  expect editor.leftovers.is_empty()
  editor.pane.select(Span.at(text.size - after.size))
  expect editor.toggle_watch() is :started(_, 1)
  editor
}

test "all of an address is one leftover, just while a part of it hasn't been replaced" (
  parts: Parts,
  ending: Ending,
  is_outside: Bool,
  is_watched: Bool,
) {
  var text = copy before, changes = List<(Change, Span)>()
  for at, part in parts {
    start = text.size
    text.add(if part.has_apostrophe { "north'wind" } else { "priya" })
    changes.push((part.change, Span { start, end: text.size }))
    text.add(if at + 1 < parts.size { part.divider.text } else { "." })
  }

  changes.push((ending, Span { start: text.size, end: text.size + "example".size }))
  text.add("example{after}")

  var editor = if is_watched { watching(text) } else { editor_with(text, is_outside) }
  for (change, span) in reverse changes { make(edit editor, change, span) }

  address = editor.draft.text().trim_prefix(before).trim_suffix(after)
  is_lit = changes.any(((change, _)) => change.is_left)
  expect leftovers_in(editor) == if is_lit { [address] } else { [] }
  expect leftovers_in(
    Editor.new(saved.decode(saved.encode(editor.draft)), editor.finder.lexicon.value)
  ) == leftovers_in(editor)
  expect editor.select_next() == is_lit and editor.approve() == is_lit
  expect editor.clear_for_export() is not none
}

test "a part that's gone counts as replaced, and what's left stays lit without its ending" {
  expect leftovers_in(retyped("at www.leeds.example", [("www.", ""), ("leeds", "q"), ("ple", "q")]))
    == []
  expect leftovers_in(retyped("at Acme_Leeds.xlsx", [("Leeds.xlsx", "York")])) == ["Acme_York"]
}

test "retyping what's beside a shortened part doesn't replace it" {
  expect leftovers_in(retyped("at northwind.example", [("wind.example", ".test")]))
    == ["north.test"]
  expect leftovers_in(retyped("at priya@northwind", [("priya@north", "owen@")])) == ["owen@wind"]
}

test "a hyphen divides an address's parts" {
  text = "at north-wind.example"
  expect leftovers_in(retyped(text, [("north", "south")])) == ["south-wind.example"]
  expect leftovers_in(retyped(text, [("north", "south"), ("example", "test")]))
    == ["south-wind.test"]
  expect leftovers_in(retyped(text, [("wind", "star"), ("example", "test")])) == ["north-star.test"]
  expect leftovers_in(retyped(text, [("north", "south"), ("wind", "star"), ("example", "test")]))
    == []
}

test "an apostrophe doesn't divide a part, but a word that wasn't typed in is still lit" {
  text = "at north'wind.example"
  expect leftovers_in(retyped(text, [("north", "south")])) == ["south'wind.example"]
  expect leftovers_in(retyped(text, [("north", "south"), ("example", "test")])) == []
  expect leftovers_in(retyped(text, [("wind", "star"), ("example", "test")])) == ["north"]
}

test "what a slash or a plus divides is judged piece by piece, and each piece by its parts" {
  expect leftovers_in(retyped("at priya+bids@leeds.example", [("priya", "owen")]))
    == ["bids@leeds.example"]
  text = "at leeds.example/north_yard"
  expect leftovers_in(retyped(text, [("leeds.example", "york.test"), ("yard", "q")])) == ["north_q"]
}

test "a word that isn't an address goes out when some of it is retyped" {
  word =
    each("£48,000", "48.50", "£48.5m", "48.5km", "48@£4.50", "48@£4", "v48.1", "c.£48m", "48_Leeds")
  expect leftovers_in(editor_with("at {word}")) == [word]
  expect leftovers_in(retyped("at {word}", [("48", "52")])) == []
}

test "an edit that makes a shared address puts it out, even in a longer name" {
  text = "sam@bright-line.example\n\nat Priya priya@north-line.example"
  var editor =
    Editor.new(Draft.new("Nova"), learned([("Acme", text), ("Birch", "sam@bright-line.example")]))

  editor.paste_outside("at Priya priya@north-line.example")
  put(edit editor, "at Priya ".size, "at Priya priya@north-l".size, "sam@bright-l")
  expect leftovers_in(editor) == ["Priya"]
}

test "where our own name divides an address, each side is approved by itself" {
  text = "at leeds-brightline-north.example, at Brightline"
  var editor = Editor.new(Draft.new("Nova"), learned([("Acme", text), ("Birch", "at Brightline")]))

  editor.paste_outside(text)
  expect leftovers_in(editor) == ["leeds", "north.example"]
  expect editor.select_next() and editor.approve() and leftovers_in(editor) == ["north.example"]
}

test "an address is lit and stays lit, however it begins and ends" {
  first = each("priya", "émile", "2026", "3m", "東京", "p.nair", "mary-jane")
  divider = each("@", ".", "_")
  ending = each(".xlsx", ".mp4", ".7z", ".co.uk", ".рф", "-2026.pdf", "_2.c", "_2.7z", "@intranet")
  address = "{first}{divider}northwind{ending}"
  expect leftovers_in(editor_with("at {address}")) == [address]
  expect leftovers_in(retyped("at {address}", [(first, "qq")])) == ["qq{divider}northwind{ending}"]
}

const typed_chars = "q@._-/ "
type Slips = List<(u8, u8, u8?)> where it.size <= 12

test "however addresses are edited, an unchanged part is lit, and approving puts it out" (
  slips: Slips,
) {
  text = "at mary-jane@leeds.example/north_yard or Acme_Leeds.xlsx"
  var editor = editor_with(text)
  for (place, size, key) in slips {
    start = place % (editor.draft.glyphs.size + 1)
    end = min(start + size % 8, editor.draft.glyphs.size)
    put(
      edit editor,
      start,
      end,
      if key is some(n) { "{Char(typed_chars[n % typed_chars.size])}" } else { "" },
    )
  }

  for part in ["mary", "jane", "leeds", "example", "north", "yard", "Acme", "Leeds", "xlsx"] {
    (start, some(_)) = editor.draft.text().cut_text(part) else continue
    expect editor.leftovers.any(leftover => leftover.span.has(start.size))
  }

  // Where two addresses have been run together, a replaced word may be a leftover by itself, and go
  // out with the rest of its address. So an approval can put out more than one.
  while editor.select_next() {
    count = editor.leftovers.size
    expect editor.approve() and editor.leftovers.size < count
  }

  expect editor.clear_for_export() is not none
}

test "only adding to a part leaves it lit, even if the rest of the address has gone" {
  mark = each("-", "'")
  edits = [("at ", "q"), ("e@leeds.", "e")]
  expect leftovers_in(retyped("at mary{mark}jane@leeds.example", edits))
    == ["qmary{mark}janeexample"]
}
