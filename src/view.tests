import ./archive { Archive, Unread }
import ./bench { Bench, borrowing_for_nova, ctrl, escape, left, pasted, sample_archive }
import ./draft
import ./saved

test "what's typed is shown, with the cursor after it" {
  var bench = Bench.new()
  bench.press("Dear Leeds\rWet\x7f\x08")
  expect bench.shows("Dear Leeds") and bench.text() == "Dear Leeds\nW"
  expect bench.frame.cursor == (3, 3) and bench.lit().is_empty()
}

test "leftovers are lit and counted until they're replaced or approved" {
  var bench = Bench.new()
  bench.press(pasted("Brightline is in Leeds and Hull."))
  expect bench.lit() == ["Leeds", "Hull"] and bench.shows("2 leftovers")
  bench.press(ctrl('n'))
  expect bench.shows("Leeds is a name or place, from text pasted from another program")
  bench.press("York{ctrl('n')}{ctrl('k')}")
  expect bench.text() == "Brightline is in York and Hull." and bench.shows("nothing lit")
  bench.press(ctrl('z'))
  expect bench.lit() == ["Hull"]
}

test "a selection is cut and pasted" {
  var bench = Bench.new()
  bench.press("one two\x1b[1;6D")
  expect ui.highlighted_text(bench.frame).trim() == "two"
  bench.press("{ctrl('x')}{left}{ctrl('v')}")
  expect bench.text() == "onetwo "
}

test "with nothing selected, Ctrl-X takes the paragraph, and Ctrl-W the word before the cursor" {
  var bench = borrowing_for_nova("We visit Leeds.\n\nWe visit Derby.\n\n")
  bench.press("\t\x1b[1;5H{ctrl('x')}\x1b[1;5F{ctrl('v')}")
  moved = "We visit Derby.\n\nWe visit Leeds.\n\n"
  expect bench.text() == moved and bench.lit() == ["Derby", "Leeds"]
  bench.press("We like vans{ctrl('w')}")
  expect bench.text() == "{moved}We like "
}

test "a key that can't act says why" {
  var bench = Bench.new()
  bench.press(ctrl('k'))
  expect bench.shows("The cursor isn't at a leftover")
  bench.press("a")
  expect not bench.shows("The cursor isn't at a leftover")
}

test "each Enter in a past proposal borrows one more paragraph" {
  var bench = Bench.new()
  bench.press("{ctrl('o')}\r\r\r")
  expect bench.text().starts_with("Brightline will route your vans.\n\nWe start in Leeds")
  expect bench.text().ends_with("to Brightline.\n\n")
  expect bench.lit() == ["Leeds", "14 March", "Leeds", "£48,000"]
  bench.press("\r")
  expect bench.shows("That's the end of this proposal.")
  bench.press(ctrl('z'))
  expect bench.text() == "Brightline will route your vans.\n\n"
}

test "a selection is copied from a past proposal, which can't be changed" {
  var bench = Bench.new()
  bench.press("{ctrl('o')}birch\r\x1b[F\x1b[1;6D{ctrl('x')}")
  expect bench.shows("A past proposal can't be changed") and bench.shows("start in Hull.")
  bench.press("{ctrl('c')}{ctrl('v')}!{ctrl('n')}")
  expect bench.text() == "Hull.!"
  expect bench.shows("Hull is a name or place, from Birch / clinics.txt, paragraph 1")
}

test "what's taken from a second past proposal has that one's text and source" {
  var bench = Bench.new()
  bench.press("{ctrl('o')}acme\r\r{ctrl('o')}birch\r\x1b[F\x1b[1;6D")
  bench.press(each("{ctrl('c')}{ctrl('v')}", "\r"))
  bench.press(ctrl('n'))
  expect bench.text() == "Brightline will route your vans.\n\nHull."
  expect bench.shows("Hull is a name or place, from Birch / clinics.txt, paragraph 1")
}

test "the new client's own proposal has nothing marked, and nothing from it is lit" {
  var bench = Bench.new(client: "acme")
  bench.press(ctrl('o'))
  expect bench.shows("This was written for the same client")
  bench.press("\r\r\r")
  expect bench.text().contains("Leeds") and bench.lit().is_empty() and bench.shows("nothing lit")
  expect bench.frame.runs().all(runs => runs.all(run => run.style != paint.suspect))
}

test "an approved term is lit again in a passage that's borrowed later" {
  var bench = Bench.new()
  bench.press("{ctrl('o')}birch\r\r{ctrl('n')}{ctrl('k')}")
  expect bench.lit().is_empty()
  bench.press("\x1b[1;5F\t{ctrl('a')}\r")
  expect bench.lit() == ["Hull"] and bench.text().count("Hull") == 2
}

test "F1 lists the keys, which do nothing until it's closed" {
  var bench = Bench.new(size: (80, 24))
  expect bench.shows("Start typing")
  bench.press("\x1bOPx{ctrl('c')}")
  expect bench.shows("In a past proposal, borrow the selection or paragraph")
  bench.press(escape)
  bench.press("y")
  expect bench.text() == "y"
}

test "every hint, and all of F1, is in sight from 80 by 24 up" {
  var bench = Bench.new(size: (each(80..100), 24))
  for (keys, hints) in [("", draft_hints), ("{ctrl('o')}\r", past_hints)] {
    bench.press(keys)
    for (key, action) in hints { expect bench.shows(" {key} {action}") }
  }

  bench.press("\t\x1bOP")
  expect bench.shows("^L list") and bench.shows("^R replace") and bench.shows("Esc close")
  expect bench.shows("Ctrl-T         Watch this word, to light it where it's borrowed, or stop")
  expect bench.shows("Ctrl-L         List the lit terms. Enter replaces one everywhere")
  expect bench.shows("Ctrl-R         Replace this leftover's term everywhere. Tab unticks one")
  expect bench.shows("a, r, e        In that review, approve, replace, replace everywhere")
}

test "it warns if there's too little to learn from" {
  unread = Unread { name: "Birch/bid.docx", reason: "isn't a .txt or .md file" }
  bench = Bench.new(Archive { proposals: [sample_archive().proposals[0]], unread: [unread] })
  expect bench.shows("for a second client") and bench.shows("1 file wasn't read")
  expect not Bench.new().shows("for a second client")
}

// A report from the mouse, whose columns and rows count from 1.
fn mouse(button: Int, column: Int, row: Int) -> Text { "\x1b[<{button};{column};{row}M" }

test "the mouse selects, and chooses a pane" {
  var bench = Bench.new()
  bench.press("{ctrl('o')}birch\r\t")
  bench.press("{mouse(0, 28, 3)}{mouse(32, 32, 3)}\x1b[<0;32;3m\r")
  expect bench.text() == "Hull"
  bench.press("{mouse(0, 53, 3)}in ")
  expect bench.text() == "in Hull"
}

test "the wheel scrolls, and a key comes back to the cursor" {
  var bench = Bench.new()
  bench.press("top{"\r".repeat(21)}end")
  expect not bench.shows("top")
  bench.press(mouse(64, 5, 5))
  expect bench.shows("top") and bench.frame.cursor is none
  bench.press("s")
  expect bench.shows("ends")
}

// Each of these is one or a few keys. The last two are a paste and a drag.
const any_keys: List<Text> = [
  "a",
  "r",
  "n",
  "p",
  "e",
  "u",
  " ",
  "é",
  "\r",
  "\r",
  "\t",
  "\x7f",
  "\x1b",
  "\x1bOP",
  "\x01",
  "\x03",
  "\x05",
  "\x05",
  "\x0b",
  "\x0c",
  "\x0e\x12",
  "\x12",
  "\x0e",
  "\x0f\r",
  "\x14",
  "\x14",
  "\x16",
  "\x17",
  "\x18",
  "\x19",
  "\x1a",
  "\x1b[A",
  "\x1b[B",
  "\x1b[C",
  "\x1b[D",
  "\x1b[3~",
  "\x1b[6~",
  "\x1b[1;6C",
  "\x1b[1;6D",
  "\x1b[1;2A",
  "\x1b[200~Hull\t東\u{301}\r\x1b[201~",
  "\x1b[<0;9;4M\x1b[<32;70;2M\x1b[<0;70;2m",
]

test "whatever is pressed, at any size, the lights are right and the draft can be saved" (
  presses: List<u8>,
  columns: u8,
  rows: u8,
) {
  var bench = Bench.new(size: (100 - columns % 101, 24 - rows % 25))
  bench.press("{ctrl('o')}\r\r\r\t")
  for choice in presses.first_items(60) {
    bench.press(any_keys[choice % any_keys.size])
    editor = bench.app.editor
    expect editor.pane.chars.value == editor.draft.chars() and not bench.session.has_quit()

    for at in 0..editor.draft.glyphs.size {
      is_in_leftover = editor.leftovers.any(leftover => leftover.span.has(at))
      expect (paint.draft_style(editor, at) == paint.lit) == is_in_leftover
    }

    // A program that started afresh on the saved draft would light the same text.
    reopened = App.new(sample_archive(), saved.decode(saved.encode(editor.draft))).editor
    expect reopened.draft.text() == editor.draft.text()
    for term, glyphs in editor.draft.replacements {
      expect draft.text_of(reopened.draft.replacement_for(term)) == draft.text_of(glyphs)
    }

    expect reopened.leftovers.map(each => each.span) == editor.leftovers.map(each => each.span)
    for leftover in editor.leftovers {
      expect leftover.span.text_in(editor.pane.chars.value) != "Brightline"
    }
  }
}
