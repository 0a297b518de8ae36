import ./archive { Archive, Unread }
import ./bench { Bench, ctrl, escape, left, pasted, sample_archive }

test "what's typed is shown, with the cursor after it" {
  var bench = Bench.new()
  bench.press("Dear Leeds\rWe\x7f")
  expect bench.shows("Dear Leeds") and bench.text() == "Dear Leeds\nW"
  expect bench.frame.cursor == (3, 3) and bench.lit().is_empty()
}

test "leftovers are lit and counted until they're replaced or approved" {
  var bench = Bench.new()
  bench.press(pasted("Brightline is in Leeds and Hull."))
  expect bench.lit() == ["Leeds", "Hull"] and bench.shows("2 leftovers")
  bench.press(ctrl('n'))
  expect bench.shows("Leeds is a name or place, from text pasted from another program")
  bench.press("York{ctrl('n')}{ctrl('k')}")
  expect bench.text() == "Brightline is in York and Hull." and bench.shows("nothing lit")
  bench.press(ctrl('z'))
  expect bench.lit() == ["Hull"]
}

test "a selection is cut and pasted" {
  var bench = Bench.new()
  bench.press("one two\x1b[1;6D")
  expect ui.highlighted_text(bench.frame).trim() == "two"
  bench.press("{ctrl('x')}{left}{ctrl('v')}")
  expect bench.text() == "onetwo "
}

test "a key that can't act says why" {
  var bench = Bench.new()
  bench.press(ctrl('k'))
  expect bench.shows("The cursor isn't at a leftover")
  bench.press("a")
  expect not bench.shows("The cursor isn't at a leftover")
}

test "each Enter in a past proposal borrows one more paragraph" {
  var bench = Bench.new()
  bench.press("{ctrl('o')}\r\r\r")
  expect bench.text().starts_with("Brightline will route your vans.\n\nWe start in Leeds")
  expect bench.text().ends_with("to Brightline.\n\n")
  expect bench.lit() == ["Leeds", "14 March", "Leeds", "£48,000"]
  bench.press("\r")
  expect bench.shows("That's the end of this proposal.")
  bench.press(ctrl('z'))
  expect bench.text() == "Brightline will route your vans.\n\n"
}

test "a selection is copied from a past proposal, which can't be changed" {
  var bench = Bench.new()
  bench.press("{ctrl('o')}birch\r\x1b[F\x1b[1;6D{ctrl('x')}")
  expect bench.shows("A past proposal can't be changed") and bench.shows("start in Hull.")
  bench.press("{ctrl('c')}{ctrl('v')}!{ctrl('n')}")
  expect bench.text() == "Hull.!"
  expect bench.shows("Hull is a name or place, from Birch / clinics.txt, paragraph 1")
}

test "an approved term is lit again in a passage that's borrowed later" {
  var bench = Bench.new()
  bench.press("{ctrl('o')}birch\r\r{ctrl('n')}{ctrl('k')}")
  expect bench.lit().is_empty()
  bench.press("\x1b[1;5F\t{ctrl('a')}\r")
  expect bench.lit() == ["Hull"] and bench.text().count("Hull") == 2
}

test "F1 lists the keys, which do nothing until it's closed" {
  var bench = Bench.new(size: (80, 24))
  expect bench.shows("Start typing")
  bench.press("\x1bOPx{ctrl('c')}")
  expect bench.shows("In a past proposal, borrow the selection or paragraph")
  bench.press(escape)
  bench.press("y")
  expect bench.text() == "y"
}

test "it warns if there's too little to learn from" {
  unread = Unread { name: "Birch/bid.docx", reason: "isn't a .txt or .md file" }
  bench = Bench.new(Archive { proposals: [sample_archive().proposals[0]], unread: [unread] })
  expect bench.shows("for a second client") and bench.shows("1 file wasn't read")
  expect not Bench.new().shows("for a second client")
}

// A report from the mouse, whose columns and rows count from 1.
fn mouse(button: Int, column: Int, row: Int) -> Text { "\x1b[<{button};{column};{row}M" }

test "the mouse selects, and chooses a pane" {
  var bench = Bench.new()
  bench.press("{ctrl('o')}birch\r\t")
  bench.press("{mouse(0, 28, 3)}{mouse(32, 32, 3)}\x1b[<0;32;3m\r")
  expect bench.text() == "Hull"
  bench.press("{mouse(0, 53, 3)}in ")
  expect bench.text() == "in Hull"
}

test "the wheel scrolls, and a key comes back to the cursor" {
  var bench = Bench.new()
  bench.press("top{"\r".repeat(21)}end")
  expect not bench.shows("top")
  bench.press(mouse(64, 5, 5))
  expect bench.shows("top") and bench.frame.cursor is none
  bench.press("s")
  expect bench.shows("ends")
}
