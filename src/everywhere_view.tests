import ./bench { Bench, borrowing_for_nova, ctrl, down, escape, left, pasted, up }

// Presses Ctrl-R at the leftover that has this number, counting from 1.
fn replacing(text: Str, number: Size = 1) -> Bench {
  var bench = borrowing_for_nova(text)
  bench.press("{ctrl('n').repeat(number)}{ctrl('r')}")
  bench
}

test "only the ticked places are replaced, and what isn't lit isn't a place" {
  var bench = borrowing_for_nova("We visit Leeds, then Leeds, then Leeds, then Leeds.")
  bench.press("\t We like Leeds.{ctrl('n')}{ctrl('k')}{ctrl('n')}{ctrl('r')}")
  expect bench.rows().size == 3 and bench.rows().all(row => row.starts_with("[x]"))
  bench.press("{down}{down}\tYork\r")
  expect bench.shows("Replaced 2 of 3") and bench.leftovers() == ["Leeds"]
  expect bench.text() == "We visit Leeds, then York, then York, then Leeds. We like Leeds."
  expect bench.app.editor.draft.glyphs[9..14].all(glyph => glyph.is_approved)
}

test "only the figure that I began at starts ticked" {
  var bench = replacing("We run 24 vans for 24 days.", 2)
  bench.press("30")
  expect bench.rows()
    == ["[ ]   1  We run 24 vans for 30 days.", "[x]   1  We run 24 vans for 30 days."]
  bench.press("\r")
  expect bench.text() == "We run 24 vans for 30 days." and bench.leftovers() == ["24"]
}

test "Esc, nothing ticked and a blank field each change nothing, and remember nothing" {
  var bench = replacing("We run 24 vans for 24 days.", 2)
  before = copy bench.app.editor
  bench.press(each("30{escape}", "\t30\r", "\r"))
  expect bench.app.editor.draft == before.draft and bench.app.screen is :editing
  expect bench.app.editor.pane.selection() == before.pane.selection()
  expect not bench.shows("Replaced")
}

test "Ctrl-R says if the cursor isn't at a leftover" {
  var bench = borrowing_for_nova("We visit Leeds today.")
  bench.press(ctrl('r'))
  expect bench.shows("The cursor isn't at a leftover")
}

test "a paste keeps its source in each place, and each is approved by itself" {
  var bench = replacing("We visit LEEDS and Leeds.")
  bench.press("{pasted("Hull")}\r")
  expect bench.text() == "We visit Hull and Hull." and bench.lit() == ["Hull", "Hull"]
  for _ in 0..2 {
    bench.press(ctrl('n'))
    expect bench.shows("Hull is a name or place, from text pasted from another program")
  }

  bench.press(ctrl('k'))
  expect bench.app.editor.leftovers.map(each => each.span.start) == ["We visit Hull and ".size]
}

test "capitals go by the unticked places too, and what's remembered is as I entered it" {
  var bench = replacing("We visit LEEDS and Leeds.")
  bench.press("{down}\tYork")
  expect bench.rows()[0] == "[x]   1  We visit YORK and Leeds."
  bench.press("\r{ctrl('n')}{ctrl('r')}\r")
  expect bench.text() == "We visit YORK and York."
}

test "the review's r changes no capitals" {
  var bench = borrowing_for_nova("We visit LEEDS and Leeds.")
  bench.press("{ctrl('e')}rYork\r")
  expect bench.text() == "We visit York and Leeds."
}

test "a term is the same whatever its source, and as it now reads" {
  var bench = borrowing_for_nova("We visit Derby and Derbys.")
  bench.press("\t{left}\x7f{pasted(" or Derby")}{ctrl('r')}York\r")
  expect bench.text() == "We visit York and York or York."
}

test "a row has its own paragraph's words, with what's remembered while the field is blank" {
  var bench =
    replacing("We see Leeds.\n\nWe go on.\n\nWe go\nto Leeds, and\nLeeds too.\n\nWe stop.")
  bench.press("{down}\t{down}\tYork\r{ctrl('n')}{ctrl('r')}{down}\t")
  expect bench.shows("Replace with: York")
  expect bench.rows()
    == ["[x]   3  We go to York, and Leeds too.", "[ ]   3  We go to York, and Leeds too."]
  bench.press("\r")
  expect bench.text().ends_with("to York, and\nLeeds too.\n\nWe stop.")
}

test "the rows scroll from the one that I began at, and each place is in sight" {
  filler = "and so on ".repeat(20)
  var bench = replacing("We {filler}see Leeds {filler}\n\n".repeat(40), 30)
  bench.press("York")
  expect bench.rows().size == 18 and bench.rows().all(row => row.contains("on see York and so"))
  expect ui.highlighted_text(bench.frame).contains("[x]  30")
  bench.press("{up.repeat(28)}\t")
  expect ui.highlighted_text(bench.frame).contains("[ ]   2") and bench.lit().size <= 1
}

test "the field has its own keys, and undo leaves the draft alone" {
  var bench = replacing("We visit Leeds and Leeds.", 2)
  bench.press("ork\x1b[HY\x1b[F!\x7f{ctrl('z')}{ctrl('c')}\t\r")
  expect bench.text() == "We visit York and Leeds." and not bench.session.has_quit()
}

test "e in the review comes back to it, and goes on to the next leftover after a change" {
  var bench = borrowing_for_nova("We visit Leeds and Derby, then Leeds.")
  before = copy bench.app.editor.draft
  bench.press(ctrl('e'))
  expect bench.shows("e everywhere") and bench.shows("Esc edit here")
  for keys in ["eYork{escape}", "e\r"] {
    bench.press(keys)
    expect bench.app.editor.draft == before and bench.shows("leftover 1 of 3")
  }

  bench.press("eYork\r")
  expect bench.lit() == ["Derby"] and bench.shows("leftover 1 of 1")
  expect bench.shows("Replaced 2 of 2")
  bench.press("u")
  expect bench.app.editor.draft.glyphs == before.glyphs and bench.shows("leftover 1 of 3")
  expect not bench.shows("Replaced")
}

test "the review goes on from the leftover that it showed, even if that was unticked" {
  var bench = borrowing_for_nova("We visit Leeds, Bath, Leeds, Derby, Leeds, Ely.")
  bench.press("{ctrl('e')}nne{each("", "\t", "{up}\t")}Newcastle upon Tyne\r")
  expect bench.lit() == ["Derby"]
}

test "the review says what was replaced when that leaves nothing lit" {
  var bench = borrowing_for_nova("We visit Leeds and Leeds.")
  bench.press("{ctrl('e')}eYork\r")
  expect bench.shows("Nothing is lit") and bench.shows("Replaced 2 of 2")
  expect bench.app.request is none
}

// Three spellings of one term, and what "big trucks" is in each once its capitals are carried over.
table Spelling | text: Str | carried: Str {
  small        | "lorries" | "big trucks"
  first        | "Lorries" | "Big trucks"
  capitals     | "LORRIES" | "BIG TRUCKS"
}

type Rows = List<(Spelling, Bool)> where 3 <= it.size <= 8

test "the ticked rows are replaced as they were shown, and one undo takes all of them back" (
  rows: Rows,
  began_at: u8,
) {
  number = began_at % rows.size + 1
  var bench = replacing(rows.map(((each, _)) => "We plan {each.text}.").join("\n\n"), number)
  before = copy bench.app.editor.draft.glyphs
  bench.press("big trucks{up.repeat(number - 1)}")

  has_small = rows.any(((each, _)) => each is :small)
  has_first = rows.any(((each, _)) => each is :first)
  var expected = List<Text>(), shown = List<Text>()
  for at, (spelling, is_ticked) in rows {
    bench.press(if is_ticked { down } else { "\t{down}" })
    is_carried = has_small or (has_first and spelling is :capitals)
    word = if not is_ticked {
      spelling.text
    } else if is_carried {
      spelling.carried
    } else {
      "big trucks"
    }

    expected.push("We plan {word}.")
    shown.push("[{if is_ticked { "x" } else { " " }}]   {at + 1}  We plan {word}.")
  }

  expect bench.rows() == shown
  bench.press("\r")
  ticked = rows.count(((_, is_ticked)) => is_ticked)
  expect bench.text() == expected.join("\n\n") and bench.leftovers().size == rows.size - ticked
  if ticked > 0 { bench.press(ctrl('z')) }
  expect bench.app.editor.draft.glyphs == before
}
