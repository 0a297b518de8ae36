import ./bench { Bench, borrowing_for_nova, ctrl, escape, left, pasted, right }
import ./draft

// Borrows all of Acme's proposal, and starts the review.
fn reviewing() -> Bench {
  var bench = Bench.new()
  bench.press("{ctrl('o')}\r\r\r{ctrl('e')}")
  bench
}

// The text on both sides of the first row that has these words.
fn sides(bench: Bench, words: Str) -> List<Text> {
  row = bench.frame.text().lines().first_where(line => line.contains(words)) else return []
  row.split_text("│").filter_map(side => if side.is_blank() { none } else { Text(side.trim()) })
}

test "the original sentence is shown beside the one that was rewritten" {
  var bench = reviewing()
  expect bench.shows("leftover 1 of 4") and bench.shows("Used by 1 of 2 past clients: Acme")
  bench.press("rYork\r")
  expect sides(bench, "We start")
    == ["We start in Leeds on 14 March.", "We start in York on 14 March."]
  expect bench.lit() == ["14 March"] and bench.shows("is a figure or date, from Acme / vans.txt")
}

test "each leftover is shown beside the proposal that it came from" {
  var bench = Bench.new()
  bench.press("{ctrl('o')}acme\r\r\r{ctrl('o')}birch\r\r{ctrl('e')}p")
  expect sides(bench, "in Hull")
    == ["Brightline will start in Hull.", "Brightline will start in Hull."]
  expect bench.shows("Hull is a name or place, from Birch / clinics.txt")
  expect bench.shows("Used by 1 of 2 past clients: Birch")
}

test "a term that comes up again is offered its last replacement, and nothing more" {
  var bench = reviewing()
  bench.press("rYork\ra")
  expect bench.lit() == ["Leeds"]
  bench.press("r")
  expect bench.shows("Replace with: York")
  bench.press("\rr\r")
  expect bench.text().contains("The York depot pays £48,000") and bench.shows("leftover 1 of 1")
}

test "a replacement is remembered through undo, and after the review is left" {
  var bench = reviewing()
  bench.press("rBath\ru")
  bench.press("rYork\ru")
  bench.press(escape)
  bench.press("{ctrl('e')}r")
  expect bench.shows("Replace with: York") and not bench.text().contains("York")
  bench.press("\r")
  expect bench.text().contains("in York on 14 March. The Leeds depot")
}

test "what's skipped comes round again, and a decision can be undone" {
  var bench = reviewing()
  bench.press("naaa")
  expect bench.shows("leftover 1 of 1") and bench.shows("We start in Leeds")
  bench.press("a")
  expect bench.shows("Nothing is lit")
  bench.press("u{ctrl('z')}")
  expect bench.shows("leftover 2 of 2") and bench.lit() == ["£48,000"]
  bench.press("pp")
  expect bench.shows("leftover 2 of 2")
}

test "Esc cancels a replacement, and then goes to the leftover in the draft" {
  var bench = reviewing()
  bench.press("nrsoon")
  bench.press(escape)
  expect bench.shows("leftover 2 of 4")
  bench.press(escape)
  bench.press("1 May")
  expect bench.text().contains("in Leeds on 1 May.")
}

test "a replacement that's pasted is checked like any other paste" {
  var bench = reviewing()
  bench.press("rNorth {pasted("Hull")}\rp")
  expect bench.text().contains("in North Hull on") and bench.lit() == ["Hull"]
}

test "a replacement that was pasted is offered again, and still has its source" {
  var bench = reviewing()
  bench.press("r{pasted("Hull")}")
  expect bench.shows("Replace with: Hull") and bench.frame.cursor == (19, 22)
  bench.press("\rnr\rp")
  expect bench.text().contains("The Hull depot") and bench.lit() == ["Hull"]
}

test "what's typed after a paste is more of the replacement, and approves nothing" {
  var bench = reviewing()
  bench.press("r{pasted("York")} area\r")
  expect bench.text().contains("in York area on") and bench.shows("leftover 1 of 3")
}

test "a paste goes where the cursor is in the replacement" {
  var bench = reviewing()
  bench.press("rshire\x1b[H{pasted("York")}\r")
  expect bench.text().contains("in Yorkshire on")
}

test "a leftover at the end of a very long sentence is in sight" {
  var bench = Bench.new()
  bench.press("{pasted("{"on and ".repeat(500)}in Leeds")}{ctrl('e')}")
  expect bench.lit() == ["Leeds"]
}

// The letters are also keys of the review, and Hull is Birch's.
table FieldKey | keys: Str {
  approve      | "a"
  undo         | "u"
  space        | " "
  paste        | "\x1b[200~Hull\x1b[201~"
  left         | "\x1b[D"
  home         | "\x1b[H"
  end          | "\x1b[F"
  backspace    | "\x7f"
}

// Each character that the keys leave, with its place in the paste if it came from one.
fn entered_by(presses: [FieldKey]) -> List<(Char, Size?)> {
  var entered = List<(Char, Size?)>(), cursor = 0
  for press in presses {
    match press {
      :approve | :undo | :space => {
        entered.insert(cursor, (Char(press.keys[0]), none))
        cursor += 1
      }
      :paste => for offset, char in "Hull".char_list() {
        entered.insert(cursor, (char, offset))
        cursor += 1
      }
      :left => cursor = max(cursor - 1, 0)
      :home => cursor = 0
      :end => cursor = entered.size
      :backspace => if cursor > 0 {
        cursor -= 1
        _ = entered.remove(cursor)
      }
    }
  }

  entered
}

type FieldKeys = List<FieldKey> where it.size <= 12

test "only Enter changes the draft, by just what was typed and pasted, and one undo takes it back" (
  presses: FieldKeys,
) {
  var bench = reviewing()
  before = copy bench.app.editor.draft.glyphs
  span = bench.app.editor.pane.selection()
  bench.press("r")
  for press in presses {
    bench.press(press.keys)
    expect bench.app.editor.draft.glyphs == before
  }

  bench.press("\r")
  entered = entered_by(presses)
  if not entered.is_empty() {
    draft = bench.app.editor.draft
    end = span.start + entered.size
    expect draft.glyphs[..span.start] == before[..span.start]
    expect draft.glyphs[end..] == before[span.end..]
    for at, glyph in draft.glyphs[span.start..end] {
      expect (glyph.char, glyph.origin?.offset) == entered[at] and not glyph.is_approved
      if glyph.origin is some(origin) { expect draft.sources[origin.source].client is none }
    }

    bench.press("u")
  }

  expect bench.app.editor.draft.glyphs == before
}

const nothing_to_undo = "There's nothing to undo in this review."

test "undo in the review stops where the review began, and in the draft it goes on" {
  var bench = borrowing_for_nova("We go to Leeds.")
  bench.press("\t\r\rThe fee is not refundable{ctrl('e')}au")
  expect bench.leftovers() == ["Leeds"] and not bench.shows(nothing_to_undo)
  for key in ["u", ctrl('z')] {
    bench.press(key)
    expect bench.text().ends_with("not refundable") and bench.shows(nothing_to_undo)
  }

  bench.press("a")
  expect bench.app.editor.clear_for_export()?.text == "We go to Leeds.\n\nThe fee is not refundable"
  bench.press(escape)
  bench.press(ctrl('z'))
  expect bench.leftovers() == ["Leeds"] and bench.text().ends_with("not refundable")
  bench.press(ctrl('z'))
  expect bench.text().ends_with("The fee is not ")
}

test "Left and Right go round, and a second review can't undo what the first did" {
  var bench = borrowing_for_nova("We visit Leeds, then Derby, then York.")
  bench.press("{ctrl('e')}{left}")
  expect bench.shows("leftover 3 of 3")
  bench.press(right)
  expect bench.shows("leftover 1 of 3")
  bench.press("a{escape}")
  bench.press("{ctrl('e')}u")
  expect bench.shows(nothing_to_undo) and bench.leftovers() == ["Derby", "York"]
}

// What's done in a review, or from one by way of the draft, which opens another.
table Turn   | keys: Str {
  approve    | "a"
  replace    | "rYork\r"
  everywhere | "eBath\r"
  next       | "n"
  undo       | "u"
  control_z  | "\x1a"
  reopen     | ""
  type_more  | "\x1b[1;5F more"
  undo_there | "\x1a"
}

type Turns = List<Turn> where it.size <= 20

test "whatever is done, undo in the review takes back just what's been done since it opened" (
  turns: Turns,
) {
  var bench = reviewing(), versions = List<List<draft.Glyph>>()
  for turn in turns {
    before = copy bench.app.editor
    match turn {
      :approve | :replace | :everywhere | :next => if not before.leftovers.is_empty() {
        bench.press(turn.keys)
        if turn is not :next { versions.push(before.draft.glyphs) }
      }
      :undo | :control_z => {
        bench.press(turn.keys)
        expect bench.shows(nothing_to_undo) == versions.is_empty()
        if versions.is_empty() {
          expect bench.app.editor.pane.selection() == before.pane.selection()
        }

        expect bench.app.editor.draft.glyphs == (versions.pop() else before.draft.glyphs)
      }
      :reopen | :type_more | :undo_there => {
        bench.press(escape)
        bench.press("{turn.keys}{ctrl('e')}")
        versions.clear()
      }
    }
  }
}
