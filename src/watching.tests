// Ctrl-T, from the keys to the screen. A draft for Nova has borrowed all of Acme's proposal.
import ./app { App }
import ./archive { Archive, Proposal }
import ./bench { Bench, borrowing_for_nova, ctrl, escape, pasted, past_for_nova }
import ./fixtures { span_in }
import ./saved

const to_end = "\x1b[1;5F"

// Goes to the draft, and presses Ctrl-T just after the first place that reads `before`.
fn watch_after(edit bench: Bench, before: Str) {
  bench.app.focus_past(false)
  bench.app.editor.pane.move_to(span_in(bench.text(), before).end, extends: false)
  bench.press(ctrl('t'))
}

test "a watched word is counted, listed and replaced like any other leftover" {
  var bench = borrowing_for_nova("Lorry drivers wait, and a late lorry holds up Leeds.")
  expect bench.leftovers() == ["Leeds"]
  watch_after(edit bench, each("late ", "late lo", "late lorry"))
  expect bench.shows("Watching lorry: 2 lit") and bench.shows("3 leftovers")
  expect bench.lit() == ["Lorry", "lorry", "Leeds"]
  bench.press(ctrl('l'))
  expect bench.listed() == ["Lorry 2", "Leeds 1"]
  bench.press("\rvan\r\rYork\r")
  expect bench.app.editor.clear_for_export()?.text
    == "Van drivers wait, and a late van holds up York."
}

test "a watched word lights each pasted address that has it as a part" {
  var bench = Bench.new(past_for_nova("We go to Leeds."), client: "Nova")
  bench.press(pasted("a lorry, report-lorry.pdf, lorry@fleet.example, lorries.pdf"))
  expect bench.leftovers().is_empty()
  watch_after(edit bench, "lorry")
  expect bench.leftovers() == ["lorry", "report-lorry.pdf", "lorry@fleet.example"]
  expect bench.shows("Watching lorry: 3 lit")
  bench.press(ctrl('t'))
  expect bench.leftovers().is_empty()
}

test "an address counts once, and neither its ending nor a part of any other word is watched" {
  var bench = Bench.new(past_for_nova("We go to Leeds."), client: "Nova")
  bench.press(pasted("a lorry, lorry-lorry.pdf, old.lorry, lorry_list"))
  watch_after(edit bench, "a lo")
  expect bench.shows("Watching lorry: 2 lit") and bench.leftovers() == ["lorry", "lorry-lorry.pdf"]
}

test "a word that I typed can be watched, and the review says why the others are lit" {
  var bench = borrowing_for_nova("We wash a lorry, then a lorry.")
  bench.press("\t Our lorry is new.")
  watch_after(edit bench, "Our lo")
  expect bench.app.editor.leftovers.map(leftover => leftover.span.start) == [10, 24]
  bench.press("{ctrl('n')}{ctrl('k')}{ctrl('e')}")
  expect bench.app.editor.leftovers.map(leftover => leftover.span.start) == [24]
  expect bench.shows("leftover 1 of 1") and bench.app.editor.clear_for_export() is none
  expect bench.shows("lorry is lit only because it's watched, from Acme / bid.txt")
}

test "a word is still watched after a new start, in what's borrowed or pasted later" {
  text = "We wash a lorry."
  var bench = borrowing_for_nova(text)
  watch_after(edit bench, "lorry")
  bench.app = App.new(past_for_nova(text), saved.decode(saved.encode(bench.app.editor.draft)))
  expect bench.leftovers() == ["lorry"]
  bench.press("{to_end}\r\r{ctrl('o')}\r{ctrl('a')}\r")
  expect bench.shows("2 leftovers")
  bench.press(pasted(" A lorry waits."))
  expect bench.shows("3 leftovers")
}

test "a second Ctrl-T stops watching, and puts out only what watching lit" {
  var bench = borrowing_for_nova("We wash a lorry in Leeds.")
  watch_after(edit bench, "lorry")
  expect bench.leftovers() == ["lorry", "Leeds"]
  bench.press(ctrl('t'))
  expect bench.leftovers() == ["Leeds"] and bench.shows("Stopped watching lorry")
  watch_after(edit bench, "Leeds")
  expect bench.leftovers() == ["Leeds"] and bench.shows("Watching Leeds: 1 lit")
  bench.press("{ctrl('e')}")
  expect bench.shows("Leeds is a name or place") and not bench.shows("watched")
  bench.press(escape)
  bench.press(ctrl('t'))
  expect bench.leftovers() == ["Leeds"] and bench.shows("Stopped watching Leeds")
}

test "a longer leftover that has the word is counted, and stays as it is" {
  var bench = borrowing_for_nova("We wait at Crane Wharf, by the crane.")
  watch_after(edit bench, "the crane")
  expect bench.shows("Watching crane: 2 lit") and bench.leftovers() == ["Crane Wharf", "crane"]
}

test "undo and redo pass over Ctrl-T" {
  var bench = borrowing_for_nova("We wash a lorry.")
  bench.press("\t x")
  watch_after(edit bench, "lorry")
  bench.press(ctrl('z'))
  expect bench.text() == "We wash a lorry. " and bench.leftovers() == ["lorry"]
  watch_after(edit bench, "lorry")
  bench.press(ctrl('y'))
  expect bench.text() == "We wash a lorry. x" and bench.leftovers().is_empty()
}

test "it says why a word can't be watched, and changes nothing" {
  var empty = Bench.new()
  empty.press(ctrl('t'))
  expect empty.shows("There's no word at the cursor.") and empty.app.editor.is_saved

  var bench = borrowing_for_nova("We wash vans - daily.")
  bench.app.editor.mark_saved()
  (before, why) = each(
    ("- ", "Watching daily"),
    ("-", "There's no word at the cursor."),
    ("daily.", "There's no word at the cursor."),
    ("va", "Can't watch vans: it's in every client's proposals."),
  )

  watch_after(edit bench, before)
  expect bench.shows(why) and bench.app.editor.is_saved == (before != "- ")
  expect bench.app.editor.draft.watched.is_empty() == (before != "- ")
}

test "a word that every client has come to use can still be unwatched" {
  var bench = borrowing_for_nova("We wash a lorry."), past = past_for_nova("We wash a lorry.")
  watch_after(edit bench, "lorry")
  past.proposals.push(Proposal { client: "Birch", title: "new.txt", text: "A lorry." })
  bench.app = App.new(past, bench.app.editor.draft)
  expect bench.leftovers().is_empty()
  watch_after(edit bench, "lorry")
  expect bench.shows("Stopped watching lorry") and bench.app.editor.draft.watched.is_empty()
}

test "Ctrl-T watches nothing from a past proposal, or on any other screen" {
  var bench = borrowing_for_nova("We wash a lorry in Leeds")
  bench.press(ctrl('t'))
  expect bench.shows("Words are watched from the draft") and bench.app.is_in_past()
  bench.press("\t")
  bench.press(each(ctrl('o'), "\x1bOP", ctrl('l'), ctrl('r'), ctrl('e'), "{ctrl('e')}rYork"))
  expect bench.app.screen is not :editing
  bench.press(ctrl('t'))
  expect bench.app.screen is not :editing and bench.app.editor.draft.watched.is_empty()
}

test "Ctrl-T goes by the cursor, and keeps the selection" {
  var bench = borrowing_for_nova("We wait at Crane Wharf, by the wharf.")
  bench.press("{ctrl('n')}{ctrl('t')}")
  expect bench.shows("Watching Wharf: 2 lit")
  bench.press("Hull")
  expect bench.text() == "We wait at Hull, by the wharf."
}

test "what a slip has left of the word is counted" {
  var bench = borrowing_for_nova("We wash a lorry, then a lorry")
  bench.press("\t\x7f")
  watch_after(edit bench, "lorry")
  expect bench.shows("Watching lorry: 2 lit") and bench.leftovers() == ["lorry", "lorr"]
}

test "an address is counted if it has the word as a part, or is only lit because it had" {
  var bench = borrowing_for_nova("We keep lorry_list.pdf, and list.lorry too.")
  bench.press("\t lorry{ctrl('t')}")
  expect bench.leftovers().size == 2 and bench.shows("Watching lorry: 1 lit")
  bench.press(" {pasted("kim@crane")}{"\x7f".repeat(5)}hire crane{ctrl('t')}")
  expect bench.leftovers()[2] == "kim@hire" and bench.shows("Watching crane: 1 lit")
}

test "a watched figure starts with one place ticked, as any figure does" {
  var bench = Bench.new()
  (word, ticked) = each(("48", 1), ("forty", 1), ("lorry", 2), ("48.example", 2))
  bench.press("{pasted("{word} or {word}")}{ctrl('t')}{ctrl('r')}")
  expect bench.shows("{ticked} of 2 ticked: {word}")
}

test "with one past client, the warning allows for watched words" {
  var bench = Bench.new(Archive { proposals: [past_for_nova("We").proposals[0]] }, size: (80, 24))
  expect bench.shows("Nothing can be lit until")
  bench.press("{pasted("lorry")}{ctrl('t')}")
  expect bench.lit() == ["lorry"]
  expect bench.shows(
    "Only watched words are lit until there are past proposals for a second client."
  )
}
