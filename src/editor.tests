import ./fixtures { leftovers_in, proposal }

const acme = proposal("Acme", "We open.\n\nWe open in Leeds for £5.\n\n")
const birch = proposal("Birch", "We open in Hull.")

fn empty_editor() -> Editor {
  Editor.new(Draft.new("Harbor"), Lexicon.learn([acme, birch]))
}

fn with_acme() -> Editor {
  var editor = empty_editor()
  editor.borrow(Source.of(acme), Span { start: 0, end: acme.text.char_count() })
  editor
}

fn Editor.type_text(edit self, text: Str) {
  for char in text.chars { @type_char(char) }
}

test "typing is undone a word at a time" {
  var editor = empty_editor()
  editor.type_text("one two")
  editor.undo()
  expect editor.draft.text() == "one " and editor.pane.cursor == 4
  editor.type_text("six")
  editor.erase(:left)
  editor.type_text("p")
  editor.undo()
  expect editor.draft.text() == "one si"
}

test "typing over a leftover replaces it, and one undo lights it again" {
  var editor = with_acme()
  editor.select_next()
  editor.type_text("York")
  expect editor.draft.text().contains("in York for") and leftovers_in(editor) == ["£5"]
  editor.undo()
  expect leftovers_in(editor) == ["Leeds", "£5"]
  editor.redo()
  expect leftovers_in(editor) == ["£5"]
}

test "only the leftover at the cursor is approved" {
  var editor = with_acme()
  expect not editor.approve()
  editor.select_next()
  editor.select_next()
  expect editor.approve() and leftovers_in(editor) == ["Leeds"]
  editor.pane.move(:left, extends: false)
  expect editor.whereabouts() == "approved, from Acme / bid.txt, paragraph 2"
}

test "a paragraph that's moved still says where it came from" {
  var editor = with_acme()
  editor.cut()
  editor.pane.move(:text_start, extends: false)
  editor.paste()
  editor.select_next()
  expect editor.draft.text() == "We open in Leeds for £5.\n\nWe open.\n\n"
  expect editor.current_leftover() is some(leftover)
    and editor.place_of(leftover.origin) == "Acme / bid.txt, paragraph 2"
}

test "text from another program is checked too, and doesn't displace what was cut" {
  var editor = with_acme()
  editor.pane.move(:text_start, extends: false)
  editor.cut()
  editor.paste_outside("From Hull to York\r")
  editor.paste()
  expect editor.draft.text().starts_with("From Hull to York\nWe open.")
  expect leftovers_in(editor) == ["Hull", "Leeds", "£5"]
}

test "a replacement leaves the cursor by the text that it was at" {
  var editor = with_acme(), field = Editor.field()
  field.type_text("Newcastle")
  (before, after) = each(
    ("We open.\n\nWe", "We open.\n\nWe"),
    ("We open.\n\nWe open in ", "We open.\n\nWe open in Newcastle"),
    ("We open.\n\nWe open in Lee", "We open.\n\nWe open in Newcastle"),
    ("We open.\n\nWe open in Leeds for", "We open.\n\nWe open in Newcastle for"),
  )
  editor.pane.move_to(before.size, extends: false)
  expect editor.replace("leeds", field.draft, [Target { span: editor.leftovers[0].span }])
  expect editor.pane.selection() == Span.at(after.size)
}

test "a key that has nothing to act on isn't a change" {
  var editor = empty_editor()
  editor.erase(:left)
  editor.cut()
  editor.paste()
  editor.paste_outside("")
  expect editor.draft == Draft.new("Harbor") and editor.whereabouts() is none
}
