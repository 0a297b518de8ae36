fn pane_of(text: Str, columns: Size, height: Size = 10) -> Pane {
  var pane = Pane.new(text.char_list())
  pane.resize(columns, height)
  pane
}

fn rows(pane: Pane) -> List<Text> {
  List.filled_by(pane.row_count(), row => pane.row(row).text_in(pane.chars.value))
}

fn cursor_after(text: Str, motions: [Motion]) -> Size {
  var pane = pane_of(text, 12)
  for motion in motions { pane.move(motion, extends: false) }
  pane.cursor
}

expect rows(pane_of("one two three\n\nfour\n", 9)) == ["one two ", "three\n", "\n", "four\n", ""]
expect rows(pane_of("a abcdefg", 4)) == ["a ", "abc", "def", "g"]
expect rows(pane_of("東京都", 5)) == ["東京", "都"]

test "the cursor moves by character, word, row and paragraph" {
  expect cursor_after("e\u{301}x", [:right]) == 2
  expect cursor_after("e\u{301}x", [:text_end, :left, :left, :left]) == 0
  expect cursor_after("one, two six", [:word_right, :word_right, :word_left]) == 5
  expect cursor_after("one two three", [:row_end]) == 7
  expect cursor_after("one two three", [:text_end, :row_start]) == 8
  expect cursor_after("a\n\nb\n\nc", [:paragraph_down, :paragraph_down, :paragraph_up]) == 3
}

test "Down remembers its column across a short row" {
  expect cursor_after("abcde\nf\nghijkl", [:row_end, :down]) == 7
  expect cursor_after("abcde\nf\nghijkl", [:row_end, :down, :down]) == 13
}

test "Shift extends a selection, and Left collapses it" {
  var pane = pane_of("one two", 20)
  pane.move(:right, extends: false)
  pane.move(:text_end, extends: true)
  expect pane.selection() == Span { start: 1, end: 7 }
  pane.move(:left, extends: false)
  expect pane.selection() == Span.at(1)
}

test "the rows hold all of the text, and the cursor stays in sight" (
  text: Text,
  columns: u8,
  height: u8,
  moves: List<(Motion, Bool)>,
) {
  var pane = pane_of(text, columns % 20, height % 10)
  expect rows(pane).join("") == text
  for (motion, extends) in moves {
    pane.move(motion, extends)
    (column, row) = pane.cell_of(pane.cursor)
    if pane.height > 0 { expect pane.top_row <= row < pane.top_row + pane.height }

    // A row always takes one character, even if that's too wide for it.
    if pane.columns > tab_width { expect column < pane.columns }
  }
}
