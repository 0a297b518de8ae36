fn words_of(text: Str) -> List<Text> {
  chars = text.char_list()
  words(chars).map(word => word.text_in(chars))
}

expect words_of("Pay £48,000.50, or 12%.") == ["Pay", "£48,000.50", "or", "12%"]
expect words_of("at 9:30 on 1/4/26 (a,b)") == ["at", "9:30", "on", "1/4/26", "a", "b"]
expect words_of("Mail _p.nair@acme.example_.") == ["Mail", "p.nair@acme.example"]

expect words_of("Acme's Zürich-based cafe\u{301}")
  == ["Acme", "s", "Zürich", "based", "cafe\u{301}"]

expect words_of(" .. ").is_empty()

test "a term ignores case, punctuation and how an accent was typed" {
  chars = "CAFE\u{301} &\nBar".char_list()
  expect term(chars, Span { start: 0, end: chars.size }) == "café bar"
}

test "an invisible mark that joins letters changes no term, wherever it is in a word" {
  mark = each('\u{ad}', '\u{200c}', '\u{200d}', '\u{2060}')
  plain = each("in Zürich now", "for £48000").char_list()
  var marked = copy plain
  marked.insert(each(0..=plain.size), mark)
  expect term(marked, Span { start: 0, end: marked.size })
    == term(plain, Span { start: 0, end: plain.size })
}

test "no character of a word puts a space in its key" {
  for code in u32(0)..=0x10ffff {
    char = Char.of(code) else continue
    if is_word_char(char) { expect not key([char], Span { start: 0, end: 1 }).has(' ') }
  }
}
