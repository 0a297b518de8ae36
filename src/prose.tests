fn words_of(text: Str) -> List<Text> {
  chars = text.char_list()
  words(chars).map(word => word.text_in(chars))
}

// Returns the sentence around the "^" in the text.
fn sentence_of(text: Str) -> Text {
  chars = text.char_list()
  sentence_around(chars, Span.at(chars.find('^') else panic("there's no mark"))).text_in(chars)
}

expect words_of("Pay £48,000.50, or 12%.") == ["Pay", "£48,000.50", "or", "12%"]
expect words_of("at 9:30 on 1/4/26 (a,b)") == ["at", "9:30", "on", "1/4/26", "a", "b"]
expect words_of("Mail _p.nair@acme.example_.") == ["Mail", "p.nair@acme.example"]

expect words_of("Acme's Zürich-based cafe\u{301}")
  == ["Acme", "s", "Zürich", "based", "cafe\u{301}"]

expect words_of(" .. ").is_empty()

test "a term ignores case, punctuation and how an accent was typed" {
  chars = "CAFE\u{301} &\nBar".char_list()
  expect term(chars, Span { start: 0, end: chars.size }) == "café bar"
}

test "an invisible mark that joins letters changes no term, wherever it is in a word" {
  mark = each('\u{ad}', '\u{200c}', '\u{200d}', '\u{2060}')
  plain = each("in Zürich now", "for £48000").char_list()
  var marked = copy plain
  marked.insert(each(0..=plain.size), mark)
  expect term(marked, Span { start: 0, end: marked.size })
    == term(plain, Span { start: 0, end: plain.size })
}

test "no character of a word puts a space in its key" {
  for code in u32(0)..=0x10ffff {
    char = Char.of(code) else continue
    if is_word_char(char) { expect not key([char], Span { start: 0, end: 1 }).has(' ') }
  }
}

expect sentence_of("One. Two^ is \"here.\"  Three!") == "Two^ is \"here.\""
expect sentence_of("One?  Ask Dr. J. Nair^ in St. Albans. No.") == "Ask Dr. J. Nair^ in St. Albans."
expect sentence_of("Title\nIt^ costs 3.5 times\nthat\n- item") == "It^ costs 3.5 times\nthat"
expect sentence_of("{"word ".repeat(10)}in^\nLeeds. Next").ends_with("in^\nLeeds.")
expect sentence_of("# {"word ".repeat(10)}\nLeeds^\n\nnext") == "Leeds^"

test "a word opens a sentence, a cell or a heading" {
  found = read_words("# Big Plan\nWe like Dr. Nair. | One two | Three".char_list())
  openers = found.filter(word => word.is_opening).map(word => word.key)
  expect openers == ["big", "plan", "we", "one", "three"]
  expect found.filter(word => word.is_lower).map(word => word.key) == ["like", "two"]
}

test "paragraphs are separated by blank lines" {
  chars = "\n\nOne\nline\n \n\n  Two".char_list()
  expect paragraph_at(chars, 7).text_in(chars) == "\n\nOne\nline\n \n\n"
  expect paragraph_at(chars, chars.size).text_in(chars) == "  Two"
  expect paragraph_number(chars, 0) == 1 and paragraph_number(chars, chars.size) == 2
  expect paragraph_at([], 0) == Span.at(0)
}

test "every word is inside its sentence and its paragraph" (text: Text) {
  chars = text.char_list()
  for word in words(chars) {
    for around in [sentence_around(chars, word), paragraph_at(chars, word.start)] {
      expect around.start <= word.start and word.end <= around.end <= chars.size
    }
  }
}
