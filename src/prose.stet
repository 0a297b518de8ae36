// Splits prose into words and sentences.
part proofs/prose

import unicode
import ./english
import ./source { Span }

// A line that's this long and has no full stop was probably wrapped, and isn't a title.
const wrapped_line_size = 50

// What may come between two words of one name or figure.
const joiners: List<Text> = [" ", "\u{a0}", "-", "–", "'", "’", "&", " & ", ". "]

// A soft hyphen, or another mark that can't be seen and doesn't divide a word.
fn is_hidden_mark(char: Char) -> Bool { char is '\u{ad}' | '\u{200c}' | '\u{200d}' | '\u{2060}' }

pub fn is_word_char(char: Char) -> Bool {
  match char {
    'a'..='z' | 'A'..='Z' | '0'..='9' | '$' | '%' => true
    _ if Int(char) < 128 => false
    '\u{fe00}'..='\u{fe0f}' => false  // These only choose how a symbol is drawn, as in an emoji.
    else => unicode.is_letter(char)
      or unicode.is_digit(char)
      or unicode.category(char) is :currency_symbol | :nonspacing_mark | :spacing_mark
  }
}

// Whether this is punctuation inside a word, as in 48,000 or priya@example.com.
pub fn is_inner_mark(chars: [Char], at: Size) -> Bool {
  if at == 0 or at + 1 >= chars.size { return false }
  (before, after) = (chars[at - 1], chars[at + 1])
  match chars[at] {
    '.' | '@' | '_' => is_word_char(before) and is_word_char(after)
    ',' | ':' | '/' => unicode.is_digit(before) and unicode.is_digit(after)
    else => is_hidden_mark(chars[at]) and is_word_char(before) and is_word_char(after)
  }
}

pub spec fn is_in_word(chars: [Char], at: Int) -> Bool {
  0 <= at < chars.size and (is_word_char(chars[at]) or is_between_parts(chars, at))
}

spec fn is_between_parts(chars: [Char], at: Int) -> Bool {
  0 < at < chars.size - 1
    and (((chars[at] is '.' | '@' | '_' or is_hidden_mark(chars[at]))
        and is_word_char(chars[at - 1])
        and is_word_char(chars[at + 1]))
      or (chars[at] is ',' | ':' | '/'
        and unicode.is_digit(chars[at - 1])
        and unicode.is_digit(chars[at + 1])))
}

// Whether `span` starts where a word does, and ends where one does.
pub spec fn is_whole_words(chars: [Char], span: Span) -> Bool {
  span.start < span.end <= chars.size
    and is_in_word(chars, span.start)
    and not is_in_word(chars, span.start - 1)
    and is_in_word(chars, span.end - 1)
    and not is_in_word(chars, span.end)
}

pub spec fn is_word(chars: [Char], span: Span) -> Bool {
  is_whole_words(chars, span) and every at in span.start..span.end { is_in_word(chars, at) }
}

// Whether these are all of the words, in order.
pub spec fn are_words(chars: [Char], spans: [Span]) -> Bool {
  (every span in spans { is_word(chars, span) })
    and (every later in 0..spans.size {
      every earlier in 0..later { spans[earlier].end < spans[later].start }
    })
    and every at in 0..chars.size {
      if is_in_word(chars, at) {
        any span in spans { span.has(at) }
      }
    }
}

pub fn words(chars: [Char]) -> List<Span> {
  claim every word in result { is_on_one_line(chars, word) }
  claim are_words(chars, result)

  var found = List<Span>(), at: Size = 0
  while at < chars.size {
    invariant not is_in_word(chars, at - 1) or not is_in_word(chars, at)
    invariant every word in found { is_word(chars, word) and word.end <= at }

    start = at
    while at < chars.size and (is_word_char(chars[at]) or is_inner_mark(chars, at)) { at += 1 }
    if at > start { found.push(Span { start, end: at }) } else { at += 1 }
  }

  found
}

// Returns the word that has the character at `position`.
pub fn word_at(chars: [Char], position: Int) -> Span? {
  claim (result is not none) == is_in_word(chars, position)
  claim if result is some(word) { is_word(chars, word) and word.has(position) }

  if not 0 <= position < chars.size or is_gap(chars, position) { return none }
  Span { start: 0, end: chars.size }.around(position, at => is_gap(chars, at))
}

fn is_gap(chars: [Char], at: Size) -> Bool {
  not (is_word_char(chars[at]) or is_inner_mark(chars, at))
}

// Two spellings of a word have the same key if they differ only in case or hidden marks. Spaces
// divide the keys in a term, so a key has none.
pub type Key = Text where not it.has(' ')

pub fn key(chars: [Char], word: Span) -> Key {
  claim result == key_at(chars, word)

  key_of(chars[word.start..word.end])
}

fn key_of(letters: [Char]) -> Key {
  text = Text.from_chars(letters)
  if text.is_ascii() { return text.lower_ascii() }
  unicode.name_key(Text.from_chars(letters.filter(char => not is_hidden_mark(char))))
}

// This is `key` for claims, which need a value whatever they pass.
pub spec fn key_at(chars: [Char], word: Span) -> [u8] {
  opaque

  claim not result.has(' ')

  if word.end > chars.size { return [] }
  letters = chars[word.start..word.end]
  if letters.size <= 1 << 48 and key_of(letters) returns _ { key_of(letters).bytes } else { [] }
}

pub spec fn keys_at(chars: [Char], spans: [Span]) -> [[u8]] {
  spans.map(span => key_at(chars, span))
}

// The keys of the words in `span`, with a space between each two. Terms are compared in this form.
pub fn term(chars: [Char], span: Span) -> Text {
  spec inside = chars[span.start..span.end]
  claim result == keys_at(inside, words(inside)).join(" ")

  // No word is left out.
  claim every word: Span {
    if is_word(chars, word) and span.holds(word) {
      result.bytes.parts(' ').has(key_at(chars, word))
    }
  } by {
    key_is_in_term(chars, span, words(inside), word)
  }

  part = chars[span.start..span.end]
  term_of(part, words(part))
}

pub fn term_of(chars: [Char], spans: [Span]) -> Text {
  claim result == keys_at(chars, spans).join(" ")

  spans.map(word => key(chars, word)).join(" ")
}

// `is_opening` is true where any word might have a capital, so that one says nothing about a name:
// at the start of a sentence or of a table's cell, and anywhere in a Markdown heading.
pub data Word { span: Span, key: Text, is_lower: Bool, is_opening: Bool }

pub fn read_words(chars: [Char]) -> List<Word> {
  claim every word in result { is_on_one_line(chars, word.span) }
  claim result.map(word => word.span) == words(chars)
  claim every word in result { word.key == key_at(chars, word.span) }

  // A word that has a capital, or no small letter, isn't taken for one in lower case.
  claim every word in result {
    letters = chars[word.span.start..word.span.end]
    word.is_lower
      == ((any char in letters { unicode.is_lower(char) })
        and every char in letters { not unicode.is_upper(char) })
  }

  var found = List<Word>(), gap_start: Size = 0, is_heading = false
  for span in words(chars) {
    var is_opening = found.is_empty()
    for at in gap_start..span.start {
      if chars[at] == '\n' { is_heading = false }
      if chars[at] == '#' and (at == 0 or chars[at - 1] == '\n') { is_heading = true }
      if chars[at] == '|' or is_sentence_break(chars, at) { is_opening = true }
    }

    // A script that has no capitals isn't lower case, since any of its words may be a name.
    letters = chars[span.start..span.end]
    is_lower = letters.any(char => unicode.is_lower(char))
      and not letters.any(char => unicode.is_upper(char))
    found.push(Word { span, key: key(chars, span), is_lower, is_opening: is_opening or is_heading })
    gap_start = span.end
  }

  found
}

pub spec fn is_on_one_line(chars: [Char], span: Span) -> Bool {
  span.end <= chars.size and every at in span.start..span.end { chars[at] != '\n' }
}

pub fn line_start(chars: [Char], at: Size) -> Size {
  if chars[..at].find_last_where(char => char == '\n') is some(end) { end + 1 } else { 0 }
}

// Whether the line break at `at` is in the middle of a paragraph.
fn is_wrap(chars: [Char], at: Size) -> Bool {
  next = chars[at + 1..].first_where(char => char != ' ') else return false
  line = chars[line_start(chars, at)..at]
  if line.is_empty() or line[0] is '#' | '|' { return false }
  unicode.is_lower(next) or (line.size >= wrapped_line_size and is_word_char(next))
}

// Whether the character at `at` is a space or a line break that ends a sentence.
pub fn is_sentence_break(chars: [Char], at: Size) -> Bool {
  if not chars[at].is_space() { return false }
  if chars[at] == '\n' and not is_wrap(chars, at) { return true }
  last =
    chars[..at].find_last_where(char => char is not '"' | '”' | '’' | ')' | '*') else return false
  chars[last] is '!' | '?' or (chars[last] == '.' and not ends_in_abbreviation(chars[..last]))
}

fn ends_in_abbreviation(chars: [Char]) -> Bool {
  before = chars.find_last_where(char => not is_word_char(char) and char != '.')
  word = Span { start: if before is some(at) { at + 1 } else { 0 }, end: chars.size }
  is_initial = word.size() == 1 and unicode.is_upper(chars[word.start])
  is_initial or english.abbreviations.has(key(chars, word))
}

// Whether what's between these two could be inside one name or figure.
pub fn are_joined(chars: [Char], first: Span, second: Span) -> Bool {
  gap = Span { start: first.end, end: second.start }
  for at in gap.start..gap.end {
    if chars[at] == '\n' or is_sentence_break(chars, at) { return false }
  }

  // The second test is for names such as Stoke-on-Trent.
  between = gap.text_in(chars)
  joiners.has(between)
    or (between.starts_with("-") and between.ends_with("-") and not between.has(' '))
}

// This is `are_joined` for claims.
pub spec fn is_join(chars: [Char], first: Span, second: Span) -> Bool {
  chars.size <= 1 << 48
    and are_joined(chars, first, second) returns _
    and are_joined(chars, first, second)
}

// Whether a hyphen joins these two words, even at the end of a line.
pub fn are_hyphenated(chars: [Char], first: Span, second: Span) -> Bool {
  gap = chars[first.end..second.start]
  gap.first() is some('-' | '\u{2010}' | '\u{2011}') and gap[1..] is [] | ['\n']
}

// Whether these two words are in one sentence, with only space between them.
pub fn are_spaced(chars: [Char], first: Span, second: Span) -> Bool {
  for at in first.end..second.start {
    if not chars[at].is_space() or is_sentence_break(chars, at) { return false }
  }

  true
}

// The whole of the sentence, or sentences, that `span` is in.
pub fn sentence_around(chars: [Char], span: Span) -> Span {
  var start = span.start, end = span.end
  while start > 0 and not is_sentence_break(chars, start - 1) { start -= 1 }
  while start < span.start and chars[start].is_space() { start += 1 }
  while end < chars.size and not is_sentence_break(chars, end) { end += 1 }
  Span { start, end }
}

// The paragraph at `position`, with the blank lines that follow it.
pub fn paragraph_at(chars: [Char], position: Size) -> Span {
  starts = paragraph_starts(chars)
  next = starts.partition_point(start => start <= position)
  Span { start: starts[next - 1], end: starts.get(next) else chars.size }
}

// Counts from 1.
pub fn paragraph_number(chars: [Char], position: Size) -> Size {
  paragraph_starts(chars).count(start => start <= position)
}

pub fn paragraph_starts(chars: [Char]) -> List<Size> {
  var starts: List<Size> = [0], line_breaks = 0, line = 0, has_text = false
  for at, char in chars {
    if char == '\n' {
      line_breaks += 1
      line = at + 1
    } else if not char.is_space() {
      if has_text and line_breaks >= 2 { starts.push(line) }
      (has_text, line_breaks) = (true, 0)
    }
  }

  starts
}
