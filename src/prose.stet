// Splits prose into words, and gives the form in which words and terms are compared.
part proofs/prose

import unicode
import ./source { Span }

// A soft hyphen, or another mark that can't be seen and doesn't divide a word.
fn is_hidden_mark(char: Char) -> Bool { char is '\u{ad}' | '\u{200c}' | '\u{200d}' | '\u{2060}' }

pub fn is_word_char(char: Char) -> Bool {
  match char {
    'a'..='z' | 'A'..='Z' | '0'..='9' | '$' | '%' => true
    _ if Int(char) < 128 => false
    '\u{fe00}'..='\u{fe0f}' => false  // These only choose how a symbol is drawn, as in an emoji.
    else => unicode.is_letter(char)
      or unicode.is_digit(char)
      or unicode.category(char) is :currency_symbol | :nonspacing_mark | :spacing_mark
  }
}

// Whether this is punctuation inside a word, as in 48,000 or priya@example.com.
pub fn is_inner_mark(chars: [Char], at: Size) -> Bool {
  if at == 0 or at + 1 >= chars.size { return false }
  (before, after) = (chars[at - 1], chars[at + 1])
  match chars[at] {
    '.' | '@' | '_' => is_word_char(before) and is_word_char(after)
    ',' | ':' | '/' => unicode.is_digit(before) and unicode.is_digit(after)
    else => is_hidden_mark(chars[at]) and is_word_char(before) and is_word_char(after)
  }
}

pub spec fn is_in_word(chars: [Char], at: Int) -> Bool {
  0 <= at < chars.size and (is_word_char(chars[at]) or is_between_parts(chars, at))
}

spec fn is_between_parts(chars: [Char], at: Int) -> Bool {
  0 < at < chars.size - 1
    and (((chars[at] is '.' | '@' | '_' or is_hidden_mark(chars[at]))
        and is_word_char(chars[at - 1])
        and is_word_char(chars[at + 1]))
      or (chars[at] is ',' | ':' | '/'
        and unicode.is_digit(chars[at - 1])
        and unicode.is_digit(chars[at + 1])))
}

// Whether `span` starts where a word does, and ends where one does.
pub spec fn is_whole_words(chars: [Char], span: Span) -> Bool {
  span.start < span.end <= chars.size
    and is_in_word(chars, span.start)
    and not is_in_word(chars, span.start - 1)
    and is_in_word(chars, span.end - 1)
    and not is_in_word(chars, span.end)
}

pub spec fn is_word(chars: [Char], span: Span) -> Bool {
  is_whole_words(chars, span) and every at in span.start..span.end { is_in_word(chars, at) }
}

// Whether these are all of the words, in order.
pub spec fn are_words(chars: [Char], spans: [Span]) -> Bool {
  (every span in spans { is_word(chars, span) })
    and (every later in 0..spans.size {
      every earlier in 0..later { spans[earlier].end < spans[later].start }
    })
    and every at in 0..chars.size {
      if is_in_word(chars, at) {
        any span in spans { span.has(at) }
      }
    }
}

pub spec fn is_on_one_line(chars: [Char], span: Span) -> Bool {
  span.end <= chars.size and every at in span.start..span.end { chars[at] != '\n' }
}

pub fn words(chars: [Char]) -> List<Span> {
  claim every word in result { is_on_one_line(chars, word) }
  claim are_words(chars, result)

  var found = List<Span>(), at: Size = 0
  while at < chars.size {
    invariant not is_in_word(chars, at - 1) or not is_in_word(chars, at)
    invariant every word in found { is_word(chars, word) and word.end <= at }

    start = at
    while at < chars.size and (is_word_char(chars[at]) or is_inner_mark(chars, at)) { at += 1 }
    if at > start { found.push(Span { start, end: at }) } else { at += 1 }
  }

  found
}

// Returns the word that has the character at `position`.
pub fn word_at(chars: [Char], position: Int) -> Span? {
  claim (result is not none) == is_in_word(chars, position)
  claim if result is some(word) { is_word(chars, word) and word.has(position) }

  if not 0 <= position < chars.size or is_gap(chars, position) { return none }
  Span { start: 0, end: chars.size }.around(position, at => is_gap(chars, at))
}

fn is_gap(chars: [Char], at: Size) -> Bool {
  not (is_word_char(chars[at]) or is_inner_mark(chars, at))
}

// A script that has no capitals isn't lower case, since any of its words may be a name.
pub fn is_lower(chars: [Char], word: Span) -> Bool {
  letters = chars[word.start..word.end]
  letters.any(char => unicode.is_lower(char)) and not letters.any(char => unicode.is_upper(char))
}

// Two spellings of a word have the same key if they differ only in case or hidden marks. Spaces
// divide the keys in a term, so a key has none.
pub type Key = Text where not it.has(' ')

pub fn key(chars: [Char], word: Span) -> Key {
  claim result == key_at(chars, word)

  key_of(chars[word.start..word.end])
}

fn key_of(letters: [Char]) -> Key {
  text = Text.from_chars(letters)
  if text.is_ascii() { return text.lower_ascii() }
  unicode.name_key(Text.from_chars(letters.filter(char => not is_hidden_mark(char))))
}

// This is `key` for claims, which need a value whatever they pass.
pub spec fn key_at(chars: [Char], word: Span) -> [u8] {
  opaque

  claim not result.has(' ')

  if word.end > chars.size { return [] }
  letters = chars[word.start..word.end]
  if letters.size <= 1 << 48 and key_of(letters) returns _ { key_of(letters).bytes } else { [] }
}

pub spec fn keys_at(chars: [Char], spans: [Span]) -> [[u8]] {
  spans.map(span => key_at(chars, span))
}

// The keys of the words in `span`, with a space between each two. Terms are compared in this form.
pub fn term(chars: [Char], span: Span) -> Text {
  spec inside = chars[span.start..span.end]
  claim result == keys_at(inside, words(inside)).join(" ")

  // No word is left out.
  claim every word: Span {
    if is_word(chars, word) and span.holds(word) {
      result.bytes.parts(' ').has(key_at(chars, word))
    }
  } by {
    key_is_in_term(chars, span, words(inside), word)
  }

  part = chars[span.start..span.end]
  term_of(part, words(part))
}

pub fn term_of(chars: [Char], spans: [Span]) -> Text {
  claim result == keys_at(chars, spans).join(" ")

  spans.map(word => key(chars, word)).join(" ")
}
