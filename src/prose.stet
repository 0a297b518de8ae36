// Splits prose into words and sentences.
part proofs/prose

import unicode
import ./english
import ./source { Span }

// A line that's this long and has no full stop was probably wrapped, so even a common word that has
// a capital after it is a name.
const wrapped_line_size = 50

// What may come between two words of one name or figure.
const joiners: List<Text> = [" ", "\u{a0}", "-", "–", "'", "’", "&", " & ", ". "]

// A soft hyphen, or another mark that can't be seen and doesn't divide a word.
fn is_hidden_mark(char: Char) -> Bool { char is '\u{ad}' | '\u{200c}' | '\u{200d}' | '\u{2060}' }

pub fn is_word_char(char: Char) -> Bool {
  match char {
    'a'..='z' | 'A'..='Z' | '0'..='9' | '$' | '%' => true
    _ if Int(char) < 128 => false
    '\u{fe00}'..='\u{fe0f}' => false  // These only choose how a symbol is drawn, as in an emoji.
    else => unicode.is_letter(char)
      or unicode.is_digit(char)
      or unicode.category(char) is :currency_symbol | :nonspacing_mark | :spacing_mark
  }
}

// Whether this is punctuation inside a word, as in 48,000 or priya@example.com.
pub fn is_inner_mark(chars: [Char], at: Size) -> Bool {
  if at == 0 or at + 1 >= chars.size { return false }
  (before, after) = (chars[at - 1], chars[at + 1])
  match chars[at] {
    '.' | '@' | '_' => is_word_char(before) and is_word_char(after)
    ',' | ':' | '/' => unicode.is_digit(before) and unicode.is_digit(after)
    else => is_hidden_mark(chars[at]) and is_word_char(before) and is_word_char(after)
  }
}

pub spec fn is_in_word(chars: [Char], at: Int) -> Bool {
  0 <= at < chars.size and (is_word_char(chars[at]) or is_between_parts(chars, at))
}

spec fn is_between_parts(chars: [Char], at: Int) -> Bool {
  0 < at < chars.size - 1
    and (((chars[at] is '.' | '@' | '_' or is_hidden_mark(chars[at]))
        and is_word_char(chars[at - 1])
        and is_word_char(chars[at + 1]))
      or (chars[at] is ',' | ':' | '/'
        and unicode.is_digit(chars[at - 1])
        and unicode.is_digit(chars[at + 1])))
}

// Whether `span` starts where a word does, and ends where one does.
pub spec fn is_whole_words(chars: [Char], span: Span) -> Bool {
  span.start < span.end <= chars.size
    and is_in_word(chars, span.start)
    and not is_in_word(chars, span.start - 1)
    and is_in_word(chars, span.end - 1)
    and not is_in_word(chars, span.end)
}

pub spec fn is_word(chars: [Char], span: Span) -> Bool {
  is_whole_words(chars, span) and every at in span.start..span.end { is_in_word(chars, at) }
}

// Whether these are all of the words, in order.
pub spec fn are_words(chars: [Char], spans: [Span]) -> Bool {
  (every span in spans { is_word(chars, span) })
    and (every later in 0..spans.size {
      every earlier in 0..later { spans[earlier].end < spans[later].start }
    })
    and every at in 0..chars.size {
      if is_in_word(chars, at) {
        any span in spans { span.has(at) }
      }
    }
}

pub fn words(chars: [Char]) -> List<Span> {
  claim every word in result { is_on_one_line(chars, word) }
  claim are_words(chars, result)

  var found = List<Span>(), at: Size = 0
  while at < chars.size {
    invariant not is_in_word(chars, at - 1) or not is_in_word(chars, at)
    invariant every word in found { is_word(chars, word) and word.end <= at }

    start = at
    while at < chars.size and (is_word_char(chars[at]) or is_inner_mark(chars, at)) { at += 1 }
    if at > start { found.push(Span { start, end: at }) } else { at += 1 }
  }

  found
}

// Returns the word that has the character at `position`.
pub fn word_at(chars: [Char], position: Int) -> Span? {
  claim (result is not none) == is_in_word(chars, position)
  claim if result is some(word) { is_word(chars, word) and word.has(position) }

  if not 0 <= position < chars.size or is_gap(chars, position) { return none }
  Span { start: 0, end: chars.size }.around(position, at => is_gap(chars, at))
}

fn is_gap(chars: [Char], at: Size) -> Bool {
  not (is_word_char(chars[at]) or is_inner_mark(chars, at))
}

// Two spellings of a word have the same key if they differ only in case or hidden marks. Spaces
// divide the keys in a term, so a key has none.
pub type Key = Text where not it.has(' ')

pub fn key(chars: [Char], word: Span) -> Key {
  claim result == key_at(chars, word)

  key_of(chars[word.start..word.end])
}

fn key_of(letters: [Char]) -> Key {
  text = Text.from_chars(letters)
  if text.is_ascii() { return text.lower_ascii() }
  unicode.name_key(Text.from_chars(letters.filter(char => not is_hidden_mark(char))))
}

// This is `key` for claims, which need a value whatever they pass.
pub spec fn key_at(chars: [Char], word: Span) -> [u8] {
  opaque

  claim not result.has(' ')

  if word.end > chars.size { return [] }
  letters = chars[word.start..word.end]
  if letters.size <= 1 << 48 and key_of(letters) returns _ { key_of(letters).bytes } else { [] }
}

pub spec fn keys_at(chars: [Char], spans: [Span]) -> [[u8]] {
  spans.map(span => key_at(chars, span))
}

// The keys of the words in `span`, with a space between each two. Terms are compared in this form.
pub fn term(chars: [Char], span: Span) -> Text {
  spec inside = chars[span.start..span.end]
  claim result == keys_at(inside, words(inside)).join(" ")

  // No word is left out.
  claim every word: Span {
    if is_word(chars, word) and span.holds(word) {
      result.bytes.parts(' ').has(key_at(chars, word))
    }
  } by {
    key_is_in_term(chars, span, words(inside), word)
  }

  part = chars[span.start..span.end]
  term_of(part, words(part))
}

pub fn term_of(chars: [Char], spans: [Span]) -> Text {
  claim result == keys_at(chars, spans).join(" ")

  spans.map(word => key(chars, word)).join(" ")
}

// `is_opening` is true where any word might have a capital, so that one says nothing about a name:
// at the start of a sentence or of a table's cell, and anywhere in a Markdown heading. `may_open`
// is true there too, and where it's doubtful whether a sentence starts.
pub data Word { span: Span, key: Key, is_lower: Bool, is_opening: Bool, may_open: Bool }

pub fn read_words(chars: [Char]) -> List<Word> {
  claim every word in result { is_on_one_line(chars, word.span) }
  claim result.map(word => word.span) == words(chars)
  claim every word in result { word.key == key_at(chars, word.span) }

  // A word that has a capital, or no small letter, isn't taken for one in lower case.
  claim every word in result {
    letters = chars[word.span.start..word.span.end]
    word.is_lower
      == ((any char in letters { unicode.is_lower(char) })
        and every char in letters { not unicode.is_upper(char) })
  }

  var found = List<Word>(), gap_start: Size = 0, is_heading = false
  var list_numbers = Set<Int>()  // These are the paragraph's, so far.
  for span in words(chars) {
    var is_opening = found.is_empty(), may_open = false, line_breaks = 0
    for at in gap_start..span.start {
      if chars[at] == '\n' { (is_heading, line_breaks) = (false, line_breaks + 1) }
      if chars[at] == '#' and (at == 0 or chars[at - 1] == '\n') { is_heading = true }
      if chars[at] == '|' { is_opening = true }
      if stop_at(chars, at) is :absent { continue }
      may_open = true
      if is_sentence_break(chars, at) { is_opening = true }
    }

    if is_heading { is_opening = true }
    if line_breaks >= 2 { list_numbers.clear() }
    word_key = key(chars, span)
    if line_number(chars, span, word_key) is some(number)
        and (is_opening or number == 1 or list_numbers.has(number - 1)) {
      list_numbers.add(number)
      is_opening = true
    }

    // A script that has no capitals isn't lower case, since any of its words may be a name.
    letters = chars[span.start..span.end]
    is_lower = letters.any(char => unicode.is_lower(char))
      and not letters.any(char => unicode.is_upper(char))
    found.push(Word { span, key: word_key, is_lower, is_opening, may_open: may_open or is_opening })
    gap_start = span.end
  }

  found
}

// Those of the words, which are in order, that start in `span`.
pub fn words_in(words: [Word], span: Span) -> [Word] {
  rest = words[words.partition_point(word => word.span.start < span.start)..]
  rest[..rest.partition_point(word => word.span.start < span.end)]
}

pub spec fn is_on_one_line(chars: [Char], span: Span) -> Bool {
  span.end <= chars.size and every at in span.start..span.end { chars[at] != '\n' }
}

pub fn line_start(chars: [Char], at: Size) -> Size {
  if chars[..at].find_last_where(char => char == '\n') is some(end) { end + 1 } else { 0 }
}

// Whether a word, or the edge of a table's cell, comes before `position` on its line.
pub spec fn is_inside_line(chars: [Char], position: Size) -> Bool {
  position <= chars.size and any at in 0..position {
    (is_word_char(chars[at]) or chars[at] == '|')
      and is_on_one_line(chars, Span { start: at, end: position })
  }
}

// A bullet or a heading's mark may come before `position`, but not a word or a table's edge.
fn begins_line(chars: [Char], position: Size) -> Bool {
  claim result == not is_inside_line(chars, position)

  for at in reverse 0..position {
    if chars[at] == '\n' { return true }
    if is_word_char(chars[at]) or chars[at] == '|' { return false }
  }

  true
}

// The word's value, if it's a number that's written where and how a list's would be.
fn line_number(chars: [Char], word: Span, word_key: Str) -> Int? {
  claim if result is not none { not is_inside_line(chars, word.start) }

  if word_key.size > 2 or chars.get(word.end) is not some('.' | ')') { return none }
  if begins_line(chars, word.start) { word_key.to_int() } else { none }
}

pub fn is_list_number(chars: [Char], word: Word) -> Bool {
  claim if result {
    word.is_opening and not is_inside_line(chars, word.span.start)
  }

  word.is_opening and line_number(chars, word.span, word.key) is not none
}

// Whether a sentence ends at a space or a line break. Where that's doubtful, it only does before a
// common word.
type Stop = absent | doubtful | certain

fn stop_at(chars: [Char], at: Size) -> Stop {
  if not chars[at].is_space() { return :absent }
  stop = stop_after(chars[..at])
  if chars[at] != '\n' or stop is :certain or is_wrap(chars, at) { return stop }
  if divides_blocks(chars, at) { :certain } else { :doubtful }
}

// What the punctuation at the end of this text says.
fn stop_after(chars: [Char]) -> Stop {
  last = chars.find_last_where(char => char is not '"' | '”' | '’' | ')' | '*') else return :absent
  if chars[last] is '!' | '?' { return :certain }
  if chars[last] != '.' { return :absent }

  before = chars[..last].find_last_where(char => not is_word_char(char) and char != '.')
  word = Span { start: if before is some(at) { at + 1 } else { 0 }, end: last }
  is_initials = are_initials(chars[word.start..last + 1])
  word_key = key(chars, word)
  if (is_initials and word.size() == 1) or english.abbreviations.has(word_key) { return :absent }
  if is_initials or english.doubtful_titles.has(word_key) { :doubtful } else { :certain }
}

// Whether each letter is a capital with a full stop, as in "J." or "U.S."
fn are_initials(chars: [Char]) -> Bool {
  chars.chunks(2).all(pair => pair is [letter, '.'] and unicode.is_upper(letter))
}

// Whether the line break at `at` is plainly in the middle of a paragraph.
fn is_wrap(chars: [Char], at: Size) -> Bool {
  next = chars[at + 1..].first_where(char => char != ' ') else return false
  line = chars[line_start(chars, at)..at]
  if line.is_empty() or line[0] is '#' | '|' { return false }
  unicode.is_lower(next) or (line.size >= wrapped_line_size and is_word_char(next))
}

// Whether the line break at `at` is next to a heading, a table's row or a line with no words, or
// comes before a bullet.
fn divides_blocks(chars: [Char], at: Size) -> Bool {
  line = unquoted(chars[line_start(chars, at)..at])
  rest = chars[at + 1..]
  next = unquoted(rest[..rest.find('\n') else rest.size])
  is_block(line) or is_block(next) or (line.has('|') and next.has('|')) or has_bullet(next)
}

fn unquoted(line: [Char]) -> [Char] {
  line[(line.find_where(char => char != '>' and not char.is_space()) else line.size)..]
}

fn is_block(line: [Char]) -> Bool {
  line.first() is some('#' | '|') or not line.any(char => is_word_char(char))
}

fn has_bullet(line: [Char]) -> Bool {
  line.first() is some('•' | '◦' | '‣' | '·' | '●' | '○' | '■' | '▪')
    or (line is ['-' | '*' | '+' | '–' | '—', after, ..] and after.is_space())
}

// Whether the character at `at` is a space or a line break that ends a sentence. A list's numbers
// begin sentences too, but it takes `read_words` to tell which those are.
fn is_sentence_break(chars: [Char], at: Size) -> Bool {
  match stop_at(chars, at) {
    :absent => false
    :doubtful => is_before_common_word(chars, at)
    :certain => true
  }
}

// The "A" of "A. Brown" isn't one.
fn is_before_common_word(chars: [Char], at: Size) -> Bool {
  distance = chars[at..].find_where(char => is_word_char(char)) else return false
  word = word_at(chars, at + distance) else panic("a letter is in a word")
  english.common_words.has(key(chars, word)) and not is_initial(chars, word)
}

pub fn is_initial(chars: [Char], word: Span) -> Bool {
  word.size() == 1 and chars.get(word.end) == '.'
}

// Whether what's between these two could be inside one name or figure.
pub fn are_joined(chars: [Char], first: Span, second: Span) -> Bool {
  gap = Span { start: first.end, end: second.start }
  for at in gap.start..gap.end {
    if chars[at] == '\n' or is_sentence_break(chars, at) { return false }
  }

  // The second test is for names such as Stoke-on-Trent.
  between = gap.text_in(chars)
  joiners.has(between)
    or (between.starts_with("-") and between.ends_with("-") and not between.has(' '))
}

// This is `are_joined` for claims.
pub spec fn is_join(chars: [Char], first: Span, second: Span) -> Bool {
  chars.size <= 1 << 48
    and are_joined(chars, first, second) returns _
    and are_joined(chars, first, second)
}

// Whether a hyphen joins these two words, even at the end of a line.
pub fn are_hyphenated(chars: [Char], first: Span, second: Span) -> Bool {
  gap = chars[first.end..second.start]
  gap.first() is some('-' | '\u{2010}' | '\u{2011}') and gap[1..] is [] | ['\n']
}

// Whether these two words are plainly in one sentence, with only space between them.
pub fn are_spaced(chars: [Char], first: Span, second: Span) -> Bool {
  for at in first.end..second.start {
    if not chars[at].is_space() or stop_at(chars, at) is not :absent { return false }
  }

  true
}

// The whole of the sentence, or sentences, that `span` is in.
pub fn sentence_around(chars: [Char], span: Span) -> Span {
  var start = span.start, end = span.end
  while start > 0 and not is_sentence_break(chars, start - 1) { start -= 1 }
  while end < chars.size and not is_sentence_break(chars, end) { end += 1 }

  // A list's numbers divide it too. Finding those means reading the whole paragraph.
  if chars[start..end].has('\n') {
    for item in item_starts(chars, paragraph_at(chars, span.start)) {
      if item <= span.start { start = max(start, item) }
      if item > span.end { end = min(end, item - 1) }
    }
  }

  while start < span.start and chars[start].is_space() { start += 1 }
  Span { start, end }
}

// Where each of the paragraph's lines that has a list's number starts.
fn item_starts(chars: [Char], paragraph: Span) -> List<Size> {
  part = chars[paragraph.start..paragraph.end]
  numbers = read_words(part).filter(word => is_list_number(part, word))
  numbers.map(word => line_start(chars, paragraph.start + word.span.start))
}

// The paragraph at `position`, with the blank lines that follow it.
pub fn paragraph_at(chars: [Char], position: Size) -> Span {
  starts = paragraph_starts(chars)
  next = starts.partition_point(start => start <= position)
  Span { start: starts[next - 1], end: starts.get(next) else chars.size }
}

// Counts from 1.
pub fn paragraph_number(chars: [Char], position: Size) -> Size {
  paragraph_starts(chars).count(start => start <= position)
}

pub fn paragraph_starts(chars: [Char]) -> List<Size> {
  var starts: List<Size> = [0], line_breaks = 0, line = 0, has_text = false
  for at, char in chars {
    if char == '\n' {
      line_breaks += 1
      line = at + 1
    } else if not char.is_space() {
      if has_text and line_breaks >= 2 { starts.push(line) }
      (has_text, line_breaks) = (true, 0)
    }
  }

  starts
}
