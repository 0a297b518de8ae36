// Where a sentence begins.
import unicode
import ./english
import ./paragraphs
import ./prose { Key, is_word_char }
import ./source { Span }

// A line that's this long and has no full stop was probably wrapped, so even a common word that has
// a capital after it is a name.
const wrapped_line_size = 50

// `is_opening` is true where any word might have a capital, so that one says nothing about a name:
// at the start of a sentence or of a table's cell, and anywhere in a Markdown heading. `may_open`
// is true there too, and where it's doubtful whether a sentence starts.
pub data Word { span: Span, key: Key, is_lower: Bool, is_opening: Bool, may_open: Bool }

pub fn read_words(chars: [Char]) -> List<Word> {
  claim every word in result { prose.is_on_one_line(chars, word.span) }
  claim result.map(word => word.span) == prose.words(chars)
  claim every word in result { word.key == prose.key_at(chars, word.span) }

  // A word that has a capital, or no small letter, isn't taken for one in lower case.
  claim every word in result {
    letters = chars[word.span.start..word.span.end]
    word.is_lower
      == ((any char in letters { unicode.is_lower(char) })
        and every char in letters { not unicode.is_upper(char) })
  }

  var found = List<Word>(), gap_start: Size = 0, is_heading = false
  var list_numbers = Set<Int>()  // These are the paragraph's, so far.
  for span in prose.words(chars) {
    var is_opening = found.is_empty(), may_open = false, line_breaks = 0
    for at in gap_start..span.start {
      if chars[at] == '\n' { (is_heading, line_breaks) = (false, line_breaks + 1) }
      if chars[at] == '#' and (at == 0 or chars[at - 1] == '\n') { is_heading = true }
      if chars[at] == '|' { is_opening = true }
      if stop_at(chars, at) is :absent { continue }
      may_open = true
      if is_sentence_break(chars, at) { is_opening = true }
    }

    if is_heading { is_opening = true }
    if line_breaks >= 2 { list_numbers.clear() }
    word_key = prose.key(chars, span)
    if line_number(chars, span, word_key) is some(number)
        and (is_opening or number == 1 or list_numbers.has(number - 1)) {
      list_numbers.add(number)
      is_opening = true
    }

    // A script that has no capitals isn't lower case, since any of its words may be a name.
    letters = chars[span.start..span.end]
    is_lower = letters.any(char => unicode.is_lower(char))
      and not letters.any(char => unicode.is_upper(char))
    found.push(Word { span, key: word_key, is_lower, is_opening, may_open: may_open or is_opening })
    gap_start = span.end
  }

  found
}

// Those of the words, which are in order, that start in `span`.
pub fn words_in(words: [Word], span: Span) -> [Word] {
  rest = words[words.partition_point(word => word.span.start < span.start)..]
  rest[..rest.partition_point(word => word.span.start < span.end)]
}

fn line_start(chars: [Char], at: Size) -> Size {
  if chars[..at].find_last_where(char => char == '\n') is some(end) { end + 1 } else { 0 }
}

// Whether a word, or the edge of a table's cell, comes before `position` on its line.
pub spec fn is_inside_line(chars: [Char], position: Size) -> Bool {
  position <= chars.size and any at in 0..position {
    (is_word_char(chars[at]) or chars[at] == '|')
      and prose.is_on_one_line(chars, Span { start: at, end: position })
  }
}

// A bullet or a heading's mark may come before `position`, but not a word or a table's edge.
fn begins_line(chars: [Char], position: Size) -> Bool {
  claim result == not is_inside_line(chars, position)

  for at in reverse 0..position {
    if chars[at] == '\n' { return true }
    if is_word_char(chars[at]) or chars[at] == '|' { return false }
  }

  true
}

// The word's value, if it's a number that's written where and how a list's would be.
fn line_number(chars: [Char], word: Span, word_key: Str) -> Int? {
  claim if result is not none { not is_inside_line(chars, word.start) }

  if word_key.size > 2 or chars.get(word.end) is not some('.' | ')') { return none }
  if begins_line(chars, word.start) { word_key.to_int() } else { none }
}

pub fn is_list_number(chars: [Char], word: Word) -> Bool {
  claim if result {
    word.is_opening and not is_inside_line(chars, word.span.start)
  }

  word.is_opening and line_number(chars, word.span, word.key) is not none
}

// Whether a sentence ends at a space or a line break. Where that's doubtful, it only does before a
// common word.
pub type Stop = absent | doubtful | certain

pub fn stop_at(chars: [Char], at: Size) -> Stop {
  if not chars[at].is_space() { return :absent }
  stop = stop_after(chars[..at])
  if chars[at] != '\n' or stop is :certain or is_wrap(chars, at) { return stop }
  if divides_blocks(chars, at) { :certain } else { :doubtful }
}

// What the punctuation at the end of this text says.
fn stop_after(chars: [Char]) -> Stop {
  last = chars.find_last_where(char => char is not '"' | '”' | '’' | ')' | '*') else return :absent
  if chars[last] is '!' | '?' { return :certain }
  if chars[last] != '.' { return :absent }

  before = chars[..last].find_last_where(char => not is_word_char(char) and char != '.')
  word = Span { start: if before is some(at) { at + 1 } else { 0 }, end: last }
  is_initials = are_initials(chars[word.start..last + 1])
  word_key = prose.key(chars, word)
  if (is_initials and word.size() == 1) or english.abbreviations.has(word_key) { return :absent }
  if is_initials or english.doubtful_titles.has(word_key) { :doubtful } else { :certain }
}

// Whether each letter is a capital with a full stop, as in "J." or "U.S."
fn are_initials(chars: [Char]) -> Bool {
  chars.chunks(2).all(pair => pair is [letter, '.'] and unicode.is_upper(letter))
}

// Whether the line break at `at` is plainly in the middle of a paragraph.
fn is_wrap(chars: [Char], at: Size) -> Bool {
  next = chars[at + 1..].first_where(char => char != ' ') else return false
  line = chars[line_start(chars, at)..at]
  if line.is_empty() or line[0] is '#' | '|' { return false }
  unicode.is_lower(next) or (line.size >= wrapped_line_size and is_word_char(next))
}

// Whether the line break at `at` is next to a heading, a table's row or a line with no words, or
// comes before a bullet.
fn divides_blocks(chars: [Char], at: Size) -> Bool {
  line = unquoted(chars[line_start(chars, at)..at])
  rest = chars[at + 1..]
  next = unquoted(rest[..rest.find('\n') else rest.size])
  is_block(line) or is_block(next) or (line.has('|') and next.has('|')) or has_bullet(next)
}

fn unquoted(line: [Char]) -> [Char] {
  line[(line.find_where(char => char != '>' and not char.is_space()) else line.size)..]
}

fn is_block(line: [Char]) -> Bool {
  line.first() is some('#' | '|') or not line.any(char => is_word_char(char))
}

fn has_bullet(line: [Char]) -> Bool {
  line.first() is some('•' | '◦' | '‣' | '·' | '●' | '○' | '■' | '▪')
    or (line is ['-' | '*' | '+' | '–' | '—', after, ..] and after.is_space())
}

// Whether the character at `at` is a space or a line break that ends a sentence. A list's numbers
// begin sentences too, but it takes `read_words` to tell which those are.
pub fn is_sentence_break(chars: [Char], at: Size) -> Bool {
  match stop_at(chars, at) {
    :absent => false
    :doubtful => is_before_common_word(chars, at)
    :certain => true
  }
}

// The "A" of "A. Brown" isn't one.
fn is_before_common_word(chars: [Char], at: Size) -> Bool {
  distance = chars[at..].find_where(char => is_word_char(char)) else return false
  word = prose.word_at(chars, at + distance) else panic("a letter is in a word")
  english.common_words.has(prose.key(chars, word)) and not is_initial(chars, word)
}

pub fn is_initial(chars: [Char], word: Span) -> Bool {
  word.size() == 1 and chars.get(word.end) == '.'
}

// The whole of the sentence, or sentences, that `span` is in.
pub fn around(chars: [Char], span: Span) -> Span {
  var start = span.start, end = span.end
  while start > 0 and not is_sentence_break(chars, start - 1) { start -= 1 }
  while end < chars.size and not is_sentence_break(chars, end) { end += 1 }

  // A list's numbers divide it too. Finding those means reading the whole paragraph.
  if chars[start..end].has('\n') {
    for item in item_starts(chars, paragraphs.around(chars, span.start)) {
      if item <= span.start { start = max(start, item) }
      if item > span.end { end = min(end, item - 1) }
    }
  }

  while start < span.start and chars[start].is_space() { start += 1 }
  Span { start, end }
}

// Where each of the paragraph's lines that has a list's number starts.
fn item_starts(chars: [Char], paragraph: Span) -> List<Size> {
  part = chars[paragraph.start..paragraph.end]
  numbers = read_words(part).filter(word => is_list_number(part, word))
  numbers.map(word => line_start(chars, paragraph.start + word.span.start))
}
