// Where a sentence begins. Punctuation and line breaks can be judged where they stand, but a list's
// numbers depend on the lines before them. `read_words` and `around` each go by all three.
import unicode
import ./english
import ./paragraphs
import ./prose { Key, is_word_char }
import ./source { Span }

// Whether a sentence begins at some place. Text can't always show that, as after "U.S."
pub type Opening = absent | doubtful | certain

// A capital says nothing about a name where `opening` is certain. So that's also how it's given at
// the start of a table's cell, and anywhere in a Markdown heading.
pub data Word { span: Span, key: Key, is_lower: Bool, opening: Opening }

pub fn read_words(chars: [Char]) -> List<Word> {
  claim every word in result { prose.is_on_one_line(chars, word.span) }
  claim result.map(word => word.span) == prose.words(chars)
  claim every word in result { word.key == prose.key_at(chars, word.span) }

  // A word that has a capital, or no small letter, isn't taken for one in lower case.
  claim every word in result {
    letters = chars[word.span.start..word.span.end]
    word.is_lower
      == ((any char in letters { unicode.is_lower(char) })
        and every char in letters { not unicode.is_upper(char) })
  }

  var found = List<Word>(), reader = Reader {}
  for span in prose.words(chars) {
    found.push(Word {
      span,
      key: prose.key(chars, span),
      is_lower: prose.is_lower(chars, span),
      opening: reader.pass_word(chars, span),
    })
  }

  found
}

// Those of the words, which are in order, that start in `span`.
pub fn words_in(words: [Word], span: Span) -> [Word] {
  rest = words[words.partition_point(word => word.span.start < span.start)..]
  rest[..rest.partition_point(word => word.span.start < span.end)]
}

// Goes through a text's words in order, and remembers what bears on the next one.
type Reader { position: Size = 0, is_in_heading: Bool = false, numbering: Numbering = Numbering {} }

fn Reader.pass_word(edit self, chars: [Char], word: Span) -> Opening {
  opening = @pass_gap(chars, Span { start: @position, end: word.start })
  @position = word.end
  is_item = line_number(chars, word) is some(number) and @numbering.accept(number, opening)
  if is_item { :certain } else { opening }
}

// Returns what the spaces and marks before a word say of it.
fn Reader.pass_gap(edit self, chars: [Char], gap: Span) -> Opening {
  marks = chars[gap.start..gap.end]
  line_breaks = marks.count(char => char == '\n')
  is_first = gap.start == 0
  if is_first or line_breaks > 0 { @is_in_heading = chars[line_start(chars, gap.end)] == '#' }
  if line_breaks >= 2 { @numbering = Numbering {} }
  if is_first or @is_in_heading or marks.has('|') { :certain } else { strongest_stop(chars, gap) }
}

// The whole of the sentence, or sentences, that `span` is in. A heading or a table's row is kept
// together.
pub fn around(chars: [Char], span: Span) -> Span {
  var breaks = Breaks { near: span.start }, start = span.start, end = span.end
  while start > 0 and not breaks.has(chars, start - 1) { start -= 1 }
  while end < chars.size and not breaks.has(chars, end) { end += 1 }
  while start < span.start and chars[start].is_space() { start += 1 }
  Span { start, end }
}

// The spaces and line breaks that end a sentence, in the paragraph at `near`. Finding its list's
// items means reading all of it, so that waits until a line break has to be judged.
type Breaks { near: Size, items: Set<Size>? = none }

fn Breaks.has(edit self, chars: [Char], at: Size) -> Bool {
  if stop_at(chars, at) is :certain { return true }
  if chars[at] != '\n' { return false }
  if @items is none { @items = item_starts(chars, paragraphs.around(chars, @near)) }
  @items is some(starts) and starts.has(at + 1)
}

// Punctuation and line breaks

fn strongest_stop(chars: [Char], gap: Span) -> Opening {
  var strongest = Opening.absent
  for at in gap.start..gap.end {
    match stop_at(chars, at) {
      :absent => {}
      :doubtful => strongest = :doubtful
      :certain => return :certain
    }
  }

  strongest
}

// Whether punctuation or a line break begins a sentence after the character at `at`. A common word
// that comes next settles any doubt.
pub fn stop_at(chars: [Char], at: Size) -> Opening {
  if not chars[at].is_space() { return :absent }
  var stop = stop_after(chars[..at])
  if chars[at] == '\n' and stop is not :certain and not is_wrap(chars, at) {
    stop = if divides_blocks(chars, at) { :certain } else { :doubtful }
  }

  if stop is :doubtful and is_before_common_word(chars, at) { :certain } else { stop }
}

// What the punctuation at the end of this text says.
fn stop_after(chars: [Char]) -> Opening {
  last = chars.find_last_where(char => char is not '"' | '”' | '’' | ')' | '*') else return :absent
  if chars[last] is '!' | '?' { return :certain }
  if chars[last] != '.' { return :absent }

  before = chars[..last].find_last_where(char => not is_word_char(char) and char != '.')
  word = Span { start: if before is some(at) { at + 1 } else { 0 }, end: last }
  is_initials = are_initials(chars[word.start..last + 1])
  word_key = prose.key(chars, word)
  if (is_initials and word.size() == 1) or english.abbreviations.has(word_key) { return :absent }
  if is_initials or english.doubtful_titles.has(word_key) { :doubtful } else { :certain }
}

// Whether each letter is a capital with a full stop, as in "J." or "U.S."
fn are_initials(chars: [Char]) -> Bool {
  chars.chunks(2).all(pair => pair is [letter, '.'] and unicode.is_upper(letter))
}

pub fn is_initial(chars: [Char], word: Span) -> Bool {
  word.size() == 1 and chars.get(word.end) == '.'
}

// The "A" of "A. Brown" isn't one.
fn is_before_common_word(chars: [Char], at: Size) -> Bool {
  distance = chars[at..].find_where(char => is_word_char(char)) else return false
  word = prose.word_at(chars, at + distance) else panic("a letter is in a word")
  english.common_words.has(prose.key(chars, word)) and not is_initial(chars, word)
}

// A line that's this long and has no full stop was probably wrapped, so even a common word that has
// a capital after it is a name.
const wrapped_line_size = 50

// Whether the line break at `at` is plainly in the middle of a paragraph.
fn is_wrap(chars: [Char], at: Size) -> Bool {
  next = chars[at + 1..].first_where(char => char != ' ') else return false
  line = chars[line_start(chars, at)..at]
  if line.is_empty() or line[0] is '#' | '|' { return false }
  unicode.is_lower(next) or (line.size >= wrapped_line_size and is_word_char(next))
}

// Whether the line break at `at` is next to a heading, a table's row or a line with no words, or
// comes before a bullet.
fn divides_blocks(chars: [Char], at: Size) -> Bool {
  line = unquoted(chars[line_start(chars, at)..at])
  rest = chars[at + 1..]
  next = unquoted(rest[..rest.find('\n') else rest.size])
  is_block(line) or is_block(next) or (line.has('|') and next.has('|')) or has_bullet(next)
}

fn line_start(chars: [Char], at: Size) -> Size {
  if chars[..at].find_last_where(char => char == '\n') is some(end) { end + 1 } else { 0 }
}

fn unquoted(line: [Char]) -> [Char] {
  line[(line.find_where(char => char != '>' and not char.is_space()) else line.size)..]
}

fn is_block(line: [Char]) -> Bool {
  line.first() is some('#' | '|') or not line.any(char => is_word_char(char))
}

fn has_bullet(line: [Char]) -> Bool {
  line.first() is some('•' | '◦' | '‣' | '·' | '●' | '○' | '■' | '▪')
    or (line is ['-' | '*' | '+' | '–' | '—', after, ..] and after.is_space())
}

// A list's numbers

// The numbers that have been taken for a list's so far, in one paragraph.
type Numbering { numbers: Set<Int> = Set() }

// Returns false if this number, which begins a line, isn't a list's.
fn Numbering.accept(edit self, number: Int, opening: Opening) -> Bool {
  is_item = opening is :certain or number == 1 or @numbers.has(number - 1)
  if is_item { @numbers.add(number) }
  is_item
}

pub fn is_list_number(chars: [Char], word: Word) -> Bool {
  claim if result {
    word.opening is :certain and not is_inside_line(chars, word.span.start)
  }

  word.opening is :certain and line_number(chars, word.span) is not none
}

// Where each of the paragraph's lines that has a list's number starts.
fn item_starts(chars: [Char], paragraph: Span) -> Set<Size> {
  part = chars[paragraph.start..paragraph.end]
  numbers = read_words(part).filter(word => is_list_number(part, word))
  Set.of(numbers.map(word => line_start(chars, paragraph.start + word.span.start)))
}

// The word's value, if it's a number that's written where and how a list's would be.
fn line_number(chars: [Char], word: Span) -> Int? {
  claim if result is not none { not is_inside_line(chars, word.start) }

  if chars.get(word.end) is not some('.' | ')') or not begins_line(chars, word.start) {
    return none
  }

  key = prose.key(chars, word)
  if key.size <= 2 { key.to_int() } else { none }
}

// Whether a word, or the edge of a table's cell, comes before `position` on its line.
pub spec fn is_inside_line(chars: [Char], position: Size) -> Bool {
  position <= chars.size and any at in 0..position {
    (is_word_char(chars[at]) or chars[at] == '|')
      and prose.is_on_one_line(chars, Span { start: at, end: position })
  }
}

// A bullet or a heading's mark may come before `position`, but not a word or a table's edge.
fn begins_line(chars: [Char], position: Size) -> Bool {
  claim result == not is_inside_line(chars, position)

  for at in reverse 0..position {
    if chars[at] == '\n' { return true }
    if is_word_char(chars[at]) or chars[at] == '|' { return false }
  }

  true
}
