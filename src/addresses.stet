// Finds e-mail addresses, web addresses and file names, which punctuation may divide into several
// words. All three are called addresses here.
import unicode
import ./figures
import ./prose
import ./sentences { Word }
import ./source { Span }

// Where an address is in its text.
pub type Address = Span

// Returns the addresses in order. What a "/" or a "+" divides is several, and what a hyphen or an
// apostrophe joins is one.
pub fn find(chars: [Char], words: [Span]) -> List<Address> {
  proved require prose.are_words(chars, words)
  claim are_in_order(chars, result)

  marks = mark(chars, words)
  var found = List<Address>()
  for at, word in words {
    if not marks[at] { continue }
    if edit found.last() is some(last) and last.end + 1 == word.start and is_link(chars, last.end) {
      last.end = word.end
    } else {
      found.push(word)
    }
  }

  found
}

// Whether they're in order, don't overlap, and are each made of whole words.
pub spec fn are_in_order(chars: [Char], addresses: [Address]) -> Bool {
  (every address in addresses { prose.is_whole_words(chars, address) }) and are_apart(addresses)
}

spec fn are_apart(addresses: [Address]) -> Bool {
  every later in 0..addresses.size {
    every earlier in 0..later { addresses[earlier].end <= addresses[later].start }
  }
}

// Returns the one of these addresses, which are in order, that has the character at `offset`.
pub fn find_at(addresses: [Address], offset: Size) -> Address? {
  claim if result is some(found) { addresses.has(found) and found.has(offset) }
  claim every address in addresses {
    if are_apart(addresses) and address.has(offset) { result == address }
  }

  address = try addresses.get(addresses.partition_point(each => each.end <= offset))
  if address.has(offset) { address } else { none }
}

// Returns those of these addresses, which are in order, that have a character in `span`.
pub fn overlapping(addresses: [Address], span: Span) -> [Address] {
  rest = addresses[addresses.partition_point(each => each.end <= span.start)..]
  rest[..rest.partition_point(each => each.start < span.end)]
}

// Returns the word at `position`, along with those that hyphens or apostrophes join to it. That's
// what an address has become, even if edits have left it looking like none.
pub fn linked_words_at(chars: [Char], position: Size) -> Span {
  Span { start: 0, end: chars.size }.around(position, at => {
    not (prose.is_word_char(chars[at]) or prose.is_inner_mark(chars, at) or is_link(chars, at))
  })
}

fn is_link(chars: [Char], at: Size) -> Bool {
  chars[at] is '-' | '\'' | '’'
    and chars.get(at - 1) is some(before)
    and chars.get(at + 1) is some(after)
    and prose.is_word_char(before)
    and prose.is_word_char(after)
}

pub fn is_divider(char: Char) -> Bool { char is '@' | '.' | '_' | '-' }

// Returns the part of the address that has the character at `offset`.
pub fn part_at(chars: [Char], address: Address, offset: Size) -> Span {
  claim every part: Span {
    if is_part(chars, address, part) and part.has(offset) { result == part }
  }

  address.around(offset, at => is_divider(chars[at]))
}

// Each of the address's parts, in the form in which terms are compared.
pub fn parts(chars: [Char], address: Address) -> List<Text> {
  chars[address.start..address.end]
    .split_where(char => is_divider(char))
    .map(part => prose.term(part, Span { start: 0, end: part.size }))
}

// The same, without an ending such as "pdf" or "com".
pub fn parts_before_ending(chars: [Char], address: Address) -> List<Text> {
  var found = parts(chars, address)
  if chars[address.start..address.end].last_where(char => is_divider(char)) == '.' { found.pop() }
  found
}

// Whether `part` is all that lies between two of the address's "@", ".", "_" and "-", or its ends.
pub spec fn is_part(chars: [Char], address: Address, part: Span) -> Bool {
  address.holds(part)
    and address.end <= chars.size
    and (every at in part.start..part.end { chars[at] is not '@' | '.' | '_' | '-' })
    and (part.start == address.start or chars[part.start - 1] is '@' | '.' | '_' | '-')
    and (part.end == address.end or chars[part.end] is '@' | '.' | '_' | '-')
}

// Says of each word whether it's part of an address.
fn mark(chars: [Char], words: [Span]) -> List<Bool> {
  var marks = words.map(word => is_address(chars[word.start..word.end])), scan = PathScan {}

  // A path follows the domain, as in acme.example/depots?town=leeds or acme.example:8080, but not
  // as in "acme.example's".
  for at in 0..words.size {
    gap = gap_before(chars, words, at)
    if at > 0 and marks[at - 1] and gap is not ['-' | '\'' | '’'] { scan.start_path() }
    for char in gap { scan.pass(char) }
    if scan.is_in_path() { marks[at] = true }
  }

  // More of the name may come before it, as in mary-jane@acme.example.
  for at in reverse 1..words.size {
    if marks[at] and gap_before(chars, words, at) is ['-' | '+' | '\'' | '’'] {
      marks[at - 1] = true
    }
  }

  marks
}

fn gap_before(chars: [Char], words: [Span], at: Size) -> [Char] {
  chars[(words.get(at - 1)?.end else 0)..words[at].start]
}

// A word such as acme.example, priya@acme or 2026.mp4, but not "e.g", "3.50" or "3.5km".
pub fn is_address(word: [Char]) -> Bool {
  if word.has('@') { return word.any(char => unicode.is_letter(char)) }
  dot = word.find_last_where(char => char == '.') else return false
  ending = word[dot + 1..]
  if not ending.any(char => unicode.is_letter(char)) { return false }

  // No abbreviation or figure has an underscore.
  if word.has('_') { return true }
  ending.size >= 2
    and (unicode.is_letter(ending[0]) or (ending[0].is_digit() and not word[dot - 1].is_digit()))
}

// Follows the marks between words, to tell where a path ends. That's at a space, or with the
// brackets or the table's cell that its address is in.
type PathScan {
  // How many brackets are open on this line, and how many were when the path began.
  depth: Int = 0,
  path_depth: Int? = none,
  is_in_table: Bool = false,
}

fn PathScan.is_in_path(self) -> Bool { @path_depth is not none }

fn PathScan.start_path(edit self) { @path_depth = @path_depth else @depth }

fn PathScan.pass(edit self, char: Char) {
  match char {
    '\n' => self = PathScan {}
    '(' | '[' | '<' => @depth += 1
    ')' | ']' | '>' if @depth > 0 => {
      if @path_depth == @depth { @path_depth = none }
      @depth -= 1
    }
    '|' if @is_in_table or not @is_in_path() => (@is_in_table, @path_depth) = (true, none)
    else => if char.is_space() { @path_depth = none }
  }
}

// Every word of an address is taken for a name, and a path can hold any word. The two rules below
// keep that from affecting the text outside the address.

// Whether a name's first word would be none outside an address, and is no address by itself, like
// the "contact" of brightline.example/contact. Our own name isn't learned from such a piece.
pub fn is_path_piece(chars: [Char], word: Word) -> Bool {
  if not word.is_lower and not figures.is_figure(word) { return false }
  piece = linked_words_at(chars, word.span.start)
  not is_address(chars[piece.start..piece.end])
}

// Whether a figure may begin at `words[at]`, even if that ends a path, as in "a.example/14 March".
pub fn may_begin_figure(chars: [Char], words: [Word], at: Size) -> Bool {
  word = words[at]
  (figures.is_figure(word) or figures.is_one_in_figure(chars, words, at))
    and not is_address(chars[word.span.start..word.span.end])
}
