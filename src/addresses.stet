// Finds the words of e-mail and web addresses, which punctuation may divide into several.
import ./prose { Word }
import ./source { Span }

// Returns the addresses in order. What a "/" or a "+" divides is several, and what a hyphen or an
// apostrophe joins is one.
pub fn find(chars: [Char]) -> List<Span> {
  claim every address in result { prose.is_whole_words(chars, address) }

  words = prose.read_words(chars)
  marks = mark(chars, words)
  var found = List<Span>()
  for at, word in words {
    if not marks[at] { continue }
    if edit found.last() is some(last) and chars[last.end..word.span.start] is ['-' | '\'' | '’'] {
      last.end = word.span.end
    } else {
      found.push(word.span)
    }
  }

  found
}

// Returns the one of these addresses, which are in order, that has the character at `offset`.
pub fn find_at(addresses: [Span], offset: Size) -> Span? {
  address = try addresses.get(addresses.partition_point(each => each.end <= offset))
  if address.has(offset) { address } else { none }
}

// Whether `part` is all that lies between two of the address's "@", "." and "_", or its ends.
pub spec fn is_part(chars: [Char], address: Span, part: Span) -> Bool {
  address.holds(part)
    and address.end <= chars.size
    and (every at in part.start..part.end { chars[at] is not '@' | '.' | '_' })
    and (part.start == address.start or chars[part.start - 1] is '@' | '.' | '_')
    and (part.end == address.end or chars[part.end] is '@' | '.' | '_')
}

// Says of each word whether it's part of an address.
pub fn mark(chars: [Char], words: [Word]) -> List<Bool> {
  var marks = words.map(word => is_domain(word.key)), is_in_path = false

  // A path follows the domain, as in acme.example/depots?town=leeds.
  for at in 1..words.size {
    gap = gap_before(chars, words, at)
    starts_path = marks[at - 1] and gap.first() == '/'
    is_in_path = (is_in_path or starts_path) and gap.all(char => is_path_mark(char))
    if is_in_path { marks[at] = true }
  }

  // More of the name may come before it, as in mary-jane@acme.example.
  for at in reverse 1..words.size {
    if marks[at] and gap_before(chars, words, at) is ['-' | '+' | '\'' | '’'] {
      marks[at - 1] = true
    }
  }

  marks
}

fn gap_before(chars: [Char], words: [Word], at: Size) -> [Char] {
  chars[words[at - 1].span.end..words[at].span.start]
}

// A word such as acme.example or priya@acme, but not "e.g" or "3.50".
fn is_domain(key: Str) -> Bool {
  (_, some(ending)) = key.cut_last('.') else return key.has('@')
  ending.size >= 2 and key[0].is_letter() and ending.bytes.all(byte => byte.is_letter())
}

fn is_path_mark(char: Char) -> Bool {
  char is '/' | '?' | '=' | '&' | '#' | '-' | '+' | '~' | ':' | '.' | '_'
}
