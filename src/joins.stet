// What may come between two words of one name or figure.
import ./sentences
import ./source { Span }

const joiners: List<Text> = [" ", "\u{a0}", "-", "–", "'", "’", "&", " & ", ". "]

// Whether what's between these two could be inside one name or figure.
pub fn are_joined(chars: [Char], first: Span, second: Span) -> Bool {
  gap = Span { start: first.end, end: second.start }
  for at in gap.start..gap.end {
    if chars[at] == '\n' or sentences.stop_at(chars, at) is :certain { return false }
  }

  // The second test is for names such as Stoke-on-Trent.
  between = gap.text_in(chars)
  joiners.has(between)
    or (between.starts_with("-") and between.ends_with("-") and not between.has(' '))
}

// This is `are_joined` for claims.
pub spec fn is_join(chars: [Char], first: Span, second: Span) -> Bool {
  chars.size <= 1 << 48
    and are_joined(chars, first, second) returns _
    and are_joined(chars, first, second)
}

// Whether a hyphen joins these two words, even at the end of a line.
pub fn are_hyphenated(chars: [Char], first: Span, second: Span) -> Bool {
  gap = chars[first.end..second.start]
  gap.first() is some('-' | '\u{2010}' | '\u{2011}') and gap[1..] is [] | ['\n']
}

// Whether these two words are plainly in one sentence, with only space between them.
pub fn are_spaced(chars: [Char], first: Span, second: Span) -> Bool {
  for at in first.end..second.start {
    if not chars[at].is_space() or sentences.stop_at(chars, at) is not :absent { return false }
  }

  true
}
