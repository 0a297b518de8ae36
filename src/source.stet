// A text that passages are borrowed from. Positions in every module count characters, not bytes.
import ./archive { Proposal }

// The characters from `start` up to, but not including, `end`.
pub data Span { start: Size, end: Size } where start <= end

pub fn Span.at(position: Size) -> Span { Span { start: position, end: position } }
pub fn Span.size(self) -> Size { @end - @start }
pub fn Span.is_empty(self) -> Bool { @start == @end }
pub fn Span.has(self, position: Int) -> Bool { @start <= position < @end }
pub spec fn Span.overlaps(self, other: Span) -> Bool { @start < other.end and other.start < @end }
pub spec fn Span.holds(self, other: Span) -> Bool { @start <= other.start and other.end <= @end }
pub fn Span.text_in(self, chars: [Char]) -> Text { Text.from_chars(chars[@start..@end]) }

// The longest stretch of the span that has `position`, and no edge on either side of it.
pub fn Span.around(self, position: Size, is_edge: fn(Size) -> Bool) -> Span {
  claim result.has(position) and if @has(position) { @holds(result) }
  claim every at in result.start..result.end { at == position or not is_edge(at) }
  claim result.start <= @start or is_edge(result.start - 1)
  claim result.end >= @end or is_edge(result.end)

  var start = position, end = position + 1
  while start > @start and not is_edge(start - 1) { start -= 1 }
  while end < @end and not is_edge(end) { end += 1 }
  Span { start, end }
}

// `client` is none for text that was pasted from another program.
pub data Source { client: Text?, title: Text, chars: List<Char> }

pub fn Source.of(proposal: Proposal) -> Source {
  Source { client: proposal.client, title: proposal.title, chars: proposal.text.char_list() }
}

pub fn Source.outside(text: Str) -> Source {
  Source { client: none, title: "text pasted from another program", chars: text.char_list() }
}

pub fn Source.name(self) -> Text {
  if @client is some(client) { "{client} / {@title}" } else { @title }
}
