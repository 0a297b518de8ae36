// Splits prose into paragraphs, which blank lines divide.
import ./source { Span }

// The paragraph at `position`, with the blank lines that follow it.
pub fn around(chars: [Char], position: Size) -> Span {
  starts = starts_in(chars)
  next = starts.partition_point(start => start <= position)
  Span { start: starts[next - 1], end: starts.get(next) else chars.size }
}

// Counts from 1.
pub fn number_at(chars: [Char], position: Size) -> Size {
  starts_in(chars).count(start => start <= position)
}

pub fn starts_in(chars: [Char]) -> List<Size> {
  var starts: List<Size> = [0], line_breaks = 0, line = 0, has_text = false
  for at, char in chars {
    if char == '\n' {
      line_breaks += 1
      line = at + 1
    } else if not char.is_space() {
      if has_text and line_breaks >= 2 { starts.push(line) }
      (has_text, line_breaks) = (true, 0)
    }
  }

  starts
}
