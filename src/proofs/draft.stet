// What a change of several steps does, which is the link between making it and undoing it.
part of draft

// The glyphs once the steps have been made, from the last to the first.
spec fn applied(glyphs: [Glyph], steps: [Step]) -> [Glyph] {
  last = steps.last() else return glyphs
  if last.span.end > glyphs.size { return glyphs }
  applied(replaced(glyphs, last.span, last.glyphs), steps[..steps.size - 1])
}

pub spec fn Draft.after_undo(self) -> [Glyph] {
  if @undos.last() is some(change) { applied(@glyphs, change) } else { @glyphs }
}

// The steps that take those back.
spec fn inverted(glyphs: [Glyph], steps: [Step]) -> [Step] {
  last = steps.last() else return []
  if last.span.end > glyphs.size or glyphs.size > 1 << 48 { return [] }
  inverse = Step {
    span: Span { start: last.span.start, end: last.span.start + last.glyphs.size },
    glyphs: glyphs[last.span.start..last.span.end],
  }

  [inverse] + inverted(replaced(glyphs, last.span, last.glyphs), steps[..steps.size - 1])
}

spec fn are_ordered(steps: [Step], size: Int) -> Bool {
  every at, step in steps {
    step.span.end <= if at + 1 < steps.size { steps[at + 1].span.start } else { size }
  }
}

// If steps are in order, making one doesn't move the spans of those that are still to be made.
proof fn ordered_steps_are_apart(glyphs: [Glyph], rest: [Glyph], steps: [Step]) {
  require are_ordered(steps, glyphs.size)
  claim applied(glyphs + rest, steps) == each_replaced(glyphs, steps) + rest

  if steps.last() is some(last) {
    ordered_steps_are_apart(
      glyphs[..last.span.start],
      last.glyphs + glyphs[last.span.end..] + rest,
      steps[..steps.size - 1],
    )
  }
}
