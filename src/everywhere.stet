// Replacing a term in several places at once. A place is one of the term's leftovers.
import ./capitals { Capitals }
import ./draft { Step }
import ./editor { Editor, Target }
import ./leftovers { Leftover }
import ./paragraphs
import ./source { Span }

pub data Place { span: Span, paragraph: Size, capitals: Capitals, is_ticked: Bool }

// The draft can't be edited while one of these is open, so its places stay where they are.
pub data Everywhere { term: Text, places: List<Place>, chosen: Size, field: Editor }

pub fn Everywhere.start(editor: Editor, began_at: Leftover) -> Everywhere {
  // Each leftover of the term is a place, and nothing else is.
  claim result.term == editor.term_at(began_at.span)
  claim every leftover in editor.leftovers {
    if editor.term_at(leftover.span) == result.term {
      any place in result.places { place.span == leftover.span }
    }
  }

  claim every place in result.places {
    editor.term_at(place.span) == result.term
      and any leftover in editor.leftovers { leftover.span == place.span }
  }

  term = editor.term_at(began_at.span)
  chars = editor.pane.chars.value[..]
  spans = editor.leftovers.map(each => each.span).filter(span => editor.term_at(span) == term)
  paragraph_starts = paragraphs.starts_in(chars)
  cases = capitals.for_each(spans.map(span => chars[span.start..span.end]))
  places = List.filled_by(spans.size, at => Place {
    span: spans[at],
    paragraph: paragraph_starts.partition_point(start => start <= spans[at].start),
    capitals: cases[at],
    // The same figure can count vans here and days there.
    is_ticked: began_at.detail.kind is not :figure or spans[at] == began_at.span,
  })

  chosen = places.count(place => place.span.start < began_at.span.start)
  Everywhere { term, places, chosen, field: Editor.field() }
}

pub fn Everywhere.toggle(edit self) { @places[@chosen].is_ticked = not @places[@chosen].is_ticked }

pub fn Everywhere.ticked_count(self) -> Size { @places.count(place => place.is_ticked) }

fn Everywhere.targets(self) -> List<Target> {
  @places
    .filter(place => place.is_ticked)
    .map(place => Target { span: place.span, capitals: place.capitals })
}

// Returns false if nothing is ticked, or there's nothing to put there.
pub fn Everywhere.replace(self, edit editor: Editor) -> Bool {
  // It changes the ticked places and nothing else.
  claim if not result { identical(editor, old editor) }
  claim if result {
    any steps: List<Step> {
      steps.map(step => step.span)
          == @places.filter(place => place.is_ticked).map(place => place.span)
        and editor.draft.glyphs == draft.each_replaced(old editor.draft.glyphs, steps)
    }
  }

  claim if result { editor.draft.after_undo() == old editor.draft.glyphs }

  editor.replace(@term, @field.draft, @targets())
}

// One undo takes all of that back, with every character's source and approval.
pub fn one_undo_is_exact(job: Everywhere, before: Editor) -> Bool {
  claim result

  var editor = copy before
  if job.replace(edit editor) { editor.undo() }
  editor.draft.glyphs == before.draft.glyphs
}

// The draft as it would read afterwards, and where each place would be in it.
pub data Preview { chars: List<Char>, spans: List<Span> }

pub fn Everywhere.preview(self, editor: Editor) -> Preview {
  before = editor.pane.chars.value[..]
  entered = @field.draft.glyphs[..]
  replacement = if entered.is_empty() { editor.draft.replacement_for(@term) } else { entered }
  var chars = List<Char>(), spans = List<Span>(), done: Size = 0
  for place in @places {
    chars.extend(before[done..place.span.start])
    start = chars.size
    if place.is_ticked and not replacement.is_empty() {
      for glyph in place.capitals.apply(replacement) { chars.push(glyph.char) }
    } else {
      chars.extend(before[place.span.start..place.span.end])
    }

    spans.push(Span { start, end: chars.size })
    done = place.span.end
  }

  chars.extend(before[done..])
  Preview { chars, spans }
}

// What's before and after the span in its paragraph, for up to `reach` characters each way.
pub fn Preview.around(self, span: Span, reach: Size) -> (Text, Text) {
  // Each side takes in a character of the span, to tell which paragraph that's in.
  before = @chars[max(span.start - reach, 0)..span.start + 1]
  after = @chars[span.end - 1..min(span.end + reach, @chars.size)]
  (
    Text.from_chars(before[paragraphs.around(before, before.size - 1).start..before.size - 1]),
    Text.from_chars(after[1..paragraphs.around(after, 0).end]),
  )
}
