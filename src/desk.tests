// A draft and its Finder, with no editor or screen, for the tests of what edits leave lit.
import ./draft { Draft }
import ./fixtures { draft_of, span_in }
import ./leftovers { Finder }
import ./lexicon { Lexicon }
import ./source { Source, Span }

pub data Desk { draft: Draft, finder: Finder }

// Begins with all of the source in a draft for Nova.
pub fn Desk.new(source: Source, take lexicon: Lexicon) -> Desk {
  Desk { draft: draft_of(source), finder: Finder.new(lexicon) }
}

pub fn Desk.span(self, part: Str) -> Span { span_in(@draft.text(), part) }

pub fn Desk.retype(edit self, part: Str, typed: Str) { @draft.write(@span(part), typed) }

// A leftover that's only lit because it's watched has a star.
pub fn Desk.leftovers(edit self) -> List<Text> {
  chars = @draft.chars()
  @finder.find(@draft).map(leftover => {
    "{leftover.span.text_in(chars)}{if leftover.detail.is_watched { "*" } else { "" }}"
  })
}
