// Proposals, drafts and other helpers that the tests of several subjects share.
import ./archive { Archive, Proposal }
import ./draft { Draft }
import ./editor { Editor }
import ./lexicon { Lexicon }
import ./source { Source, Span }

pub fn proposal(client: Str, text: Str) -> Proposal { Proposal { client, title: "bid.txt", text } }

// Each pair is a client and the text of a proposal.
pub fn past_of(texts: [(Str, Str)]) -> Archive {
  Archive { proposals: texts.map(((client, text)) => proposal(client, text)) }
}

pub fn learned(texts: [(Str, Str)]) -> Lexicon { Lexicon.learn(past_of(texts).proposals) }

// A draft for Nova that has borrowed all of the source.
pub fn draft_of(source: Source) -> Draft {
  var draft = Draft.new("Nova")
  added = draft.add_source(source)
  draft.borrow(Span.at(0), added, Span { start: 0, end: source.chars.size })
  draft
}

// The first place in the text that reads `part`.
pub fn span_in(text: Str, part: Str) -> Span {
  (before, some(_)) = text.cut_text(part) else panic("there's no such text")
  Span { start: before.char_count(), end: before.char_count() + part.char_count() }
}

pub fn leftovers_in(editor: Editor) -> List<Text> {
  editor.leftovers.map(leftover => leftover.span.text_in(editor.pane.chars.value))
}
