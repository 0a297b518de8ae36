// Proposals, drafts and other helpers that the tests of several subjects share.
import ./archive { Archive, Proposal }
import ./details
import ./draft { Draft }
import ./editor { Editor }
import ./lexicon { Lexicon }
import ./source { Source, Span }

pub fn proposal(client: Str, text: Str) -> Proposal { Proposal { client, title: "bid.txt", text } }

// Each pair is a client and the text of a proposal.
pub fn past_of(texts: [(Str, Str)]) -> Archive {
  Archive { proposals: texts.map(((client, text)) => proposal(client, text)) }
}

pub fn learned(texts: [(Str, Str)]) -> Lexicon { Lexicon.learn(past_of(texts).proposals) }

// A draft for Nova that has borrowed all of the source.
pub fn draft_of(source: Source) -> Draft {
  var draft = Draft.new("Nova")
  added = draft.add_source(source)
  draft.borrow(Span.at(0), added, Span { start: 0, end: source.chars.size })
  draft
}

// The first place in the text that reads `part`.
pub fn span_in(text: Str, part: Str) -> Span {
  (before, some(_)) = text.cut_text(part) else panic("there's no such text")
  Span { start: before.char_count(), end: before.char_count() + part.char_count() }
}

pub fn leftovers_in(editor: Editor) -> List<Text> {
  editor.leftovers.map(leftover => leftover.span.text_in(editor.pane.chars.value))
}

pub const plain_bid =
  "We will plan the new project in 2026. Brightline has read the contract. Training helps."

pub fn details_of(source: Source, acme: Str, new_client: Str) -> List<Text> {
  lexicon = Lexicon.learn([proposal("Acme Dairy", acme), proposal("Birch", plain_bid)])
  details.find(source, lexicon, new_client).map(detail => detail.span.text_in(source.chars))
}

// Returns the details of a proposal for Acme Dairy, when the only other one is `plain_bid`.
pub fn details_in(text: Str) -> List<Text> {
  details_of(Source.of(proposal("Acme Dairy", text)), text, "Harbor")
}

const letter_to_birch = """
  Attention: Tom Lee
  Date: 9 June

  Your main Contact at Brightline is Sam Okafor, who will learn each street on the new route in 12 days.
  """

pub const thanks = "\n\nThank you for meeting Sam Okafor of Brightline."

pub const letterhead = "Attention: Priya Nair, Regional Head of Fleet Operations\nDate: 3 May"

// Acme's text and a letter to Birch. "Brightline" and "Sam Okafor" are our own names in them.
pub fn letters_with(acme: Str) -> Archive {
  past_of([("Acme", acme + thanks), ("Birch", letter_to_birch)])
}

pub const write_to_sam = "Please write to sam@brightline.example"

// Acme's begins with the paragraph. Every client has Sam's address, and Birch has "twenty".
pub fn past_beginning(paragraph: Str) -> Archive {
  past_of([
    ("Acme", "{paragraph}\n\n{write_to_sam}."),
    ("Birch", "{write_to_sam} about the twenty vans that we run."),
  ])
}
