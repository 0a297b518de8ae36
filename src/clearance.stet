// Clears a draft for export.
import ./draft { Draft }
import ./leftovers { Finder }

// The text of a draft that has no leftovers. Only this module can make one, and an export needs
// one.
pub check Cleared { pub text: Text }

pub fn clear(edit finder: Finder, draft: Draft) -> Cleared? {
  proved require finder.serves(draft)
  claim finder.serves(draft) and identical(finder.lexicon, old finder.lexicon)

  // What's exported is the draft, and has no word that should be lit.
  claim if result is some(cleared) {
    cleared.text == draft.text() and finder.lights_all(draft, [])
  }

  if finder.find(draft).is_empty() { Cleared { text: draft.text() } } else { none }
}
