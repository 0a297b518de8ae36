// The different terms that are lit.
import ./editor { Editor }
import ./leftovers { Leftover }

// `key` is the form in which the term is compared, and `count` is how many leftovers it has.
pub data Term { key: Text, first: Leftover, count: Size }

// The most frequent comes first, and ties go by the draft's order.
pub fn lit_in(editor: Editor) -> List<Term> {
  var found = Map<Text, Term>()
  for leftover in editor.leftovers {
    key = editor.term_at(leftover.span)
    found.get_or_insert(key, Term { key, first: leftover, count: 0 }).count += 1
  }

  found.values().sorted_by(term => -term.count)
}
