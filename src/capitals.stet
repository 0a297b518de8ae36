// Which capitals a replacement gets in each of the places that it goes in.
import unicode
import ./draft { Glyph }

pub type Capitals = as_typed | first | throughout

// `places` are how all of a term's places read. A place's capitals are only carried over if another
// shows that they aren't the term's own, as those of "NHS" are.
pub fn for_each(places: [[Char]]) -> List<Capitals> {
  has_small = places.any(place => place.any(char => unicode.is_lower(char)))
  one_begins_small = places.any(place => unicode.is_lower(place[0]))
  places.map(place => if has_small and is_in_capitals(place) {
    :throughout
  } else if one_begins_small and unicode.is_upper(place[0]) {
    :first
  } else {
    :as_typed
  })
}

fn is_in_capitals(place: [Char]) -> Bool {
  letters = place.filter(char => unicode.is_letter(char))
  letters.size >= 2 and letters.all(char => unicode.is_upper(char))
}

// Only what was typed is changed. What was pasted has to stay the very text of its source.
pub fn Capitals.apply(self, entered: [Glyph]) -> List<Glyph> {
  claim pasted_in(result) == pasted_in(entered)
  claim every glyph in result { entered.has(glyph) or glyph == Glyph { char: glyph.char } }
  claim if self is :as_typed { result == entered }

  var glyphs = List<Glyph>()
  for at, glyph in entered {
    invariant pasted_in(glyphs) == pasted_in(entered[..at])
    invariant if self is :as_typed { glyphs == entered[..at] }

    if glyph.origin is none and self is :throughout {
      // A capital can be two letters, as that of "ß" is.
      glyphs.append(unicode.upper("{glyph.char}").char_list().map(char => Glyph { char }))
    } else if glyph.origin is none and self is :first and at == 0 {
      glyphs.push(Glyph { char: unicode.title_char(glyph.char) })
    } else {
      glyphs.push(glyph)
    }
  }

  glyphs
}

spec fn pasted_in(glyphs: [Glyph]) -> [Glyph] { glyphs.filter(glyph => glyph.origin is not none) }
