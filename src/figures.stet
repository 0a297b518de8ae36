// Which words are figures: numbers, amounts and dates.
import unicode
import ./english
import ./joins
import ./sentences { Word }

pub fn is_figure(word: Word) -> Bool {
  is_month = english.months.has(word.key) and not word.is_lower
  is_month or english.number_words.has(word.key) or word.key.char_list().any(char => {
    unicode.is_digit(char) or char == '%' or unicode.category(char) is :currency_symbol
  })
}

// Whether `words[at]` is the "one" of a figure such as "twenty-one" or "one million".
pub fn is_one_in_figure(chars: [Char], words: [Word], at: Size) -> Bool {
  one = words[at]
  if one.key != "one" { return false }
  if words.get(at - 1) is some(before)
      and english.tens.has(before.key)
      and joins.are_hyphenated(chars, before.span, one.span) {
    return true
  }

  words.get(at + 1) is some(after)
    and english.multiples.has(after.key)
    and (joins.are_hyphenated(chars, one.span, after.span)
      or joins.are_spaced(chars, one.span, after.span))
}
