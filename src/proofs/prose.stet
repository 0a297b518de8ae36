// Why a term has the key of each of its words.
part of prose

// A term can be split into its keys again.
pub proof fn term_splits(keys: [[u8]]) {
  require keys.size > 0, every each in keys { not each.has(' ') }
  claim keys.join(" ").parts(' ') == keys
  decreases keys.size

  if keys.size > 1 { term_splits(keys[..keys.size - 1]) }
}

// A word is still one when the text around it is cut short.
proof fn key_is_in_term(chars: [Char], span: Span, inner_words: [Span], word: Span) {
  require span.end <= chars.size, is_word(chars, word), span.holds(word)

  spec inside = chars[span.start..span.end]

  require are_words(inside, inner_words)

  claim keys_at(inside, inner_words).join(" ").parts(' ').has(key_at(chars, word))

  spec start = word.start - span.start
  spec end = word.end - span.start
  prove every at in start..end { is_in_word(inside, at) } by {
    prove is_in_word(chars, at + span.start)
  }

  prove is_in_word(inside, start)
  if inner_words.find_where(inner => inner.has(start)) is some(at) {
    spec inner = inner_words[at]
    prove key_at(inside, inner) == key_at(chars, word)
  }
}
