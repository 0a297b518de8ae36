test "paragraphs are separated by blank lines" {
  chars = "\n\nOne\nline\n \n\n  Two".char_list()
  expect around(chars, 7).text_in(chars) == "\n\nOne\nline\n \n\n"
  expect around(chars, chars.size).text_in(chars) == "  Two"
  expect number_at(chars, 0) == 1 and number_at(chars, chars.size) == 2
  expect around([], 0) == Span.at(0)
}
