// What a figure is, and where it ends. A list's numbers are in sentences.tests.
import ./app { App }
import ./bench { Bench, borrowing, borrowing_paragraph, ctrl, pasted }
import ./fixtures { details_in, letters_with, past_beginning }
import ./saved
import ./source { Span }

test "figures and dates" {
  expect details_in("It's £1.2 million, or 12% by 14 March 2026.")
    == ["£1.2 million", "12%", "14 March 2026"]
  expect details_in("We have forty-two vans at LS1 4AP, and may add one.")
    == ["forty-two", "LS1 4AP"]
  expect details_in("7. We need 7.") == ["7"]
}

test "a currency sign or a percent sign is a figure by itself, or with a word" {
  sign = each("$", "€", "£", "%")
  expect details_in("{sign}") == [sign] and details_in("We pay in {sign}k.") == ["{sign}k"]
}

test "a figure ends with its line" {
  prices = "The cost of a tracker for every tanker in the fleet: £4,200\n12 months of support: £900"
  expect borrowing(letters_with(prices)).leftovers() == ["£4,200", "£900"]
}

const tens: List<Text> = [
  "twenty", "thirty", "forty", "fifty", "sixty", "seventy", "eighty", "ninety",
]

const multiples: List<Text> = ["dozen", "hundred", "thousand", "million", "billion"]

// What's between two words, and whether "one" is a figure after a ten, and before a multiple.
table Gap     | text: Str  | after_ten: Bool | before_multiple: Bool {
  hyphen      | "-"        | true            | true
  hard_hyphen | "\u{2011}" | true            | true
  hyphen_wrap | "-\n"      | true            | true
  space       | " "        | false           | true
  hard_space  | "\u{a0}"   | false           | true
  wrap        | "\n"       | false           | true
  paragraph   | "\n\n"     | false           | false
  comma       | ", "       | false           | false
  stop        | ". "       | false           | false
  dash        | " - "      | false           | false
  ampersand   | " & "      | false           | false
}

test "beside any number word, one is lit as a digit is if it's in the figure, or else not at all" {
  (gap, is_first) = (each(Gap.all), each(false, true))
  for number in english.number_words {
    text = if is_first { "we are one{gap.text}{number}" } else { "we are {number}{gap.text}one" }
    is_figure = if is_first {
      gap.before_multiple and multiples.has(number)
    } else {
      gap.after_ten and tens.has(number)
    }

    as_digit = details_in(text.replace("one", "111")).map(term => term.replace("111", "one"))
    expect details_in(text) == if is_figure { as_digit } else { [number] }
  }
}

test "the one of a figure is part of it in any case" {
  expect details_in("One million are in. We are Twenty-One, of ONE HUNDRED and one.")
    == ["One million", "Twenty-One", "ONE HUNDRED"]
}

const with_ones = "We run twenty-one vans for one million people."

test "the one of a figure is lit with the rest of it, and replaced with it" {
  var bench = borrowing_paragraph(with_ones)
  expect bench.leftovers() == ["twenty-one", "one million"]
  bench.press("{ctrl('e')}rforty\rr900\r")
  expect bench.app.editor.clear_for_export()?.text == "We run forty vans for 900 people.\n\n"
}

test "the one of a figure is lit in outside text" {
  var bench = Bench.new(past_beginning(with_ones), client: "Nova")
  bench.press(pasted(with_ones))
  expect bench.leftovers() == ["twenty-one", "one million"]
}

test "a saved approval of the rest of a figure doesn't cover its one" {
  var draft = borrowing_paragraph(with_ones).app.editor.draft
  start = "We run twenty-one vans for one ".size
  draft.approve(Span { start, end: start + "million".size })
  app = App.new(past_beginning(with_ones), saved.decode(saved.encode(draft)))
  expect Bench { ..Bench.new(), app }.leftovers() == ["twenty-one", "one"]
}

test "any other one isn't lit" {
  expect borrowing_paragraph("We run two one-hour sessions, and one is a one-off.").leftovers()
    == ["two"]
}
