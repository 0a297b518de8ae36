// What a name is, and where it ends.
import ./bench { Bench, borrowing, ctrl, pasted }
import ./english
import ./fixtures { details_in, letterhead, letters_with, thanks }

test "names and places" {
  expect details_in("We will meet Dr. Priya O'Neil in Stoke-on-Trent.")
    == ["Dr. Priya O'Neil", "Stoke-on-Trent"]
  expect details_in("In New York, Ware & Sons use iPads. Leeds too.")
    == ["New York", "Ware & Sons", "iPads", "Leeds"]
  expect details_in("We cover Acme's sites in 東京, e.g. at acme.example")
    == ["Acme", "東京", "acme.example"]
  expect details_in("For Priya\nLeeds") == ["Priya", "Leeds"]
}

test "no common word is joined to a name that may end its sentence, but a title keeps it" {
  for common in english.common_words {
    word = common[..1].upper_ascii() + common[1..]
    for name in ["Park St", "Route B", "B"] {
      expect details_in("We are in {name}. {word} we are")[0] == name
    }

    if common != "i" and common != "may" {
      expect details_in("We are with Mr. {word} Jones") == ["Mr. {word} Jones"]
    }
  }
}

test "after a full stop that may end a sentence, a word is judged by itself if it's ordinary" {
  expect details_in("We are on Park St. Plan the day.") == ["Park St"]
  expect details_in("We are with K. Than.") == ["K", "Than"]
  expect details_in("We are with J. A. Plan, in St. Albans.") == ["J. A. Plan", "St. Albans"]
}

test "hyphens don't carry a name over a line break" {
  expect details_in("We are in Stoke-\non-Trent.") == ["Stoke", "Trent"]
}

test "a word of the client's name is a name where it opens a sentence" {
  expect details_in("Dairy Leeds is a dairy.") == ["Dairy Leeds", "dairy"]
}

test "the invisible mark in an emoji isn't a name" {
  expect details_in("We are \u{2714}\u{fe0f} in Leeds \u{26a0}\u{fe0f}") == ["Leeds"]
}

test "a name ends with its line, so replacing it leaves the next line alone" {
  var bench = borrowing(letters_with(letterhead))
  expect bench.leftovers() == ["Priya Nair", "Regional Head", "Fleet Operations", "3 May"]
  bench.press("{ctrl('e')}nnrSales\r")
  expect bench.text() == "Attention: Priya Nair, Regional Head of Sales\nDate: 3 May{thanks}"
}

test "a name that ends in a full stop doesn't take the next sentence's first word with it" {
  var bench = borrowing(letters_with("Our depot is on Park St. Your vans will start there."))
  expect bench.leftovers() == ["Park St"]
  bench.press("{ctrl('n')}Mill Lane")
  expect bench.text() == "Our depot is on Mill Lane. Your vans will start there.{thanks}"
}

test "a soft hyphen doesn't divide a name" {
  var bench = borrowing(letters_with("We are Bright\u{ad}line, in Birming\u{ad}ham."))
  expect bench.leftovers() == ["Birming\u{ad}ham"]
  bench.press("{ctrl('n')}York")
  expect bench.text() == "We are Bright\u{ad}line, in York.{thanks}"
}

test "each part of a wrapped name is reviewed by itself, in the whole sentence" {
  sentence = "We collect from all of the farms that lie right across West\nYorkshire."
  var bench = borrowing(letters_with(sentence))
  expect bench.leftovers() == ["West", "Yorkshire"]
  for (keys, lit) in [(ctrl('e'), "West"), ("a", "Yorkshire")] {
    bench.press(keys)
    expect bench.lit() == [lit] and bench.frame.text().count(sentence.replace("\n", " ")) == 2
  }

  expect bench.leftovers() == ["Yorkshire"]
}

test "a name ends with its line in outside text, and in the list of what's peculiar" {
  var bench = Bench.new(letters_with(letterhead))
  bench.press("{pasted(letterhead)}{ctrl('o')}")
  expect bench.leftovers() == ["Priya Nair", "Regional Head", "Fleet Operations", "3 May"]
  expect bench.shows("Peculiar: Priya Nair · Regional Head · Fleet Operations · 3 May")
}

test "a name that I type a line break in is still one leftover" {
  var bench = borrowing(letters_with("We are in New Street."))
  bench.app.editor.pane.move_to("We are in New ".size, extends: false)
  bench.press("\t\r")
  expect bench.leftovers() == ["New \nStreet"]
}

test "a blank line that I type in a name divides it" {
  var bench = borrowing(letters_with("We are in West Yorkshire."))
  bench.app.editor.pane.move_to("We are in West ".size, extends: false)
  bench.press("\t\r\r")
  expect bench.leftovers() == ["West", "Yorkshire"]
}
