// Whole cases, from the keys to the screen, in which a draft for Nova borrows Acme's proposal.
import ./app { App }
import ./bench { Bench, borrowing, borrowing_paragraph, ctrl, pasted }
import ./fixtures { letters_with, past_beginning, proposal, thanks }
import ./paint
import ./saved
import ./source { Span }

const letterhead = "Attention: Priya Nair, Regional Head of Fleet Operations\nDate: 3 May"

test "a name ends with its line, so replacing it leaves the next line alone" {
  var bench = borrowing(letters_with(letterhead))
  expect bench.leftovers() == ["Priya Nair", "Regional Head", "Fleet Operations", "3 May"]
  bench.press("{ctrl('e')}nnrSales\r")
  expect bench.text() == "Attention: Priya Nair, Regional Head of Sales\nDate: 3 May{thanks}"
}

test "a figure ends with its line" {
  prices = "The cost of a tracker for every tanker in the fleet: £4,200\n12 months of support: £900"
  expect borrowing(letters_with(prices)).leftovers() == ["£4,200", "£900"]
}

test "a name that ends in a full stop doesn't take the next sentence's first word with it" {
  var bench = borrowing(letters_with("Our depot is on Park St. Your vans will start there."))
  expect bench.leftovers() == ["Park St"]
  bench.press("{ctrl('n')}Mill Lane")
  expect bench.text() == "Our depot is on Mill Lane. Your vans will start there.{thanks}"
}

test "a soft hyphen doesn't divide a name" {
  var bench = borrowing(letters_with("We are Bright\u{ad}line, in Birming\u{ad}ham."))
  expect bench.leftovers() == ["Birming\u{ad}ham"]
  bench.press("{ctrl('n')}York")
  expect bench.text() == "We are Bright\u{ad}line, in York.{thanks}"
}

test "each part of a wrapped name is reviewed by itself, in the whole sentence" {
  sentence = "We collect from all of the farms that lie right across West\nYorkshire."
  var bench = borrowing(letters_with(sentence))
  expect bench.leftovers() == ["West", "Yorkshire"]
  for (keys, lit) in [(ctrl('e'), "West"), ("a", "Yorkshire")] {
    bench.press(keys)
    expect bench.lit() == [lit] and bench.frame.text().count(sentence.replace("\n", " ")) == 2
  }

  expect bench.leftovers() == ["Yorkshire"]
}

test "a name ends with its line in outside text, and in the list of what's peculiar" {
  var bench = Bench.new(letters_with(letterhead))
  bench.press("{pasted(letterhead)}{ctrl('o')}")
  expect bench.leftovers() == ["Priya Nair", "Regional Head", "Fleet Operations", "3 May"]
  expect bench.shows("Peculiar: Priya Nair · Regional Head · Fleet Operations · 3 May")
}

test "a name that I type a line break in is still one leftover" {
  var bench = borrowing(letters_with("We are in New Street."))
  bench.app.editor.pane.move_to("We are in New ".size, extends: false)
  bench.press("\t\r")
  expect bench.leftovers() == ["New \nStreet"]
}

test "a blank line that I type in a name divides it" {
  var bench = borrowing(letters_with("We are in West Yorkshire."))
  bench.app.editor.pane.move_to("We are in West ".size, extends: false)
  bench.press("\t\r\r")
  expect bench.leftovers() == ["West", "Yorkshire"]
}

test "our own name isn't lit with the client's, so it's still there after a replacement" {
  var bench = borrowing(letters_with("Brightline & Acme will plan the routes."))
  expect bench.leftovers() == ["Acme"]
  bench.press("{ctrl('n')}Nova")
  expect bench.text() == "Brightline & Nova will plan the routes.{thanks}"
}

test "what's beside our own name is judged by itself, and other names stay whole" {
  contact = "Contact Brightline about the depot in New Street."
  expect borrowing(letters_with(contact)).leftovers() == ["New Street"]
  workshop = "We met Sam Jones at the Acme Brightline Leeds workshop."
  expect borrowing(letters_with(workshop)).leftovers() == ["Sam Jones", "Acme", "Leeds"]
}

test "a name isn't our own if one client doesn't have it" {
  var past = letters_with("Brightline & Acme will plan the routes.")
  past.proposals.push(proposal("Cobalt", "We thank Sam Okafor."))
  expect borrowing(past).leftovers() == ["Brightline & Acme", "Brightline"]
}

test "two folders whose names differ only in case are one client" {
  var past = letters_with("Brightline & Acme will plan the routes.")
  past.proposals.push(proposal("acme", "Call them back."))
  var bench = borrowing(past)
  expect bench.leftovers() == ["Acme"]
  bench.press(ctrl('e'))
  expect bench.shows("Used by 1 of 2 past clients: Acme")
}

test "our own name isn't lit in outside text, or listed as peculiar" {
  var bench = Bench.new(letters_with("Brightline & Acme will plan the routes."))
  bench.press("{pasted("Ask Sam Okafor & Acme, or Brightline Hull.")}{ctrl('o')}")
  expect bench.leftovers() == ["Acme"] and bench.shows("Peculiar: Acme ")
}

test "our own name isn't marked in an open past proposal, and nor is the next line" {
  var bench = Bench.new(letters_with("{letterhead}\n\nBrightline & Acme agree."), size: (200, 24))
  bench.press("{ctrl('o')}\r")
  marked = bench.frame.runs().flat_map(runs => runs.filter(run => run.style == paint.suspect))
  expect marked.map(run => run.text)
    == ["Priya Nair", "Regional Head", "Fleet Operations", "3 May", "Acme"]
}

test "a saved approval that takes in our own name still covers just its own occurrence" {
  text = "Brightline & Acme met Brightline & Priya."
  draft = saved.decode(
    `{"client":"Nova","pieces":[`
      + `{"content":{"borrowed":{"source":0,"start":0,"end":17}},"is_approved":true},`
      + `{"content":{"borrowed":{"source":0,"start":17,"end":41}},"is_approved":false}],`
      + `"sources":[{"client":"Acme","title":"bid.txt","text":"`
      + text
      + `"}]}`
  )

  bench = Bench { ..Bench.new(), app: App.new(letters_with(text), draft) }
  expect bench.text() == text and bench.leftovers() == ["Priya"]
}

const with_ones = "We run twenty-one vans for one million people."

test "the one of a figure is lit with the rest of it, and replaced with it" {
  var bench = borrowing_paragraph(with_ones)
  expect bench.leftovers() == ["twenty-one", "one million"]
  bench.press("{ctrl('e')}rforty\rr900\r")
  expect bench.app.editor.clear_for_export()?.text == "We run forty vans for 900 people.\n\n"
}

test "the one of a figure is lit in outside text" {
  var bench = Bench.new(past_beginning(with_ones), client: "Nova")
  bench.press(pasted(with_ones))
  expect bench.leftovers() == ["twenty-one", "one million"]
}

test "a saved approval of the rest of a figure doesn't cover its one" {
  var draft = borrowing_paragraph(with_ones).app.editor.draft
  start = "We run twenty-one vans for one ".size
  draft.approve(Span { start, end: start + "million".size })
  app = App.new(past_beginning(with_ones), saved.decode(saved.encode(draft)))
  expect Bench { ..Bench.new(), app }.leftovers() == ["twenty-one", "one"]
}

test "any other one isn't lit" {
  expect borrowing_paragraph("We run two one-hour sessions, and one is a one-off.").leftovers()
    == ["two"]
}
