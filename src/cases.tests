// Whole cases, from the keys to the screen, in which a draft for Nova borrows Acme's proposal.
import ./app { App }
import ./archive { Archive, Proposal }
import ./bench { Bench, borrowing, ctrl, past_for_nova, pasted }
import ./fixtures { proposal }
import ./paint
import ./saved
import ./source { Span }

const birch = """
  Attention: Tom Lee
  Date: 9 June

  Your main Contact at Brightline is Sam Okafor, who will learn each street on the new route in 12 days.
  """

const thanks = "\n\nThank you for meeting Sam Okafor of Brightline."
const letterhead = "Attention: Priya Nair, Regional Head of Fleet Operations\nDate: 3 May"

fn past_with(acme: Str) -> Archive {
  Archive { proposals: [proposal("Acme", acme + thanks), proposal("Birch", birch)] }
}

test "a name ends with its line, so replacing it leaves the next line alone" {
  var bench = borrowing(past_with(letterhead))
  expect bench.leftovers() == ["Priya Nair", "Regional Head", "Fleet Operations", "3 May"]
  bench.press("{ctrl('e')}nnrSales\r")
  expect bench.text() == "Attention: Priya Nair, Regional Head of Sales\nDate: 3 May{thanks}"
}

test "a figure ends with its line" {
  prices = "The cost of a tracker for every tanker in the fleet: £4,200\n12 months of support: £900"
  expect borrowing(past_with(prices)).leftovers() == ["£4,200", "£900"]
}

test "a name that ends in a full stop doesn't take the next sentence's first word with it" {
  var bench = borrowing(past_with("Our depot is on Park St. Your vans will start there."))
  expect bench.leftovers() == ["Park St"]
  bench.press("{ctrl('n')}Mill Lane")
  expect bench.text() == "Our depot is on Mill Lane. Your vans will start there.{thanks}"
}

test "a soft hyphen doesn't divide a name" {
  var bench = borrowing(past_with("We are Bright\u{ad}line, in Birming\u{ad}ham."))
  expect bench.leftovers() == ["Birming\u{ad}ham"]
  bench.press("{ctrl('n')}York")
  expect bench.text() == "We are Bright\u{ad}line, in York.{thanks}"
}

test "each part of a wrapped name is reviewed by itself, in the whole sentence" {
  sentence = "We collect from all of the farms that lie right across West\nYorkshire."
  var bench = borrowing(past_with(sentence))
  expect bench.leftovers() == ["West", "Yorkshire"]
  for (keys, lit) in [(ctrl('e'), "West"), ("a", "Yorkshire")] {
    bench.press(keys)
    expect bench.lit() == [lit] and bench.frame.text().count(sentence.replace("\n", " ")) == 2
  }

  expect bench.leftovers() == ["Yorkshire"]
}

test "a name ends with its line in outside text, and in the list of what's peculiar" {
  var bench = Bench.new(past_with(letterhead))
  bench.press("{pasted(letterhead)}{ctrl('o')}")
  expect bench.leftovers() == ["Priya Nair", "Regional Head", "Fleet Operations", "3 May"]
  expect bench.shows("Peculiar: Priya Nair · Regional Head · Fleet Operations · 3 May")
}

test "a name that I type a line break in is still one leftover" {
  var bench = borrowing(past_with("We are in New Street."))
  bench.app.editor.pane.move_to("We are in New ".size, extends: false)
  bench.press("\t\r")
  expect bench.leftovers() == ["New \nStreet"]
}

test "a blank line that I type in a name divides it" {
  var bench = borrowing(past_with("We are in West Yorkshire."))
  bench.app.editor.pane.move_to("We are in West ".size, extends: false)
  bench.press("\t\r\r")
  expect bench.leftovers() == ["West", "Yorkshire"]
}

test "our own name isn't lit with the client's, so it's still there after a replacement" {
  var bench = borrowing(past_with("Brightline & Acme will plan the routes."))
  expect bench.leftovers() == ["Acme"]
  bench.press("{ctrl('n')}Nova")
  expect bench.text() == "Brightline & Nova will plan the routes.{thanks}"
}

test "what's beside our own name is judged by itself, and other names stay whole" {
  contact = "Contact Brightline about the depot in New Street."
  expect borrowing(past_with(contact)).leftovers() == ["New Street"]
  workshop = "We met Sam Jones at the Acme Brightline Leeds workshop."
  expect borrowing(past_with(workshop)).leftovers() == ["Sam Jones", "Acme", "Leeds"]
}

test "a name isn't our own if one client doesn't have it" {
  var past = past_with("Brightline & Acme will plan the routes.")
  past.proposals.push(proposal("Cobalt", "We thank Sam Okafor."))
  expect borrowing(past).leftovers() == ["Brightline & Acme", "Brightline"]
}

test "two folders whose names differ only in case are one client" {
  var past = past_with("Brightline & Acme will plan the routes.")
  past.proposals.push(proposal("acme", "Call them back."))
  var bench = borrowing(past)
  expect bench.leftovers() == ["Acme"]
  bench.press(ctrl('e'))
  expect bench.shows("Used by 1 of 2 past clients: Acme")
}

test "our own name isn't lit in outside text, or listed as peculiar" {
  var bench = Bench.new(past_with("Brightline & Acme will plan the routes."))
  bench.press("{pasted("Ask Sam Okafor & Acme, or Brightline Hull.")}{ctrl('o')}")
  expect bench.leftovers() == ["Acme"] and bench.shows("Peculiar: Acme ")
}

test "our own name isn't marked in an open past proposal, and nor is the next line" {
  var bench = Bench.new(past_with("{letterhead}\n\nBrightline & Acme agree."), size: (200, 24))
  bench.press("{ctrl('o')}\r")
  marked = bench.frame.runs().flat_map(runs => runs.filter(run => run.style == paint.suspect))
  expect marked.map(run => run.text)
    == ["Priya Nair", "Regional Head", "Fleet Operations", "3 May", "Acme"]
}

test "a saved approval that takes in our own name still covers just its own occurrence" {
  text = "Brightline & Acme met Brightline & Priya."
  draft = saved.decode(
    `{"client":"Nova","pieces":[`
      + `{"content":{"borrowed":{"source":0,"start":0,"end":17}},"is_approved":true},`
      + `{"content":{"borrowed":{"source":0,"start":17,"end":41}},"is_approved":false}],`
      + `"sources":[{"client":"Acme","title":"bid.txt","text":"`
      + text
      + `"}]}`
  )

  bench = Bench { ..Bench.new(), app: App.new(past_with(text), draft) }
  expect bench.text() == text and bench.leftovers() == ["Priya"]
}

const write_to_sam = "Please write to sam@brightline.example"
const write_to_priya = "Please write to priya@northwind.example today."

// Every client has Sam's address, and Birch has "twenty".
fn past_beginning(paragraph: Str) -> Archive {
  Archive {
    proposals: [
      proposal("Acme", "{paragraph}\n\n{write_to_sam}."),
      proposal("Birch", "{write_to_sam} about the twenty vans that we run."),
    ],
  }
}

fn borrowing_paragraph(paragraph: Str) -> Bench {
  var bench = Bench.new(past_beginning(paragraph), size: (200, 24), client: "Nova")
  bench.press("{ctrl('o')}\r\r\t")
  bench
}

test "a half-retyped address is one leftover, also in a saved draft, until it's approved" {
  var bench = borrowing_paragraph(write_to_priya)
  bench.type_over("priya", "owen")
  expect bench.leftovers() == ["owen@northwind.example"]

  reopened = saved.decode(saved.encode(bench.app.editor.draft))
  bench.app = App.new(past_beginning(write_to_priya), reopened)
  bench.press(ctrl('e'))
  expect bench.lit() == ["owen@northwind.example"] and bench.shows("leftover 1 of 1")
  expect bench.shows(write_to_priya) and bench.app.editor.clear_for_export() is none
  bench.press("a\r")
  expect bench.app.request == :export
  expect bench.app.editor.clear_for_export()?.text
    == "Please write to owen@northwind.example today.\n\n"
}

test "an address goes out with its last part, and undo lights it again" {
  var bench = borrowing_paragraph(write_to_priya)
  bench.type_over("northwind", "nova")
  expect bench.leftovers() == ["priya@nova.example"]
  bench.type_over("priya", "owen")
  expect bench.leftovers() == ["owen@nova.example"]
  bench.type_over("example", "test")
  expect bench.leftovers().is_empty()
  bench.press(ctrl('z'))
  expect bench.leftovers() == ["owen@nova.example"]
}

test "an address goes out when all of it is replaced, in the draft or in the review" {
  var bench = borrowing_paragraph(write_to_priya)
  bench.press(each("{ctrl('n')}owen@nova.example", "{ctrl('e')}rowen@nova.example\r"))
  expect bench.text() == "Please write to owen@nova.example today.\n\n"
  expect bench.leftovers().is_empty()
}

test "an address goes out when an edit makes it one that every client has" {
  var bench = borrowing_paragraph(write_to_priya)
  bench.type_over("priya", "sam")
  bench.type_over("northwind", "brightline")
  expect bench.text() == "{write_to_sam} today.\n\n" and bench.leftovers().is_empty()
}

test "a half-retyped web address or file name stays lit, and a figure doesn't" {
  var bench = borrowing_paragraph(
    "Please see portal.northwind.example and Northwind_Leeds.xlsx by 14/03/2026."
  )

  bench.type_over("portal", "www")
  bench.type_over("Leeds", "York")
  bench.type_over("14", "21")
  expect bench.leftovers() == ["www.northwind.example", "Northwind_York.xlsx"]
}

test "a half-retyped address stays lit if it was pasted from another program" {
  var bench = Bench.new(past_beginning(write_to_priya), client: "Nova")
  bench.press(pasted(write_to_priya))
  bench.type_over("priya", "owen")
  expect bench.leftovers() == ["owen@northwind.example"]
}

test "a half-retyped file name stays lit if it begins with a year" {
  var bench = borrowing_paragraph("Please see 2026_Northwind.xlsx today.")
  bench.type_over("2026", "2027")
  expect bench.leftovers() == ["2027_Northwind.xlsx"]
}

test "a half-retyped file name stays lit while a part beside a hyphen is as it was" {
  var bench = borrowing_paragraph("Please see Leeds-Northwind.xlsx today.")
  bench.type_over("Leeds", "York")
  bench.type_over("xlsx", "pdf")
  expect bench.leftovers() == ["York-Northwind.pdf"]
  bench.type_over("Northwind", "Nova")
  expect bench.leftovers().is_empty()
}

test "an e-mail address is lit if it begins with an accented letter" {
  expect borrowing_paragraph("Please write to émile@northwind.example.").leftovers()
    == ["émile@northwind.example"]
}

const with_ones = "We run twenty-one vans for one million people."

test "a pasted address is lit if it has a part that's another client's" {
  past = Archive {
    proposals: [
      proposal("Acme", "Acme writes to priya@northwind.example and to sam@brightline.example."),
      proposal("Birch", "We write to sam@brightline.example."),
    ],
  }

  var bench = Bench.new(past, client: "Nova")
  bench.press(
    pasted(
      "accounts@northwind.example, Acme_prices.xlsx, kim@brightline.example, owen@nova.example"
    )
  )
  expect bench.leftovers() == ["accounts@northwind.example", "Acme_prices.xlsx"]
  bench.type_over("northwind", "nova")
  expect bench.leftovers() == ["accounts@nova.example", "Acme_prices.xlsx"]
}

test "a piece of a pasted path is lit only if it has a part that's another client's" {
  var bench = Bench.new(past_for_nova("We go to Leeds."), client: "Nova")
  bench.press(pasted("see maps.example/leeds_depot and then maps.example/york_depot"))
  expect bench.leftovers() == ["leeds_depot"]
}

fn borrowing_post(address: Str) -> Bench {
  borrowing(Archive {
    proposals: [
      proposal("Acme", "We post at {address} daily."),
      proposal("Birch", "We post at youtube.com daily."),
    ],
  })
}

test "the end of a web address is lit" {
  expect borrowing_post("youtube.com/@northdairy").leftovers() == ["northdairy"]
  var bench = borrowing_post(
    each("acme.example?depot=leeds", "acme.example#leeds", "acme.example:8080/leeds")
  )
  bench.type_over("acme.example", "nova.test")
  expect bench.leftovers().last() == "leeds" and not bench.leftovers().has("nova.test")
}

test "a question mark that ends the sentence isn't lit with a web address" {
  expect borrowing(past_with("Have you seen acme.example? We have.")).leftovers()
    == ["acme.example"]
}

test "the one of a figure is lit with the rest of it, and replaced with it" {
  var bench = borrowing_paragraph(with_ones)
  expect bench.leftovers() == ["twenty-one", "one million"]
  bench.press("{ctrl('e')}rforty\rr900\r")
  expect bench.app.editor.clear_for_export()?.text == "We run forty vans for 900 people.\n\n"
}

test "the one of a figure is lit in outside text" {
  var bench = Bench.new(past_beginning(with_ones), client: "Nova")
  bench.press(pasted(with_ones))
  expect bench.leftovers() == ["twenty-one", "one million"]
}

test "a saved approval of the rest of a figure doesn't cover its one" {
  var draft = borrowing_paragraph(with_ones).app.editor.draft
  start = "We run twenty-one vans for one ".size
  draft.approve(Span { start, end: start + "million".size })
  app = App.new(past_beginning(with_ones), saved.decode(saved.encode(draft)))
  expect Bench { ..Bench.new(), app }.leftovers() == ["twenty-one", "one"]
}

test "any other one isn't lit" {
  expect borrowing_paragraph("We run two one-hour sessions, and one is a one-off.").leftovers()
    == ["two"]
}
