import ./archive { Unread }
import ./bench { Bench, ctrl, down, escape, sample_archive }

test "the list says what's peculiar to the selected proposal" {
  var bench = Bench.new()
  bench.press(ctrl('o'))
  expect bench.shows("Peculiar: Leeds · 14 March · £48,000")
  bench.press(down)
  expect bench.shows("Peculiar: Hull")
  bench.press(escape)
  expect not bench.shows("Peculiar") and bench.app.past is none
}

test "typing narrows the list, and doesn't reach the draft" {
  var bench = Bench.new()
  bench.press("{ctrl('o')}CLIN bir\r")
  expect bench.shows("Birch / clinics.txt") and bench.shows("start in Hull") and bench.text() == ""
}

test "a file that wasn't read is listed, and can't be opened" {
  unread = Unread { name: "Acme/bid.docx", reason: "isn't a .txt or .md file" }
  var bench = Bench.new(Archive { ..sample_archive(), unread: [unread] })
  bench.press("{ctrl('o')}docx\r")
  expect bench.shows("Not read: Acme/bid.docx isn't a .txt or .md file") and bench.app.past is none
}
