import ./bench { Bench, borrowing_for_nova, ctrl, down, escape, past_for_nova, up }
import ./saved

const leeds = "We pass Leeds Road and visit Leeds daily. Leeds's depot is small."

test "a term is replaced from the list, as one change" {
  var bench = borrowing_for_nova(leeds)
  bench.press(ctrl('l'))
  expect bench.listed() == ["Leeds 2", "Leeds Road 1"]
  bench.press("\rYork\r")
  expect bench.text() == "We pass Leeds Road and visit York daily. York's depot is small."
  expect bench.listed() == ["Leeds Road 1"] and bench.shows("Replaced 2 of 2")

  bench.press(escape)
  bench.press(ctrl('z'))
  for term in ["Leeds", "Leeds Road", "Leeds"] {
    bench.press(ctrl('n'))
    expect bench.shows(" {term} is a name or place, from Acme / bid.txt")
  }

  expect bench.shows("3 leftovers")
  bench.press(ctrl('y'))
  expect bench.leftovers() == ["Leeds Road"]
}

test "a term is spelled as its first leftover is, and each place gets its own capitals" {
  var bench = borrowing_for_nova(
    "Lorries leave DUNMORE for the NHS. At Dunmore we count lorries, and wash lorries."
  )

  bench.press(ctrl('l'))
  expect bench.listed() == ["Lorries 3", "DUNMORE 2", "NHS 1"]
  bench.press("\rtrucks\r\rNova Foods\r\rcouncil\r\r")
  expect bench.rows() == ["Nothing is lit."]
  expect bench.app.editor.clear_for_export()?.text
    == "Trucks leave NOVA FOODS for the council. At Nova Foods we count trucks, and wash trucks."
}

test "what's remembered is listed and offered after a new start, and never put in by itself" {
  var bench = borrowing_for_nova(leeds)
  bench.press("{ctrl('l')}\rYork\r")
  first = bench.text()
  bench.app = App.new(past_for_nova(leeds), saved.decode(saved.encode(bench.app.editor.draft)))
  bench.press("\x1b[1;5F\r\r{ctrl('o')}\r{ctrl('a')}\r")
  expect bench.text() == "{first}\n\n{leeds}" and bench.shows("4 leftovers")

  is_everywhere = each(true, false)
  if is_everywhere {
    bench.press(ctrl('l'))
    expect bench.listed() == ["Leeds Road 2", "Leeds 2 York"]
    bench.press("{down}\r")
  } else {
    bench.press("{ctrl('e')}nnr")
  }

  expect bench.shows("Replace with: York")
  bench.press("\r")
  last = if is_everywhere { first } else { first.replace("York's", "Leeds's") }
  expect bench.text() == "{first}\n\n{last}"
}

test "the list scrolls, and Esc comes back to the same term and then to the draft" {
  var bench = borrowing_for_nova(List.filled_by(40, at => "We plan {at + 100} vans.").join(" "))
  bench.press("{ctrl('l')}{down.repeat(31)}{up}\r")
  expect bench.shows("1 of 1 ticked: 130")
  bench.press(escape)
  expect ui.highlighted_text(bench.frame).words().list() == ["130", "1"]
  bench.press("x{ctrl('z')}{ctrl('c')}{escape}")
  expect bench.app.screen is :editing and bench.shows("40 leftovers")
  expect not bench.session.has_quit()
}

test "the list says if nothing is lit" {
  var bench = Bench.new()
  bench.press("Leeds{ctrl('l')}\r")
  expect bench.rows() == ["Nothing is lit."] and bench.text() == "Leeds"
}
