import ./bench { Bench, ctrl, left, pasted }

test "what's typed is shown, with the cursor after it" {
  var bench = Bench.new()
  bench.press("Dear Leeds\rWe\x7f")
  expect bench.shows("Dear Leeds") and bench.text() == "Dear Leeds\nW"
  expect bench.frame.cursor == (3, 3) and bench.lit().is_empty()
}

test "leftovers are lit and counted until they're replaced or approved" {
  var bench = Bench.new()
  bench.press(pasted("Brightline is in Leeds and Hull."))
  expect bench.lit() == ["Leeds", "Hull"] and bench.shows("2 leftovers")
  bench.press(ctrl('n'))
  expect bench.shows("Leeds is a name or place, from text pasted from another program")
  bench.press("York{ctrl('n')}{ctrl('k')}")
  expect bench.text() == "Brightline is in York and Hull." and bench.shows("nothing lit")
  bench.press(ctrl('z'))
  expect bench.lit() == ["Hull"]
}

test "a selection is cut and pasted" {
  var bench = Bench.new()
  bench.press("one two\x1b[1;6D")
  expect ui.highlighted_text(bench.frame).trim() == "two"
  bench.press("{ctrl('x')}{left}{ctrl('v')}")
  expect bench.text() == "onetwo "
}

test "a key that can't act says why" {
  var bench = Bench.new()
  bench.press(ctrl('k'))
  expect bench.shows("The cursor isn't at a leftover")
  bench.press("a")
  expect not bench.shows("The cursor isn't at a leftover")
}
