// Where a sentence begins, by what's lit there. Birch writes "bath" and "brown" in lower case, so
// they're only names in the middle of one.
import ./archive { Archive, Proposal }
import ./bench { Bench, ctrl }

// Each client's proposal ends with `ours`.
fn bench_for(acme: Str, ours: Str = "") -> Bench {
  texts = [
    ("Acme", acme),
    ("Birch", "We sell bath salts from brown vans in the U.S."),
    ("Cobalt", "We plan routes in the U.S. for vans."),
  ]

  proposals =
    texts.map(((client, text)) => Proposal { client, title: "bid.txt", text: text + ours })
  Bench.new(Archive { proposals }, size: (120, 24), client: "Nova")
}

fn borrowing(acme: Str, ours: Str = "") -> Bench {
  var bench = bench_for(acme, ours)
  bench.press("{ctrl('o')}\r{ctrl('a')}\r")
  bench
}

fn lit(acme: Str) -> List<Text> { borrowing(acme).leftovers() }

test "a name is lit whole across the full stop of initials or a title" {
  expect lit(
    "We work with U.S. Bank. We pay by bank transfer. We wrote to A.J. Brown and to Rev. Brown today."
  ) == ["U.S. Bank", "A.J. Brown", "Rev. Brown"]
  expect lit("We work in the U.S. We plan routes.").is_empty()
}

test "a name is lit at the start of a wrapped line" {
  (quote, bold) = each(("", ""), ("", "**"), ("> ", ""))
  expect lit("{quote}We deliver to your depot in\n{quote}{bold}Bath{bold}, and back.") == ["Bath"]
  expect lit("We plan routes.\nBath salts sell.").is_empty()
}

test "a number that opens a wrapped line is a figure, and a list's isn't" {
  expect lit("We have counted your fleet, and it comes to\n42. We can plan.") == ["42"]
  list = """
    We will do as follows
    1. We will begin with a workshop for your whole team at the depot
    2. We will run a pilot
    3. We will report
    """
  expect lit(list).is_empty()
}
