// Where a sentence begins, by what's lit there. Birch writes "bath" and "brown" in lower case, so
// they're only names in the middle of one.
import ./archive { Archive }
import ./bench { Bench, borrowing, ctrl, pasted }
import ./english
import ./fixtures { details_in, past_of }

// Each client's proposal ends with `ours`.
fn past_for(acme: Str, ours: Str = "") -> Archive {
  past_of([
    ("Acme", acme + ours),
    ("Birch", "We sell bath salts from brown vans in the U.S.{ours}"),
    ("Cobalt", "We plan routes in the U.S. for vans.{ours}"),
  ])
}

fn leftovers_from(acme: Str, ours: Str = "") -> List<Text> {
  borrowing(past_for(acme, ours), columns: 120).leftovers()
}

test "a name is lit whole across the full stop of initials or a title" {
  expect leftovers_from(
    "We work with U.S. Bank. We pay by bank transfer. We wrote to A.J. Brown and to Rev. Brown today."
  ) == ["U.S. Bank", "A.J. Brown", "Rev. Brown"]
  expect leftovers_from("We work in the U.S. We plan routes.").is_empty()
}

test "a common word opens a sentence after Rev., any word does after Capt., and no other after U.S." {
  expect leftovers_from(
    "We met Rev. Will Jones. We met Capt. Brown. We work in the U.S. Drivers like it."
  ) == ["Rev", "Jones", "Capt", "U.S. Drivers"]
}

test "a name is lit at the start of a wrapped line" {
  (quote, bold) = each(("", ""), ("", "**"), ("> ", ""))
  expect leftovers_from("{quote}We deliver to your depot in\n{quote}{bold}Bath{bold}, and back.")
    == ["Bath"]
  expect leftovers_from("We plan routes.\nBath salts sell.").is_empty()
}

test "a number that opens a wrapped line is a figure, and a list's isn't" {
  expect leftovers_from("We have counted your fleet, and it comes to\n42. We can plan.") == ["42"]
  list = """
    We will do as follows
    1. We will begin with a workshop for your whole team at the depot
    2. We will run a pilot
    3. We will report
    """
  expect leftovers_from(list).is_empty()
}

test "a list that skips a number has the next ones lit, until a new paragraph" {
  list = """
    We will do as follows
    1. We will plan
    3. We will report
    4. We will leave

    5. We will return
    """
  expect leftovers_from(list) == ["3", "4"]
}

test "a number that opens a sentence is a figure, unless it numbers a list" {
  expect details_in("12 are in.\n\n13) we are\n\n450. We are") == ["12", "450"]
}

test "a number inside a line doesn't number a list" {
  expect details_in("We start on Sept. 14. We are at no. 42.") == ["Sept", "14", "42"]
  expect details_in("## We have (57)\n\n| (63) | (64) |") == ["57", "63", "64"]
  expect details_in("## 2. We are\n\n  - (3) we are\n**4.** We are").is_empty()
}

test "a # only makes a heading at the start of a line" {
  expect details_in("We are # in Over.") == ["Over"] and details_in("# We are in Over").is_empty()
}

test "a capital that opens a sentence or is in a heading needs other evidence" {
  expect details_in("# Our Routes\nDrivers know routes. However, drivers vary.").is_empty()
  expect details_in("Reading comes first. We are reading up on Reading.")
    == ["Reading", "reading", "Reading"]
  expect details_in("Bath is first. We take Bath.") == ["Bath", "Bath"]
}

// What comes before a word, and whether a sentence begins there.
table Lead             | text: Str                 | begins: Bool {
  line                 | "we go to\n"              | false
  spaced_line          | "we go to  \n  "          | false
  colon                | "we go to:\n"             | false
  bold                 | "we go to\n**"            | false
  italic               | "we go to\n*"             | false
  quote                | "> we go to\n> "          | false
  deep_quote           | "we go to\n> > **"        | false
  wrapped_item         | "- we go to\n  "          | false
  initials             | "we go to the U.S. "      | false
  more_initials        | "we go to J.R.É. "        | false
  initials_line        | "we go to A.J.\n"         | false
  initial_line         | "we go to J.\n"           | false
  title                | "we go to Rev. "          | false
  title_line           | "we go to Dr.\n> "        | false
  stop                 | "we go. "                 | true
  capitals_stop        | "we go to the US. "       | true
  address_stop         | "we go to acme.example. " | true
  stop_line            | "we go.\"\n> **"          | true
  question_line        | "we go? \n"               | true
  paragraph            | "we go\n \n"              | true
  quoted_paragraph     | "> we go\n>\n> "          | true
  heading              | "we go\n## "              | true
  quoted_heading       | "> we go\n> # "           | true
  after_heading        | "we go\n# we go\n"        | true
  after_quoted_heading | "we go\n> # we go\n> "    | true
  after_underline      | "we go\n=====\n"          | true
  dash_item            | "we go\n- "               | true
  star_item            | "we go\n  * **"           | true
  quoted_item          | "> we go\n> + "           | true
  bullet_item          | "we go\n•\t"              | true
  numbered_item        | "we go\n1. "              | true
  cell                 | "we go\n| "               | true
}

test "a capital makes a name just where no sentence begins, however long the line before it" {
  (lead, padding) = (each(Lead.all), each("", " and on".repeat(9)))
  text = "{lead.text.replace("we go", "we{padding} go")}Bath, and back."
  expect leftovers_from(text).any(term => term.ends_with("Bath")) == not lead.begins
}

test "a row begins a sentence in a table that has no outer edges" {
  expect leftovers_from("we | go\n--- | ---\nBrown | vans\nBath | salts").is_empty()
}

test "a common word is only a name after a long line, a single initial or a title other than Rev." {
  for common in english.common_words {
    word = common[..1].upper_ascii() + common[1..]
    if word is "I" | "May" | "We" | "In" | "The" { continue }
    for before in ["we go\n", "we go\n> **", "we go to the U.S. ", "we go to Rev. "] {
      expect not leftovers_from("{before}{word} we go").any(term => term.ends_with(word))
    }

    for before in ["{"we go ".repeat(9)}\n", "we go to J. ", "we go to Dr. "] {
      expect leftovers_from("{before}{word} we go").any(term => term.ends_with(word))
    }
  }
}

test "an initial isn't a common word, and a name still ends with its line" {
  expect leftovers_from("We go to Rev. A. Brown, and to\nA. Brown.")
    == ["Rev. A. Brown", "A. Brown"]
  expect leftovers_from("We go to A.J.\nBrown, in Leeds\nBath.")
    == ["A.J", "Brown", "Leeds", "Bath"]
}

// How a line of the drawn text ends.
table Ending | text: Str {
  short      | "we go\n"
  long       | "we go on and on and on and on and on and on and on and on\n"
  stop       | "we go.\n"
  paragraph  | "we go\n\n"
}

type Number = Int where 1 <= it <= 5
type Lines = List<(Ending, Number, Bool)> where it.size <= 8

test "a line's number is a list's just if it's 1, begins a sentence, or counts on in its paragraph" (
  lines: Lines,
  is_quoted: Bool,
) {
  var text = "", counted = List<Int>(), figures = List<Text>()
  for (ending, number, has_bracket) in lines {
    text.add("{ending.text}{number}{if has_bracket { ")" } else { "." }} ")
    if ending is :paragraph { counted.clear() }
    if number == 1 or ending is :stop | :paragraph or counted.has(number - 1) {
      counted.push(number)
    } else {
      figures.push("{number}")
    }
  }

  expect leftovers_from(if is_quoted { "> {text.replace("\n", "\n> ")}" } else { "{text}we go" })
    == figures
}

test "the review shows a wrapped sentence whole, and a list's item by itself" {
  (text, sentence) = each(
    ("We plan. We come to\n42. We plan.", "We come to 42."),
    ("We plan\n1) we go\n2) we go to\nBath\n3) we plan", "2) we go to Bath"),
  )

  var bench = borrowing(past_for(text), columns: 120)
  bench.press(ctrl('e'))
  expect bench.rows()[0].words().list().join(" ").starts_with("{sentence} {sentence}")
}

test "a name doesn't become our own by following a short line in every client's proposals" {
  expect leftovers_from("We go to Bath Road.", ours: "\n\nfor the road\nBath") == ["Bath Road"]
}

test "a pasted name is still lit when it's joined to a word that no longer opens a sentence" {
  past = past_for("We go to New Street U.S.", ours: " Our street is new, and greater.")
  var bench = Bench.new(past, client: "Nova")
  name = each("Greater New Street", "U.S. New Street", "New Street U.S. Zed")
  bench.press(pasted("we go to\n{name}"))
  expect bench.leftovers().any(term => term.contains("New Street"))
}

test "our own name can run across initials, and then none of it is lit" {
  expect leftovers_from("We go to A.J. Brown & Acme.", ours: " We are A.J. Brown.") == ["Acme"]
}

// Returns the sentence around the "^" in the text.
fn sentence_of(text: Str) -> Text {
  chars = text.char_list()
  around(chars, Span.at(chars.find('^') else panic("there's no mark"))).text_in(chars)
}

expect sentence_of("One. Two^ is \"here.\"  Three!") == "Two^ is \"here.\""
expect sentence_of("One?  Ask Dr. J. Nair^ in St. Albans. No.") == "Ask Dr. J. Nair^ in St. Albans."
expect sentence_of("Title\nIt^ costs 3.5 times\nthat\n- item") == "It^ costs 3.5 times\nthat"
expect sentence_of("{"word ".repeat(10)}in^\nLeeds. Next").ends_with("in^\nLeeds.")
expect sentence_of("# {"word ".repeat(10)}\nLeeds^\n\nnext") == "Leeds^"

test "a word opens a sentence, a cell or a heading" {
  found = read_words("# Big Plan\nWe like Dr. Nair. | One two | Three".char_list())
  openers = found.filter(word => word.opening is :certain).map(word => word.key)
  expect openers == ["big", "plan", "we", "one", "three"]
  expect found.filter(word => word.is_lower).map(word => word.key) == ["like", "two"]
}

test "every word is inside its sentence and its paragraph" (text: Text) {
  chars = text.char_list()
  for word in prose.words(chars) {
    for whole in [around(chars, word), paragraphs.around(chars, word.start)] {
      expect whole.start <= word.start and word.end <= whole.end <= chars.size
    }
  }
}
