# Reviews

## 2027-01-08, at d292e4c
I drove the built program in a terminal. Unless a case says otherwise, the draft is for Nova, Acme and
Birch have one proposal each, and I borrow all of Acme's.

Tried and found sound:
- Watching a word and then approving it, moving it, undoing, watching it again, and killing the program.
- A second window, folders reached through links, WORK inside PAST, a file name that isn't UTF-8,
  exporting twice, and a draft.json cut short both before a start and while it was open.
- A Markdown proposal with a 2 MB picture in it. That's 58,397 leftovers, and no step took a second.
- 600 runs of 900 random keys, pastes, clicks and resizes, with odd Unicode and windows down to 1 by 1.
  None panicked, and the 300 drafts that were opened again all opened.

### Bugs, worst first
**1. A name or figure is exported unlit if the other clients happen to have its words in a row, even in
different sentences, paragraphs or cells.**

| Acme's | Birch's |
|-|-|
| `We deliver to New Street daily.` | `The depot is new. Street access is good.` |
| `We start on 14 March.` | `We have one depot at Unit 14.`, a blank line, `March is quiet.` |
| `We deliver in 10-12 weeks.` | A table with the row `\| 10 \| 12 \|` |

- Right: "New Street", "14 March" and "10-12" are lit, since Birch has no such name or figure. NOTES.md
  says that "New Street" is lit even if every client has "new" and "street", and "What can go unlit" in
  README.md doesn't have this case.
- Seen: "nothing lit", and each is exported as Acme wrote it. Each is lit once Birch's two words are
  moved apart or swapped.

**2. A name or figure falls apart at a non-breaking hyphen, a thin space or two spaces, so some or all
of it is exported unlit.**

| Acme's | Birch's | Seen |
|-|-|-|
| `We run twenty‑one vans.`, with U+2011 or U+2010 | `We have one depot.` | Only "twenty" is lit. Replacing it with "forty" exports "We run forty‑one vans." |
| `We deliver to New  Street daily.`, with two spaces, U+2009 or U+202F | `We have a new van in our street.` | Nothing is lit |
| `We charge £48 500 a year.`, with U+202F | `We have 500 vans.` | Only "£48" is lit |

- Right: "twenty‑one", "New Street" and "£48 500" are each one leftover. NOTES.md says that a name or
  figure of several words on one line is one term, and that "one" is part of a figure after "twenty"
  and a hyphen. With a plain hyphen, the same keys export "We run forty vans."

**3. Ctrl-V does nothing in the replacement field.**
- Input: Acme's is `We go to Leeds and Leeds.`, and Birch's is `We plan routes for vans in Hull.` Type
  " York" at the end, select "York", and press Ctrl-C, Ctrl-N, Ctrl-R and Ctrl-V.
- Right: the field holds "York". README.md gives Ctrl-V as the key that pastes, and NOTES.md says that
  a replacement is typed or pasted, and that what's pasted keeps its source.
- Seen: the field stays blank, with no message, and so does the field of `r` in the review. If "Leeds"
  was replaced with "Derby" earlier and that was undone, Enter then puts "Derby" in both places. Only
  the terminal's own paste works, which can't carry a past proposal as its source.

### For the owner to decide
I saw each of these. They follow the rules as written, or one reading of them, but could hurt a user.
- **A pasted address hides the words in it.** Acme's is `Acme writes to priya@acme.example.` Pasted from
  another program, `accounts@acme.example`, `acme.example/depots` and `Acme_prices.xlsx` are exported
  unlit. With "lorry" watched, so are `report-lorry.pdf` and `lorry@fleet.example`, though
  `lorry-report.pdf` is lit. NOTES.md says that an address with a watched word in it is lit, but it
  also counts `lorry.pdf` as one word. Should each part of an address count as a word?
- **Removing a client's folder puts out names and figures too, if they were pasted.** With three
  clients, paste Acme's `We go to Leeds for £48,000.` from another program, and quit. Remove Acme's
  folder. The draft opens with both leftovers out, and exports. README.md warns only about jargon.
- **What every client has in another sense can't be lit at all.** That's "Reading", the "30" of "30
  tankers", and "New Street" split over two lines, as README.md warns. Ctrl-T is no way out: it says
  "Can't watch 30". Should a word that the user asks for be an exception?
- **Changing only the currency puts a figure out.** Type "$" in place of the "£" of "£48,000", and the
  old client's amount is unlit.
- **A name can take the next sentence's first word.** Replacing the leftover in `We go to Elm Dr. We wash.`
  with "Oak Road" exports "We go to Oak Road wash." README.md warns of it.
- **Markdown's backslash divides an address.** In `priya\_shah@acme.example`, "priya" isn't lit.
