# Reviews

## 2027-01-08, at d292e4c
I drove the built program in a terminal. Unless a case says otherwise, the draft is for Nova, Acme and
Birch have one proposal each, and I borrow all of Acme's.

Tried and found sound:
- Watching a word and then approving it, moving it, undoing, watching it again, and killing the program.
- A second window, folders reached through links, WORK inside PAST, a file name that isn't UTF-8,
  exporting twice, and a draft.json cut short both before a start and while it was open.
- A Markdown proposal with a 2 MB picture in it. That's 58,397 leftovers, and no step took a second.
- 600 runs of 900 random keys, pastes, clicks and resizes, with odd Unicode and windows down to 1 by 1.
  None panicked, and the 300 drafts that were opened again all opened.

### Bugs, worst first
**1. A name or figure is exported unlit if the other clients happen to have its words in a row, even in
different sentences, paragraphs or cells.**

| Acme's | Birch's |
|-|-|
| `We deliver to New Street daily.` | `The depot is new. Street access is good.` |
| `We start on 14 March.` | `We have one depot at Unit 14.`, a blank line, `March is quiet.` |
| `We deliver in 10-12 weeks.` | A table with the row `\| 10 \| 12 \|` |

- Right: "New Street", "14 March" and "10-12" are lit, since Birch has no such name or figure. NOTES.md
  says that "New Street" is lit even if every client has "new" and "street", and "What can go unlit" in
  README.md doesn't have this case.
- Seen: "nothing lit", and each is exported as Acme wrote it. Each is lit once Birch's two words are
  moved apart or swapped.

**2. A name or figure falls apart at a non-breaking hyphen, a thin space or two spaces, so some or all
of it is exported unlit.**

| Acme's | Birch's | Seen |
|-|-|-|
| `We run twenty‑one vans.`, with U+2011 or U+2010 | `We have one depot.` | Only "twenty" is lit. Replacing it with "forty" exports "We run forty‑one vans." |
| `We deliver to New  Street daily.`, with two spaces, U+2009 or U+202F | `We have a new van in our street.` | Nothing is lit |
| `We charge £48 500 a year.`, with U+202F | `We have 500 vans.` | Only "£48" is lit |

- Right: "twenty‑one", "New Street" and "£48 500" are each one leftover. NOTES.md says that a name or
  figure of several words on one line is one term, and that "one" is part of a figure after "twenty"
  and a hyphen. With a plain hyphen, the same keys export "We run forty vans."

**3. Ctrl-V does nothing in the replacement field.**
- Input: Acme's is `We go to Leeds and Leeds.`, and Birch's is `We plan routes for vans in Hull.` Type
  " York" at the end, select "York", and press Ctrl-C, Ctrl-N, Ctrl-R and Ctrl-V.
- Right: the field holds "York". README.md gives Ctrl-V as the key that pastes, and NOTES.md says that
  a replacement is typed or pasted, and that what's pasted keeps its source.
- Seen: the field stays blank, with no message, and so does the field of `r` in the review. If "Leeds"
  was replaced with "Derby" earlier and that was undone, Enter then puts "Derby" in both places. Only
  the terminal's own paste works, which can't carry a past proposal as its source.

### For the owner to decide
I saw each of these. They follow the rules as written, or one reading of them, but could hurt a user.
- **A pasted address hides the words in it.** Acme's is `Acme writes to priya@acme.example.` Pasted from
  another program, `accounts@acme.example`, `acme.example/depots` and `Acme_prices.xlsx` are exported
  unlit. With "lorry" watched, so are `report-lorry.pdf` and `lorry@fleet.example`, though
  `lorry-report.pdf` is lit. NOTES.md says that an address with a watched word in it is lit, but it
  also counts `lorry.pdf` as one word. Should each part of an address count as a word?
- **Removing a client's folder puts out names and figures too, if they were pasted.** With three
  clients, paste Acme's `We go to Leeds for £48,000.` from another program, and quit. Remove Acme's
  folder. The draft opens with both leftovers out, and exports. README.md warns only about jargon.
- **What every client has in another sense can't be lit at all.** That's "Reading", the "30" of "30
  tankers", and "New Street" split over two lines, as README.md warns. Ctrl-T is no way out: it says
  "Can't watch 30". Should a word that the user asks for be an exception?
- **Changing only the currency puts a figure out.** Type "$" in place of the "£" of "£48,000", and the
  old client's amount is unlit.
- **A name can take the next sentence's first word.** Replacing the leftover in `We go to Elm Dr. We wash.`
  with "Oak Road" exports "We go to Oak Road wash." README.md warns of it.
- **Markdown's backslash divides an address.** In `priya\_shah@acme.example`, "priya" isn't lit.

## 2027-01-08, at e1dcf42
The code is as it was in the review above, so I looked elsewhere. I drove the built program in a
terminal, with the same clients and the same borrowing. Where a case gives Cobalt's, that's a third client.

Tried and found sound:
- SIGHUP, SIGTERM, SIGINT, SIGQUIT and closing the terminal just after an edit. Each saved it.
- Pastes with control characters, with bytes that aren't UTF-8, and of 6 MB. One of 18 MB was cut at
  about 16 MiB, which I don't count, since no proposal is that long.
- Starting with a proposal that has every character up to U+2FFFF.
- The sample with Windows line endings and three files that can't be read, and each screen at 80 by 24.
- A table of 3,000 rows, and a draft that borrows from 60 of 500 long proposals. That reopens in 5 seconds.

### Bugs, worst first
**1. A name or figure in mid-sentence is exported unlit after "U.S.", "A.J." or "Rev.", or after some
wrapped lines.** Birch's is `We sell bath salts from brown vans in the U.S.`, and Cobalt's is
`We plan routes in the U.S. for vans.`

| Acme's | Seen |
|-|-|
| `We work with U.S. Bank. We pay by bank transfer.` | Nothing is lit |
| `We wrote to A.J. Brown today.`, or `Rev. Brown` | Only "A.J" or "Rev" is lit. Replacing it with "Sam Lee" exports "We wrote to Sam Lee. Brown today." |
| `We will deliver every day of the working week to your main depot in`, and on the next line `**Bath**, and back.` | Nothing is lit |
| The same two lines, each after `> `, and with no `**` | Nothing is lit |
| `We deliver to your depot in`, and on the next line `Bath, and back.` | Nothing is lit |
| `We have counted your fleet, and it comes to`, and on the next line `42. We can plan.` | Nothing is lit |

- Right: "U.S. Bank", "Brown", "Bath" and "42" are lit. NOTES.md excuses a capital only where it opens a
  sentence or a cell, or is in a heading, and a number only in a list. Not every client has "bank",
  "brown", "bath" or "42", so "What can go unlit" in README.md doesn't cover them.
- "US Bank", "A. J. Brown" and "Dr. Brown" are lit whole. So are "Bath" and "42" if the line isn't
  broken, and the third row's "Bath" without its `**`.

**2. If a draft's folder is renamed while it's open, its window overwrites the next draft of that name.**
- Input: start Nova's draft in `work`, type "Nova text", and wait until it's saved. Leave it open, and
  run `mv work nova`. In a second window, start a draft for Orion in `work`, and type "Orion text". Type
  " more" in Nova's window, and quit both.
- Right: both drafts survive, or one window refuses or warns. NOTES.md says "I don't lose my draft", and
  that a draft's folder is open in one window at a time.
- Seen: both windows say "saved", and Orion's exits with 0. `work/draft.json` holds Nova's draft, and
  Orion's is gone. If Nova's window was already showing "Not saved", it overwrites Orion's with no key
  pressed. README.md warns of replacing an open `draft.json`, but not of a second draft being let in.

**3. Part of a web address is never lit, if it follows "/@", or a "?" straight after the domain.**

| Acme's | Seen |
|-|-|
| `We post at youtube.com/@northdairy daily.` | Only "youtube.com" is lit, or nothing if Birch has that too |
| `We post at acme.example?depot=leeds daily.` | Only "acme.example" is lit. Replacing it exports "nova.example?depot=leeds" |

- Right: "northdairy" and "leeds" are lit, as they are in `youtube.com/northdairy` and after `/?`.
  README.md says that a web address stays lit until every part is replaced or gone, and that no part is
  exempt. What follows a port, as in `:8080/york`, or a "#" straight after the domain, is unlit too.

**4. A client's name of two small letters is never lit.**
- Input: the folder `bp` has `We thank bp. We will visit bp, and bp will gain.` Birch's is
  `We plan routes for vans in Hull.` Borrow all of bp's.
- Right: three leftovers. NOTES.md says that a word is lit if just one client uses it, "either in its own
  name or at least three times", and this is both. A client named `eon` is lit.
- Seen: nothing is lit, and it's exported as it was.

**5. Typing takes minutes after borrowing one long run of numbers, such as a drawing in Markdown.**
- Input: Acme's has an inline `<svg>` whose path is 15,000 numbers such as `123.45`, with a space between
  each two. That's about 100 KB. Type ` We will be glad to help you.` at the end.
- Right: it's as quick as with a table of the same size, where 15 keys took 0.2 seconds.
- Seen: those 29 keys took 132 seconds. With 6,000 numbers a key takes 0.8 seconds, and with 1,000, 0.02.

**6. A list's numbers are lit after a long item that has no full stop.**
- Input: Acme's is these three lines.

      1. We will begin with a workshop for your whole team at the depot
      2. We will then run a pilot with the drivers on their usual routes
      3. We will report

- Right: nothing is lit, since NOTES.md says that a list's numbers aren't figures.
- Seen: "2" and "3" are leftovers.

### For the owner to decide
I saw each of these too.
- **One `u` too many in the review loses text unseen.** Borrow `We go to Leeds.`, and type a new paragraph,
  "The fee is not refundable". Press Ctrl-E, `a`, `u`, `u`, `a` and Enter. The second `u` changes nothing
  in the review, but the export ends "The fee is not ", and Ctrl-Y can't bring the word back. Should `u`
  stop where the review began, or say what it took back?
- **The old client's own name can go unlit.** With a client named Next, `# Proposal for Next` and
  `Next has many shops.` are exported as they were, since "next" is a common word.
- **One use in lower case, by any client, hides a name that begins a line or a sentence.** If only Birch
  has "bath" and "mill", then `- Bath` in a list is unlit, and so are "Mill" and "Bath" in a postal
  address. NOTES.md gives the rule, but README.md warns only of a word that every client has.
- **Adding a proposal puts out jargon in a saved draft.** Acme's has "tanker" three times, and all are
  lit. Quit, and add a proposal for Nova that has it once. The draft opens with nothing lit, and exports.
  So a leftover that's sent out once, and filed, isn't lit again. README.md warns only about removing.
- **Borrowing replaces what's selected in the draft.** Press Ctrl-A and Ctrl-C in the draft, open a
  proposal, and press Enter. That paragraph replaces the whole draft, and only undo can bring it back.
- **Replacing part of a word with "_" in it puts out the rest.** Type "Nova" in place of the "Acme" of
  `Acme_Leeds_2026`, and "Nova_Leeds_2026" is unlit. It has no ending, so it isn't an address.
- **A fraction isn't a figure.** "¾" isn't lit, and replacing the leftover in "2½ weeks" with "4"
  exports "4½ weeks".
