# Notes

## Rules that must always hold
1. Every character that I paste keeps its source, through cutting, moving, rewriting around it,
   undo and redo, and after I close the draft and open it again.
2. A term that's in every client's proposals is never called a leftover, and our own name is never
   lit as part of one.
3. Approving one occurrence approves nothing else, and never a passage that I paste later.
4. A suspect detail stays lit until I replace or approve it, and nothing is exported while one is lit.
5. I don't lose my draft, and no past proposal or earlier export is ever changed.
6. Replacing a leftover never joins two lines that were apart in the text that I borrowed.
7. A lit address stays lit while any part of it is as I borrowed it, unless I approve it or make it a
   term that every client has.
8. Replacing everywhere changes the ticked places and nothing else, and one undo brings them all back
   with their sources.
9. Whatever I borrow or paste, a remembered replacement never changes the draft by itself.
10. Watching a word, or stopping, never changes the draft's text, sources or approvals.
11. Whatever would be lit with no word watched is still lit.
12. No window ever overwrites a draft that another window began.
13. Undo in the review never takes back anything that I did before I opened it.

## Other rules
What's lit:
- Case is ignored when terms are compared, and so is an invisible soft hyphen or joiner in a word.
- A name or figure that several clients use, but not all, is lit.
- An approval doesn't survive a cut and paste. Undoing the move brings it back.
- A name is a run of words with capitals, or an e-mail or web address. A capital that opens a
  sentence or a table's cell, or is in a Markdown heading, doesn't make a name of a common word. Nor
  does it of a word that the proposals write in lower case, unless they also use that as a name.
- A line break alone doesn't begin a sentence, whatever ">" or "**" follows it. A paragraph, a heading,
  the line after a heading, a list's item and a cell do, also in a quotation. So does the line after one
  that has no words.
- The full stop of initials or of a title doesn't begin a sentence either, and "Rev." is a title.
- A common word does open a sentence after "Rev.", after two or more initials, and at the start of a
  line, unless it comes straight after a line of 50 characters or more.
- A word is an address if it has a letter and an "@", or an ending such as ".uk", ".mp4" or ".7z".
  That takes in file names. An ending has a letter. Unless the word has a "_", it also has two
  characters or more, and isn't a number's decimals, as in "3.5km".
- An address is lit in pieces where a mark such as "/" or "+" divides it, and each is judged by itself.
- Whatever follows an address up to the next space is more such pieces, unless it begins with just a
  hyphen or an apostrophe. It also ends with the brackets or the table's cell that the address is in. A
  figure that begins there and goes on after a space is one leftover.
- A figure has a digit, a currency sign, a month or a number word from two up. A list's numbers aren't:
  those are one or two digits that begin a line, outside a table, and end in "." or ")". Such a number
  is only a list's if it's 1, or begins a sentence, or is one more than a list's number earlier in its
  paragraph.
- "One" is part of a figure after "twenty" to "ninety" and a hyphen, and straight before "dozen",
  "hundred", "thousand", "million" or "billion", with a space or a hyphen between. If the line wraps
  there, each side is judged by itself. Anywhere else it's a common word.
- Any other word is lit if just one client uses it, either in its own name or at least three times,
  counting its plural if no other client uses that.
- A name or figure of several words on one line is one term, unless our own name divides it. So "New
  Street" is lit even if every client has "new" and "street".
- A name ends at "St." or an initial if a common word comes next, and at "St." if a word comes next
  that the proposals also write in lower case. That word is judged by itself.
- Our own name is recognized in any case, and also where an edit has made it. A word that counts
  as a figure, such as "3M" or the "Three" of "Three Rivers", is never part of it. Nor is a name learned
  from a piece in lower case of a longer address, such as the "contact" of brightline.example/contact.
- Our own name isn't ours as a whole where a line break divides it. In "Acme & Sam", with "Okafor" on
  the next line, "Sam" is lit along with "Acme".
- A line break that you type inside a lit name leaves it one leftover. A blank line, or a line break
  that was borrowed, divides it, and each side is judged by itself.
- A word counts as replaced once something has been typed in it and some of the original has gone.
  Only adding to it, even an accent, or only shortening it, leaves it lit.
- An address's parts are divided by "@", ".", "_" and "-", and each counts as replaced just as a word
  does. One of those marks that you type in a part doesn't divide it, unless one beside it has gone.
  A word that you type in an address, with a space on each side, divides it as it would a name.
- What you type is only lit inside a leftover. What you borrow from the same client's earlier
  proposals isn't lit.
- Two clients are the same only if their whole names are, ignoring case. "Acme Foods" isn't "Acme".
  Folders named "Acme" and "acme" are one client.
- Text that's pasted from another program is its own source. A detail in it is lit if an earlier
  client, but not every client, uses that detail or a word of it. A word that may open a sentence
  marks off pieces of the detail, and those count too. So does a word of an address.
- An address from another program is also lit if an earlier client, but not every client, uses one of
  its parts, as a word or as a part of an address. Its ending doesn't count, which is its last part if a
  "." comes before that. This lights nothing beside the address, and a part is no word anywhere else.

Watching:
- A watched word is a leftover wherever it came from another client or another program, even if no
  client uses it. Where it's already in a leftover, that stays as it is.
- A word that's in every client's proposals can't be watched, and that takes in our own name. If one
  becomes such a word later, it stays watched but lights nothing, and Ctrl-T still stops watching it.
- A watched word counts as replaced just as any other does, so only adding to it or only shortening
  it leaves it lit. Another borrowed word that you make into it in one of those ways is lit while it
  reads so.
- An address that had a watched word in it, in the text that it came from, is lit as any address is.
  That takes in any part but its ending. A watched figure is still a figure, when it's replaced
  everywhere.
- Ctrl-T goes by the cursor, and leaves any selection as it is. The number that it gives is of the
  leftovers that have the word, even as such a part, or that are lit only as what's left of it.
- Ctrl-T changes nothing from a past proposal, or on any other screen. Watched words aren't marked in
  a past proposal, or listed as peculiar to it.
- Undo and redo don't change which words are watched, and the draft keeps them after you quit.

The list of terms:
- Two leftovers are the same term if they now read the same, whatever their sources. Only whole
  leftovers count, and what isn't lit never does.
- The most frequent term comes first, and ties go by the draft's order. A term is spelled as its first
  leftover is.
- Ctrl-L and Ctrl-R work from a past proposal too, and go to the draft. Neither works in the review.

Replacing:
- A replacement is typed or pasted, and only Enter puts it in the draft. What was pasted in it goes in
  unchanged, and keeps its source in each place. A field is blank only if it's empty: a space counts.
- All of a term's places start ticked, unless the one that you began at is a figure. Then only it does.
- Esc changes nothing and remembers nothing. Nor does Enter with nothing ticked, or with a blank field
  and nothing remembered. Each of them, like a change, takes you back to where you came from.
- What you type for a place with two or more letters, all capitals, gets capitals if another place has
  a small letter. For a place that begins with a capital, its first character becomes one if another
  place begins with a small letter. Unticked places count for both. `r` changes no capitals.
- The cursor stays by the text that it was at, and the review goes on to the leftover after the one
  that it showed. Undo and redo go to the first place.
- The draft remembers each term's last replacement, as it was entered and with its sources, through
  undo and after you quit. Both fields offer it, and Enter on a blank field takes it.

Files:
- The proposals are learned afresh at each start. A client counts only if one of its files was read.
  Files that weren't read are listed under Ctrl-O, apart from hidden ones.
- The draft's folder has to be outside the folder of past proposals, and is open in one window at a time.
- A window only replaces a draft.json that it opened or wrote itself, or that's been damaged in its
  own folder. While any other is at its folder's name, or another window has the folder of that name
  open, it neither saves nor exports, and says why. It goes on in an empty folder of that name, or a
  copy of its own, but doesn't keep a second window out of those.
- A draft.json that's a link isn't opened.
- A draft stays with the client that it was started for.
- Undo and the clipboard last until you quit.
- Each export is a new file: proposal.txt, then proposal-2.txt, and so on.
- Ctrl-S writes draft.json even with no changes. So does quitting, if that file no longer opens.
  Just quitting keeps a draft.json that was put in its place.
- If the draft can't be saved, the screen says so and Ctrl-Q warns first. Quitting anyway prints
  draft.json's contents, and exits with 1.
