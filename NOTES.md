# Notes

## Rules that must always hold
1. Every character that I paste keeps its source, through cutting, moving, rewriting around it,
   undo and redo, and after I close the draft and open it again.
2. A term that's in every client's proposals is never called a leftover, and our own name is never
   lit as part of one.
3. Approving one occurrence approves nothing else, and never a passage that I paste later.
4. A suspect detail stays lit until I replace or approve it, or make it a term that every client has. An
   address isn't replaced while any part of it is as I borrowed it. Nothing is exported while one is lit.
5. I don't lose my draft. No window ever overwrites a draft that another window began, and no past
   proposal or earlier export is ever changed.
6. Replacing a leftover never joins two lines that were apart in the text that I borrowed.
7. Replacing everywhere changes the ticked places and nothing else, and one undo brings them all back
   with their sources.
8. Whatever I borrow or paste, a remembered replacement never changes the draft by itself.
9. Watching a word, or stopping, never changes the draft's text, sources or approvals, and whatever
   would be lit with no word watched is still lit.
10. Undo in the review never takes back anything that I did before I opened it.

## Other rules
These add to what README.md says.

Terms and clients:
- An invisible soft hyphen or joiner in a word is ignored when terms are compared.
- A name or figure of several words on one line is one term. It's lit even if several clients use it, so
  long as one doesn't.
- A word's plural counts toward its being jargon, if no other client uses that.
- A client counts only if one of its files was read. Folders named "Acme" and "acme" are one client.

Sentences and names:
- A sentence begins with a paragraph, a heading, the line after a heading or after one with no words, a
  list's item and a cell, also in a quotation. A ">" or "**" after a line break doesn't begin one.
- A common word opens a sentence after two or more initials, and at the start of a line, unless it comes
  straight after a line of 50 characters or more.
- A capital in a Markdown heading, or first in a cell, is judged as one that opens a sentence is.
- A name ends at "St." or an initial if a common word comes next, and at "St." if a word comes next
  that the proposals also write in lower case. That word is judged by itself.

Our own name:
- A name stands by itself if it isn't in a longer name or a heading, or where a sentence or a cell may
  open. A piece in lower case of a longer address doesn't, such as the "contact" of brightline.example/contact.
- A word that counts as a figure, such as "3M" or the "Three" of "Three Rivers", is never part of it.
- It's recognized where an edit has made it, but not where a line break divides it. In "Acme & Sam",
  with "Okafor" on the next line, "Sam" is lit along with "Acme".

Figures:
- Number words count from two up. "One" is part of a figure after "twenty" to "ninety" and a hyphen, and
  straight before "dozen", "hundred", "thousand", "million" or "billion", with a space or a hyphen
  between. If the line wraps there, each side is judged by itself. Anywhere else it's a common word.
- A list's number is one or two digits that begin a line, outside a table, and end in "." or ")".

Addresses:
- A word is an address if it has a letter and an "@", or an ending such as ".uk", ".mp4" or ".7z". An
  ending has a letter. Unless the word has a "_", it also has two characters or more, and isn't a
  number's decimals, as in "3.5km".
- Whatever follows an address up to the next space is more pieces of it, unless it begins with just a
  hyphen or an apostrophe. It also ends with the brackets or the table's cell that the address is in. A
  figure that begins there and goes on after a space is one leftover.
- An address is lit, as one leftover, if one of its words or parts was a watched word in the text that it
  came from. One from another program is also lit if an earlier client, but not every client, uses one
  of its parts, as a word or as a part of an address.
- For both, its ending doesn't count, which is its last part if a "." comes before that. Neither lights
  anything beside the address, and a part is no word anywhere else.

Text from another program:
- It's its own source. A word that may open a sentence, or is in an address, marks off pieces of a detail
  in it. The detail is also lit if an earlier client, but not every client, uses such a piece.

Editing a leftover:
- A word, watched or not, or a part of an address counts as replaced once something has been typed in it
  and some of the original has gone. Only adding to it, even an accent, or only shortening it, leaves it
  lit, along with what you typed in it.
- An "@", ".", "_" or "-" that you type in a part doesn't divide it, unless one beside it has gone.
- A line break that you type inside a lit name leaves it one leftover. A blank line divides it, and a word
  that you type with a space on each side divides an address too.
- An approval doesn't survive a cut and paste. Undoing the move brings it back.

Watching:
- A watched word is lit even if no client uses it, and in what you borrow later. Where it's already in a
  leftover, that stays as it is. Another borrowed word that you add to or shorten until it's a watched
  one is lit while it reads so.
- If every client comes to use a watched word, it stays watched but lights nothing, and Ctrl-T still
  stops watching it.
- Ctrl-T takes the word that the cursor is in or next to, and leaves any selection as it is. The number
  that it gives is of the leftovers that have the word, even as a part of an address, or that are lit
  only as what's left of it.
- Ctrl-T changes nothing from a past proposal, or on any other screen. Watched words aren't marked in
  a past proposal, or listed as peculiar to it.

The list of terms:
- Two leftovers are the same term if they now read the same, whatever their sources. Only whole
  leftovers count, and what isn't lit never does.
- The most frequent term comes first, and ties go by the draft's order. A term is spelled as its first
  leftover is.
- Ctrl-L and Ctrl-R work from a past proposal too, and go to the draft. Neither works in the review.

Replacing:
- A replacement is typed or pasted, and only Enter puts it in the draft. A field is blank only if it's
  empty: a space counts.
- All of a term's places start ticked, unless the one that you began at is a figure, even a watched one.
  Then only it does.
- Esc changes nothing and remembers nothing. Nor does Enter with nothing ticked, or with a blank field
  and nothing remembered. Each of them, like a change, takes you back to where you came from.
- What you type for a place with two or more letters, all capitals, gets capitals if another place has
  a small letter. For a place that begins with a capital, its first character becomes one if another
  place begins with a small letter. Unticked places count for both. `r` changes no capitals.
- The cursor stays by the text that it was at, and the review goes on to the leftover after the one
  that it showed. Undo and redo go to the first place.
- A replacement is remembered as it was entered, even after you undo it.

Files:
- Hidden files among the past proposals are neither read nor listed.
- The draft's folder has to be outside the folder of past proposals, and is open in one window at a time.
- A window only replaces a draft.json that it opened or wrote itself, or that's been damaged in its
  own folder. While any other is at its folder's name, or another window has the folder of that name
  open, it neither saves nor exports, and says why. It goes on in an empty folder of that name, or a
  copy of its own, but doesn't keep a second window out of those.
- A draft.json that's a link isn't opened.
- A draft stays with the client that it was started for.
- Undo and the clipboard last until you quit.
- Each export takes the first name that's free: proposal.txt, then proposal-2.txt, and so on.
- Ctrl-S writes draft.json even with no changes. So does quitting, if that file no longer opens.
  Just quitting keeps a draft.json that was put in its place.
- If the draft can't be saved, the screen says so and Ctrl-Q warns first. Quitting anyway prints
  draft.json's contents, and exits with 1.
