# Notes

## Open questions about the spec
- **Is "Reading" the same term as "reading"?** Terms are compared without regard to case, so that
  the promise about shared terms holds however a client's proposals spell them. The price is that
  the town of Reading isn't lit if every client's proposals say "reading".
- **Is a term that several clients use, but not all, a leftover?** Yes, if it's a name or a figure.
  Two earlier clients in Leeds don't make it the new client's city.
- **Does an approval survive a move?** No. A passage that's cut and pasted is "pasted later", so its
  details are lit again. Undoing the move brings the approvals back.

## Rules that must always hold
1. Every character that I paste keeps its source, through cutting, moving, rewriting around it,
   undo and redo, and after I close the draft and open it again.
2. A term that's in every client's proposals is never called a leftover.
3. Approving one occurrence approves nothing else, and never a passage that I paste later.
4. A suspect detail stays lit until I replace or approve it, and nothing is exported while one is lit.
5. I don't lose my draft, and no past proposal or earlier export is ever changed.
