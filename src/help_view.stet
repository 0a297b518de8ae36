// The list of keys.
import extra/term_ui as ui
import extra/tui { Run }
import ./paint

const keys: [(Str, Str)] = [
  ("Ctrl-O", "Open a past proposal beside the draft"),
  ("Tab", "Go from one to the other"),
  ("Enter", "In a past proposal, borrow the selection or paragraph"),
  ("Arrows", "Move. With Ctrl or Alt, by a word or a paragraph"),
  ("Shift, Ctrl-A", "Select as you move, select everything"),
  ("Ctrl-C, X, V", "Copy, cut, paste the selection or paragraph"),
  ("Ctrl-Z, Y", "Undo, redo"),
  ("Ctrl-N", "Select the next leftover. Type to replace it"),
  ("Ctrl-K", "Approve this one occurrence"),
  ("Ctrl-T", "Watch this word, to light it where it's borrowed, or stop"),
  ("Ctrl-L", "List the lit terms. Enter replaces one everywhere"),
  ("Ctrl-R", "Replace this leftover's term everywhere. Tab unticks one"),
  ("Ctrl-E", "Walk through what's still lit, and then export"),
  ("a, r, e", "In that review, approve, replace, replace everywhere"),
  ("Ctrl-S, Q", "Save now, quit. The draft saves itself as you go"),
]

// Returns true when the user closes it.
pub fn show() -> Bool {
  var is_closed = false
  ui.dialog("help", "Keys", width: :fixed(76), () => {
    for (key, action) in keys {
      ui.styled_text(
        [Run { text: key.pad_end(15), style: paint.bold }, Run { text: action }],
        wraps: false,
      )
    }

    ui.separator()
    ui.styled_text([
      Run { text: "Typed  " },
      Run { text: "Borrowed  ", style: paint.borrowed },
      Run { text: "Approved  ", style: paint.approved },
      Run { text: "Leftover", style: paint.lit },
    ])
    paint.key_hints([("Esc", "close")])
    is_closed = ui.is_pressed(:escape) or ui.is_pressed(:function(1))
  })

  is_closed
}
