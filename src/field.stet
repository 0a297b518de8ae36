// The field in which a replacement is entered. It's an editor of its own, so that what's pasted in
// it keeps its source.
import ./app { Command }
import ./editor { Editor }

// Returns false for a command that doesn't edit a field.
pub fn run(edit field: Editor, command: Command) -> Bool {
  match command {
    :move(motion) => field.pane.move(motion, extends: false)
    :extend(motion) => field.pane.move(motion, extends: true)
    :select_all => field.pane.select_all()
    :type_char(char) => field.type_char(char)
    :erase(motion) => field.erase(motion)
    :paste_outside(text) => field.paste_outside(text)
    else => return false
  }

  true
}
