// The state of the interface, and what the user can do to it. There are no ports here.
import ./archive { Archive }
import ./draft { Draft }
import ./editor { Editor }
import ./lexicon { Lexicon }
import ./pane { Motion }

pub type Command =
  | move(Motion)
  | extend(Motion)
  | select_all
  | type_char(Char)
  | erase(Motion)
  | copy_text
  | cut
  | paste
  | paste_outside(Text)
  | undo
  | redo
  | next_leftover
  | approve

pub data App {
  archive: Frozen<Archive>,
  editor: Editor,
  // A message that stays until the next command.
  notice: Text = "",
}

pub fn App.new(take archive: Archive, take draft: Draft) -> App {
  editor = Editor.new(draft, Lexicon.learn(archive.proposals))
  App { archive: Frozen.of(archive), editor }
}

pub fn App.run(edit self, command: Command) {
  @notice.clear()
  match command {
    :move(motion) => @editor.pane.move(motion, extends: false)
    :extend(motion) => @editor.pane.move(motion, extends: true)
    :select_all => @editor.pane.select_all()
    :type_char(char) => @editor.type_char(char)
    :erase(motion) => @editor.erase(motion)
    :copy_text => @editor.copy_selection()
    :cut => @editor.cut()
    :paste => @editor.paste()
    :paste_outside(text) => @editor.paste_outside(text)
    :undo => @editor.undo()
    :redo => @editor.redo()
    :next_leftover => if @editor.leftovers.is_empty() {
      @notice = "Nothing is lit."
    } else {
      @editor.select_next()
    }
    :approve => if not @editor.approve() {
      @notice = "The cursor isn't at a leftover. Ctrl-N finds the next."
    }
  }
}
