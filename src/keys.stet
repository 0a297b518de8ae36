// What each key, and the mouse, does while the user is editing.
import extra/tui { Event, Key, MouseEvent }
import ./app { Command }
import ./pane { Motion, Pane }

const wheel_rows = 3

pub fn command_for(event: Event) -> Command? {
  if event is :paste(text) { return :paste_outside(text) }
  :key(key, mods) = event else return none

  // Some terminals keep Ctrl with an arrow for themselves, and some keep Alt, so either will do.
  is_long = mods.has_ctrl or mods.has_alt
  if motion_for(key, is_long) is some(motion) {
    return if mods.has_shift { :extend(motion) } else { :move(motion) }
  }

  match key {
    :char(char) if mods is :plain => :type_char(char)
    :char(char) if mods is :ctrl => control_command(char)
    :enter => :enter
    :function(1) => :help
    :tab => :switch_pane
    :escape => :close_past
    :backspace => :erase(if is_long { :word_left } else { :left })
    :delete => :erase(if is_long { :word_right } else { :right })
    else => none
  }
}

table motion_for(key: Key, is_long: Bool) -> Motion? {
  :left      | false => :left
  :left      | true  => :word_left
  :right     | false => :right
  :right     | true  => :word_right
  :up        | false => :up
  :up        | true  => :paragraph_up
  :down      | false => :down
  :down      | true  => :paragraph_down
  :home      | false => :row_start
  :home      | true  => :text_start
  :end       | false => :row_end
  :end       | true  => :text_end
  :page_up   | _     => :page_up
  :page_down | _     => :page_down
  _          | _     => none
}

table control_command(char: Char) -> Command? {
  'a'  => :select_all
  'c'  => :copy_text
  'x'  => :cut
  'v'  => :paste
  'z'  => :undo
  'y'  => :redo
  'h'  => :erase(:left)  // Some terminals send this for Backspace.
  'w'  => :erase(:word_left)
  's'  => :ask(:save)
  'e'  => :review
  'o'  => :open
  'n'  => :next_leftover
  'k'  => :approve
  't'  => :watch
  'l'  => :list_terms
  'r'  => :replace_everywhere
  else => none
}

// The mouse's column and row are counted from the corner of the pane.
pub fn point(edit pane: Pane, mouse: MouseEvent) {
  position = pane.position_at(mouse.column, pane.top_row + mouse.row)
  match mouse.act {
    :press(:left) => pane.point_to(position, extends: mouse.mods.has_shift)
    :drag(:left) => pane.point_to(position, extends: true)
    :scroll_up => pane.scroll(-wheel_rows)
    :scroll_down => pane.scroll(wheel_rows)
    else => {}
  }
}
