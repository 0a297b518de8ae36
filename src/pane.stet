// A window on a text: how it's wrapped and scrolled, and what's selected. It doesn't edit the text.
import unicode
import ./paragraphs
import ./prose
import ./source { Span }

pub const tab_width = 4

pub type Motion =
  | left
  | right
  | up
  | down
  | word_left
  | word_right
  | paragraph_up
  | paragraph_down
  | row_start
  | row_end
  | page_up
  | page_down
  | text_start
  | text_end

pub type Pane {
  pub readonly chars: Frozen<List<Char>>,
  // The selection is between the anchor and the cursor.
  pub readonly cursor: Size = 0,
  anchor: Size = 0,
  // The column that Up and Down aim for, which outlasts a short row.
  goal_column: Size? = none,
  pub readonly top_row: Size = 0,
  columns: Size = 80,
  height: Size = 24,
  row_starts: Frozen<List<Size>>,
}

pub fn Pane.new(take chars: List<Char>) -> Pane {
  var pane = Pane { chars: Frozen.of(chars), row_starts: Frozen.of([]) }
  pane.rewrap()
  pane
}

// Shows the text as it is after an edit.
pub fn Pane.set_text(edit self, take chars: List<Char>, selection: Span) {
  @chars = Frozen.of(chars)
  @rewrap()
  @select(selection)
}

pub fn Pane.resize(edit self, columns: Size, height: Size) {
  if columns == @columns and height == @height { return }
  (@columns, @height) = (columns, height)
  @rewrap()
  @move_to(@cursor, extends: true)
}

pub fn cell_width(char: Char) -> Size {
  if char == '\t' { return tab_width }
  if char is ' '..='~' or unicode.category(char) is :control { 1 } else { unicode.char_width(char) }
}

// Rows break after a space if they can. The last column is left for the cursor.
fn Pane.rewrap(edit self) {
  var starts: List<Size> = [0], used = 0, word_start: Size = 0, word_width = 0
  for at, char in @chars.value {
    if char == '\n' {
      starts.push(at + 1)
      (used, word_start, word_width) = (0, at + 1, 0)
      continue
    }

    width = cell_width(char)
    while width > 0 and used > 0 and used + width >= @columns {
      if word_width == used { (word_start, word_width) = (at, 0) }
      starts.push(word_start)
      used = word_width
    }

    used += width
    if char == ' ' { (word_start, word_width) = (at + 1, 0) } else { word_width += width }
  }

  @row_starts = Frozen.of(starts)
}

pub fn Pane.row_count(self) -> Size { @row_starts.value.size }

// The characters on a row, with its line break if it has one.
pub fn Pane.row(self, row: Size) -> Span {
  Span { start: @row_starts.value[row], end: @row_starts.value.get(row + 1) else @chars.value.size }
}

// Returns the column and the row of a position in the text.
pub fn Pane.cell_of(self, position: Size) -> (Size, Size) {
  row = @row_starts.value.partition_point(start => start <= position) - 1
  (@chars.value[@row(row).start..position].sum(char => cell_width(char)), row)
}

// Returns the position that's nearest to a cell, which may be outside the text.
pub fn Pane.position_at(self, column: Int, row: Int) -> Size {
  if row < 0 { return 0 }
  if row >= @row_count() { return @chars.value.size }
  span = @row(row)
  var used = 0
  for at in span.start..span.end {
    used += cell_width(@chars.value[at])
    if used > column { return at }
  }

  if row == @row_count() - 1 { span.end } else { max(@before(span.end), span.start) }
}

pub fn Pane.selection(self) -> Span {
  Span { start: min(@anchor, @cursor), end: max(@anchor, @cursor) }
}

// What Copy and Cut act on: the selection, or if there's none, the paragraph at the cursor.
pub fn Pane.passage(self) -> Span {
  if @anchor == @cursor { paragraphs.around(@chars.value, @cursor) } else { @selection() }
}

pub fn Pane.select(edit self, span: Span) {
  @anchor = span.start
  @move_to(span.end, extends: true)
}

pub fn Pane.select_all(edit self) { @select(Span { start: 0, end: @chars.value.size }) }

pub fn Pane.move_to(edit self, position: Size, extends: Bool) {
  @place_cursor(position, extends, margin: min(@height / 4, 2))
}

// Like `move_to`, but the text doesn't slide away from under the mouse.
pub fn Pane.point_to(edit self, position: Size, extends: Bool) {
  @place_cursor(position, extends, margin: 0)
}

// Scrolls so that `margin` rows are in sight on each side of the cursor.
fn Pane.place_cursor(edit self, position: Size, extends: Bool, margin: Size) {
  require position <= @chars.value.size

  @cursor = position
  if not extends { @anchor = position }
  @goal_column = none
  (_, row) = @cell_of(position)
  top = max(min(@top_row, row - margin), row + margin + 1 - @height)
  @scroll(top - @top_row)
}

pub fn Pane.move(edit self, motion: Motion, extends: Bool) {
  (column, row) = @cell_of(@cursor)
  goal = @goal_column else column
  collapses = not extends and @anchor != @cursor
  target = match motion {
    :left => if collapses { @selection().start } else { @before(@cursor) }
    :right => if collapses { @selection().end } else { @after(@cursor) }
    :up => @position_at(goal, row - 1)
    :down => @position_at(goal, row + 1)
    :word_left => @word_start_before(@cursor)
    :word_right => @word_end_after(@cursor)
    :paragraph_up => paragraphs.around(@chars.value, @before(@cursor)).start
    :paragraph_down => paragraphs.around(@chars.value, @cursor).end
    :row_start => @row(row).start
    :row_end => @position_at(Int.max_value(), row)
    :page_up => @position_at(goal, row - @height)
    :page_down => @position_at(goal, row + @height)
    :text_start => 0
    :text_end => @chars.value.size
  }

  if motion is :page_up { @scroll(-@height) }
  if motion is :page_down { @scroll(@height) }
  @move_to(target, extends)
  if motion is :up | :down | :page_up | :page_down { @goal_column = goal }
}

// One step to the left. An accent stays with its letter.
pub fn Pane.before(self, position: Size) -> Size {
  @chars.value[..position].find_last_where(char => cell_width(char) > 0) else 0
}

pub fn Pane.after(self, position: Size) -> Size {
  var next = min(position + 1, @chars.value.size)
  while @chars.value.get(next) is some(char) and cell_width(char) == 0 { next += 1 }
  next
}

fn Pane.word_start_before(self, position: Size) -> Size {
  chars = @chars.value[..]
  var at = position
  while at > 0 and not prose.is_word_char(chars[at - 1]) { at -= 1 }
  while at > 0 and prose.is_word_char(chars[at - 1]) { at -= 1 }
  at
}

fn Pane.word_end_after(self, position: Size) -> Size {
  chars = @chars.value[..]
  var at = position
  while at < chars.size and not prose.is_word_char(chars[at]) { at += 1 }
  while at < chars.size and prose.is_word_char(chars[at]) { at += 1 }
  at
}

// Scrolls without moving the cursor, and stops at the ends of the text.
pub fn Pane.scroll(edit self, rows: Int) {
  @top_row = max(min(@top_row + rows, @row_count() - @height), 0)
}
