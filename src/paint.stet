// The styles of text, and the drawing of a pane.
import extra/term_ui as ui
import extra/tui { Frame, Run, Style }
import ./app { Past }
import ./details
import ./editor { Editor }
import ./leftovers { Leftover }
import ./pane { Pane }

// A leftover is underlined too, for a terminal that has no colors.
pub const lit = Style { color: :numbered(16), background: :numbered(220), underline: true }
pub const suspect = Style { color: :yellow, underline: true }
pub const borrowed = Style { color: :cyan }
pub const approved = Style { color: :green }
pub const changed = Style { bold: true, underline: true }
pub const muted = Style { dim: true }
pub const bold = Style { bold: true }
pub const warning = Style { color: :red, bold: true }

pub fn draft_style(editor: Editor, at: Size) -> Style {
  next = editor.leftovers.get(editor.leftovers.partition_point(leftover => leftover.span.end <= at))
  if next is some(leftover) and leftover.span.has(at) { return lit }
  glyph = editor.draft.glyphs[at]
  if glyph.is_approved { approved } else if glyph.origin is none { Style {} } else { borrowed }
}

pub fn past_style(past: Past, at: Size) -> Style {
  if details.find_at(past.details.value, at) is none { Style {} } else { suspect }
}

pub fn draw_pane(edit frame: Frame, shown: Pane, has_focus: Bool, style_at: fn(Size) -> Style) {
  selection = shown.selection()
  for row in shown.top_row..min(shown.top_row + frame.rows, shown.row_count()) {
    span = shown.row(row)
    var runs = List<Run>()
    for at in span.start..span.end {
      char = shown.chars.value[at]
      style = Style {
        ..if char == '\n' { Style {} } else { style_at(at) },
        reverse: selection.has(at),
      }

      if runs.last()?.style != style { runs.push(Run { text: "", style }) }
      edit text = runs[runs.size - 1].text
      match char {
        '\n' => text.add(" ")
        '\t' => text.add(" ".repeat(pane.tab_width))
        else => text.push_char(char)
      }
    }

    frame.put_row(0, row - shown.top_row, runs)
  }

  (column, row) = shown.cell_of(shown.cursor)
  if has_focus and shown.top_row <= row < shown.top_row + frame.rows {
    frame.cursor = (column, row - shown.top_row)
  }
}

pub fn on_one_line(text: Str) -> Text { text.replace("\n", " ").replace("\t", " ") }

pub fn about_leftover(editor: Editor, leftover: Leftover, place: Str) -> List<Run> {
  detail = leftover.detail
  why = if detail.is_watched { "lit only because it's watched" } else { detail.kind.description }
  [
    Run { text: " " },
    Run { text: on_one_line(leftover.span.text_in(editor.pane.chars.value)), style: lit },
    Run { text: " is {why}, from {place}" },
  ]
}

pub fn notice(text: Str) { ui.label(" {text}", style: bold) }

// A line of keys and what they do.
pub fn key_hints(hints: [(Str, Str)]) {
  var runs = List<Run>()
  for (key, action) in hints {
    runs.push(Run { text: " {key}", style: bold })
    runs.push(Run { text: " {action} ", style: muted })
  }

  ui.styled_text(runs, wraps: false)
}
