// The row in which a replacement is entered.
import extra/term_ui as ui
import ./draft { Glyph }
import ./editor { Editor }
import ./paint

const max_rows = 3

// `offer` is the remembered replacement, which is shown while the field is blank.
pub fn show(edit field: Editor, offer: [Glyph]) {
  ui.row(() => {
    ui.label(" Replace with: ", style: paint.bold)
    height = min(field.pane.row_count(), max_rows)
    ui.column(width: :fill, height: :fixed(height), () => ui.with_size((columns, rows) => {
      field.pane.resize(columns, rows)
      ui.canvas((edit frame) => {
        paint.draw_pane(edit frame, field.pane, true, at => paint.draft_style(field, at))
        if field.draft.glyphs.is_empty() { frame.put(0, 0, draft.text_of(offer), paint.muted) }
      })
    }))
  })
}

pub fn enter_hint(offer: [Glyph]) -> Str {
  if offer.is_empty() { "replace" } else { "replace, as last time if it's blank" }
}
