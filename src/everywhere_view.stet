// The screen that has a row for each place of a term, as it would read once it's replaced.
import unicode
import extra/term_ui as ui
import extra/tui { Run }
import ./app { App, Screen }
import ./everywhere { Everywhere, Place, Preview }
import ./field
import ./field_view
import ./keys
import ./paint
import ./source { Span }

pub fn show(edit app: App, take job: Everywhere, take back: Screen) {
  // This comes before the list, which would otherwise take Home and End from the field.
  var is_entered = false
  ui.on_event(event => {
    match keys.command_for(event) else return false {
      :move(:up | :down | :page_up | :page_down) => return false
      :switch_pane => job.toggle()  // This is Tab.
      :enter => is_entered = true
      command => return field.run(edit job.field, command)
    }

    true
  })

  spelling = paint.on_one_line(job.places[0].span.text_in(app.editor.pane.chars.value))
  ui.label(" Replace everywhere, {job.ticked_count()} of {job.places.size} ticked: {spelling}")
  places(edit job, job.preview(app.editor))
  offer = app.editor.draft.replacement_for(job.term)
  field_view.show(edit job.field, offer)
  paint.key_hints([
    ("↑↓", "choose"),
    ("Tab", "tick"),
    ("Enter", field_view.enter_hint(offer)),
    ("Esc", "cancel"),
  ])

  if is_entered { return app.finish_replacing(job, back) }
  app.screen = if ui.is_pressed(:escape) { back } else { :replacing(job, back) }
}

fn places(edit job: Everywhere, preview: Preview) {
  ui.panel("As it would read, by paragraph", height: :fill, padding: (1, 0), () => {
    ui.with_size((columns, _) => {
      job.chosen = ui.list("places", job.places.size, job.chosen, takes_focus: false, at => {
        place_row(job.places[at], preview, preview.spans[at], columns)
      })
    })
  })
}

// However long the paragraph is, the place itself is in sight.
fn place_row(place: Place, preview: Preview, span: Span, columns: Size) {
  label = "[{if place.is_ticked { "x" } else { " " }}] {"{place.paragraph}".pad_start(3)}  "
  (before, after) = preview.around(span, columns)
  text = paint.on_one_line(span.text_in(preview.chars))
  rest = paint.on_one_line(after.trim_end())
  room = columns - label.size - unicode.display_width(text)
  lead = max(room / 2, room - unicode.display_width(rest))
  ui.styled_text(
    [
      Run { text: label },
      Run { text: unicode.truncate_start(paint.on_one_line(before), lead) },
      Run { text, style: if place.is_ticked { paint.changed } else { paint.lit } },
      Run { text: rest },
    ],
    wraps: false,
  )
}
