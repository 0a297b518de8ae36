// The screen that lists the lit terms.
import extra/term_ui as ui
import ./app { App }
import ./draft
import ./editor { Editor }
import ./paint
import ./terms { Term }

pub fn show(edit app: App, take chosen: Size) {
  lit = terms.lit_in(app.editor)
  ui.panel("Lit terms", height: :fill, padding: (1, 0), () => {
    if lit.is_empty() { return ui.label("Nothing is lit.", style: paint.approved) }
    columns = [
      ui.TableColumn { title: "Term" },
      ui.TableColumn { title: "Leftovers", width: :fixed(9) },
      ui.TableColumn { title: "Last replaced with" },
    ]

    chosen = ui.table_list("terms", columns, lit.size, chosen, takes_focus: false, (at, column) => {
      ui.label(paint.on_one_line(cell(app.editor, lit[at], column)))
    })
  })

  paint.notice(app.notice)
  paint.key_hints([("↑↓", "choose"), ("Enter", "replace everywhere"), ("Esc", "close")])
  app.screen = if ui.is_pressed(:escape) { :editing } else { :listing(chosen) }
  if lit.get(chosen) is some(term) and ui.is_pressed(:enter) { app.start_replacing(term.first) }
}

fn cell(editor: Editor, term: Term, column: Size) -> Text {
  match column {
    0 => term.first.span.text_in(editor.pane.chars.value)
    1 => "{term.count}"
    else => draft.text_of(editor.draft.replacement_for(term.key))
  }
}
