// What the screen shows, and what each key does.
import extra/term_ui as ui
import ./app { App }

pub fn show(edit app: App) {
  ui.panel("Past proposals", height: :fill, () => {
    for proposal in app.archive.proposals { ui.label("{proposal.client} / {proposal.title}") }
  })

  if ui.is_pressed(:char('q'), mods: :ctrl, help: "quit") { ui.quit() }
  ui.key_help()
}
