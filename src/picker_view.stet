// The dialog that lists the past proposals.
import extra/term_ui as ui
import ./app { App }
import ./archive { Archive, Proposal }
import ./paint
import ./picker { Choice, Picker }
import ./source { Source }

const max_previewed_terms = 12

pub fn show(edit app: App, take picker: Picker) {
  ui.dialog("open", "Open a past proposal", width: :percent(90), height: :percent(85), () => {
    is_entered = ui.text_input("filter", edit picker.filter, placeholder: "Type to narrow the list")
    if ui.has_changed("filter", picker.filter) { picker.selected = 0 }
    ui.separator()

    choices = picker.choices(app.archive.value)
    picker.selected = ui.list(
      "proposals",
      choices.size,
      picker.selected,
      takes_focus: false,
      at => { choice_row(app.archive.value, choices[at]) },
    )

    chosen = if choices.get(picker.selected) is some(:proposal(at)) { at } else { none }
    if picker.previewed != chosen {
      picker.previewed = chosen
      picker.preview = if chosen is some(at) { preview(app, app.archive.proposals[at]) } else { "" }
    }

    ui.separator()
    ui.column(height: :fixed(2), () => ui.text(picker.preview))
    paint.key_hints([("↑↓", "choose"), ("Enter", "open"), ("Esc", "close")])

    app.screen = if ui.is_pressed(:escape) { :editing } else { :picking(picker) }
    if is_entered and chosen is some(at) { app.open(app.archive.proposals[at]) }
  })
}

fn choice_row(archive: Archive, choice: Choice) {
  match choice {
    :proposal(at) => ui.row(gap: 1, () => {
      ui.label(archive.proposals[at].client, style: paint.bold, width: :percent(40))
      ui.label(archive.proposals[at].title, width: :fill)
    })
    :unread(at) => ui.label(
      "Not read: {archive.unread[at].name} {archive.unread[at].reason}",
      style: paint.muted,
    )
  }
}

// Lists the details that the proposal has most often.
fn preview(app: App, proposal: Proposal) -> Text {
  if archive.is_same_client(proposal.client, app.editor.draft.client) {
    return "This was written for the same client, so nothing borrowed from it is lit."
  }

  source = Source.of(proposal)
  var counts = Map<Text, Int>()
  for detail in app.details_of(source) { counts.increment(detail.span.text_in(source.chars)) }

  terms = counts.entry_list().sorted_by(entry => -entry.value).map(entry => entry.key)
  if terms.is_empty() {
    "Nothing in this one is peculiar to its client."
  } else {
    "Peculiar: {terms.first_items(max_previewed_terms).join(" · ")}"
  }
}
