// Runs the real view with no terminal, for the tests of each screen.
import extra/term_ui as ui
import extra/tui { Frame }
import ./app { App }
import ./archive { Archive, Proposal }
import ./draft { Draft }
import ./fixtures { leftovers_in, past_beginning, past_of, span_in }
import ./paint
import ./view

pub const up = "\x1b[A"
pub const down = "\x1b[B"
pub const right = "\x1b[C"
pub const left = "\x1b[D"
pub const escape = "\x1b"

const acme_text = """
  Brightline will route your vans.

  We start in Leeds on 14 March. The Leeds depot pays £48,000 to Brightline.

  """

pub fn ctrl(letter: u8) -> Text { "{Char(letter & 0x1f)}" }

pub fn pasted(text: Str) -> Text { "\x1b[200~{text}\x1b[201~" }

pub fn sample_archive() -> Archive {
  Archive {
    proposals: [
      Proposal { client: "Acme", title: "vans.txt", text: acme_text },
      Proposal { client: "Birch", title: "clinics.txt", text: "Brightline will start in Hull." },
    ],
  }
}

pub data Bench { app: App, session: ui.Session, frame: Frame }

pub fn Bench.new(
  take archive: Archive = sample_archive(),
  size: (Int, Int) = (100, 24),
  client: Str = "Harbor",
) -> Bench {
  app = App.new(archive, Draft.new(client))
  var bench = Bench { app, session: ui.Session.new(size), frame: Frame.new(size) }
  bench.render()
  bench
}

pub fn Bench.render(edit self) {
  @frame = @session.render((edit provider) => with ui.View = edit provider { view.show(edit @app) })
}

pub fn Bench.press(edit self, keys: Str) {
  @session.send_keys(keys)
  @render()
}

// Presses the keys with the first `part` of the draft selected.
pub fn Bench.type_over(edit self, part: Str, keys: Str) {
  @app.editor.pane.select(span_in(@text(), part))
  @press(keys)
}

pub fn Bench.shows(self, text: Str) -> Bool { @frame.text().contains(text) }

pub fn Bench.text(self) -> Text { @app.editor.draft.text() }

// The text that's lit inside the panels on the screen. No other helper is called `lit`.
pub fn Bench.lit(self) -> List<Text> {
  rows = @frame.runs().filter(runs => runs.first() is some(run) and run.text.starts_with("│"))
  rows.flat_map(runs => runs.filter_map(run => {
    if run.style.background == paint.lit.background { run.text } else { none }
  }))
}

// What the editor has found, whether or not it's on the screen.
pub fn Bench.leftovers(self) -> List<Text> { leftovers_in(@app.editor) }

// The rows of the one panel that's on the screen.
pub fn Bench.rows(self) -> List<Text> {
  @frame.text().lines().filter_map(line => {
    inside = (try line.strip_prefix("│")).replace("│", "").replace("┃", "")
    if inside.is_blank() { none } else { Text(inside.trim()) }
  })
}

// The rows of the list of terms, with one space between their cells.
pub fn Bench.listed(self) -> List<Text> { @rows()[1..].map(row => row.words().list().join(" ")) }

pub fn past_for_nova(acme: Str) -> Archive {
  past_of([("Acme", acme), ("Birch", "We plan routes for vans in Hull.")])
}

// Starts a draft for Nova, and borrows all of the first proposal.
pub fn borrowing(take past: Archive, columns: Int = 200) -> Bench {
  var bench = Bench.new(past, size: (columns, 24), client: "Nova")
  bench.press("{ctrl('o')}\r{ctrl('a')}\r")
  bench
}

pub fn borrowing_for_nova(acme: Str) -> Bench { borrowing(past_for_nova(acme), columns: 80) }

// Borrows just this paragraph of Acme's proposal, and goes to the draft.
pub fn borrowing_paragraph(paragraph: Str) -> Bench {
  var bench = Bench.new(past_beginning(paragraph), size: (200, 24), client: "Nova")
  bench.press("{ctrl('o')}\r\r\t")
  bench
}
