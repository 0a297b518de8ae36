// Drawn edits of a draft that borrows from several sources, against a plain model of what's lit.
// The model follows the written rules, and uses none of the code that finds words, terms or
// details.
import ./archive { Proposal }
import ./draft { Draft }
import ./editor { Editor }
import ./everywhere { Everywhere }
import ./lexicon { Lexicon }
import ./saved
import ./source { Source, Span }

// Each suspect detail is in brackets. The first three have details in the very same places, and
// every client has "new" and "street". Only watching lights "soon". The draft is for Acme.
table Past | client: Str  | marked: Str {
  foods    | "Acme Foods" | "at [New Street] for [48] with Brightline [Leeds]\nin a new street"
  older    | "Acme Foods" | "at [Old Bridge] for [48] soon with Brightline"
  birch    | "Birch"      | "at [New Forest] for [52] with Brightline in a street [Hull]\n[Bath]"
  same     | "Acme"       | "at Kew Street for 60 soon with Brightline in a new York"
  outside  | ""           | "at [Old Forest] or Rome with Brightline\nfor [48] or 60"
}

const own_name = "brightline"

fn Past.text(self) -> Text { @marked.replace("[", "").replace("]", "") }

fn Past.proposal(self) -> Proposal { Proposal { client: @client, title: @name, text: @text() } }

fn Past.source(self) -> Source {
  if self is :outside { Source.outside(@text()) } else { Source.of(@proposal()) }
}

fn proposals() -> List<Proposal> {
  Past.all.filter_map(past => if past is :outside { none } else { past.proposal() })
}

// A character of the model's draft. `detail` numbers the brackets that it was in, and `word` is the
// word that it was part of, which began at `word_start`.
data Cell { char: Char, from: Place? = none, is_approved: Bool = false }
data Place { past: Past, offset: Size, detail: Int?, word: Text, word_start: Size = 0 }

fn Past.cells(self) -> List<Cell> {
  var cells = List<Cell>(), detail: Int? = none
  for at, char in @marked.char_list() {
    match char {
      '[' => detail = at
      ']' => detail = none
      else =>
        cells.push(Cell { char, from: Place { past: self, offset: cells.size, detail, word: "" } })
    }
  }

  for word in words_of(cells) {
    text = lower(cells, word)
    for at in word.start..word.end {
      if edit cells[at].from is some(place) { (place.word, place.word_start) = (text, word.start) }
    }
  }

  cells
}

fn words_of(cells: [Cell]) -> List<Span> {
  var words = List<Span>(), start: Size = 0
  for at in 0..=cells.size {
    if at < cells.size and not cells[at].char.is_space() { continue }
    if start < at { words.push(Span { start, end: at }) }
    start = at + 1
  }

  words
}

fn lower(cells: [Cell], span: Span) -> Text {
  Text.from_chars(cells[span.start..span.end].map(cell => cell.char)).lower_ascii()
}

fn spaced(text: Str) -> Text { " {text.lower_ascii().words().list().join(" ")} " }

fn is_shared(text: Str) -> Bool {
  all = proposals()
  all.all(
    one => all.any(
      other => other.client == one.client and spaced(other.text).contains(spaced(text))
    )
  )
}

fn has_letters_of(text: [u8], wanted: [u8]) -> Bool {
  first = wanted.first() else return true
  text.find(first) is some(at) and has_letters_of(text[at + 1..], wanted[1..])
}

// The place of the word's first character that's suspect, and neither approved nor replaced.
// Failing that, it's the first that's watched, and has its word's position, below 0, for a detail.
fn suspect_in(cells: [Cell], word: Span, watched: [Text]) -> Place? {
  text = lower(cells, word)
  if text == own_name { return none }
  is_typed_in = cells[word.start..word.end].any(cell => cell.from is none)
  left = cells[word.start..word.end].filter_map(cell => {
    place = try cell.from
    is_replaced = is_typed_in and not has_letters_of(text, place.word)
    if cell.is_approved or is_replaced { none } else { place }
  })

  if left.first_where(place => place.detail is not none) is some(place) { return place }
  place = try left.first_where(each => {
    each.past is not :same and (watched.has(each.word) or watched.has(text))
  })

  Place { ..place, detail: -1 - place.word_start }
}

// What's lit, and which source each is from.
fn lit_in(cells: [Cell], watched: [Text]) -> List<(Span, Past)> {
  var lit = List<(Span, Past)>(), previous: Place? = none
  for word in words_of(cells) {
    current = suspect_in(cells, word, watched)
    if current is some(place) {
      var span = word
      if previous is some(earlier)
          and (earlier.past, earlier.detail) == (place.past, place.detail)
          and earlier.offset < place.offset {
        last = lit[lit.size - 1].0
        breaks = cells[last.end..word.start].filter(cell => cell.char == '\n')
        if breaks.size <= 1 and breaks.all(cell => cell.from is none) {
          span = Span { start: last.start, end: word.end }
          lit.pop()
        }
      }

      lit.push((span, place.past))
    }

    previous = current
  }

  lit.filter(((span, _)) => not is_shared(lower(cells, span)))
}

// A few words of a text. It may start inside the first, and may leave out the space after the last.
data Stretch { word: u8, starts_inside: Bool, word_count: u8, is_trimmed: Bool }

fn Stretch.within(self, cells: [Cell]) -> Span {
  edges = [0] + words_of(cells).map(word => word.start) + [cells.size]
  first = @word % edges.size
  start = min(edges[first] + if @starts_inside { 2 } else { 0 }, cells.size)
  end = edges[min(first + @word_count % 4, edges.size - 1)] - if @is_trimmed { 1 } else { 0 }
  Span { start, end: max(start, end) }
}

table Typed | text: Str {
  letter    | "e"
  space     | " "
  line      | "\n"
  nothing   | ""
}

type Action =
  | write(Typed)
  | borrow(Past, Stretch)
  | copy_past(Past, Stretch)
  | copy_own
  | cut
  | paste
  | approve(u8)
  | watch
  | replace(choice: u8, toggles: u8, Typed, pasted: Stretch?)
  | undo
  | redo
  | reopen

// The model keeps every version of the draft whole.
type Model {
  versions: List<List<Cell>> = [[]],
  current: Size = 0,
  clipboard: List<Cell> = [],
  remembered: Map<Text, List<Cell>> = Map(),
  watched: List<Text> = [],
}

fn Model.cells(self) -> List<Cell> { @versions[@current] }

fn Model.put(edit self, span: Span, inserted: [Cell]) {
  now = @cells()
  @versions.truncate(@current + 1)
  @versions.push(now[..span.start] + inserted + now[span.end..])
  @current += 1
}

// Replaces one term everywhere. Each bit of `toggles` presses Tab on a row. No term here is in two
// cases, so everywhere_view.tests has the model of capitals.
fn replace_term(
  edit editor: Editor,
  edit model: Model,
  choice: u8,
  toggles: u8,
  typed: Typed,
  pasted: Span,
) {
  cells = model.cells()
  lit = lit_in(cells, model.watched).map(((span, _)) => span)
  if lit.is_empty() { return }
  began_at = lit[choice % lit.size]
  term = spaced(lower(cells, began_at))
  places = lit.filter(span => spaced(lower(cells, span)) == term)
  is_figure =
    suspect_in(cells, began_at, model.watched) is some(place) and place.word is "48" | "52" | "60"

  var job = Everywhere.start(editor, editor.leftovers[choice % lit.size]), ticked = List<Span>()
  expect job.places.map(place => place.span) == places and places[job.chosen] == began_at
  for at, span in places {
    is_toggled = (toggles >> (at % 8)) & 1 == 1
    job.chosen = at
    if is_toggled { job.toggle() }
    if is_toggled != (span == began_at or not is_figure) { ticked.push(span) }
  }

  job.field.write(typed.text)
  job.field.borrow(Past.outside.source(), pasted)
  var entered = typed.text.char_list().map(char => Cell { char })
  entered.extend(Past.outside.cells()[pasted.start..pasted.end])
  if entered.is_empty() { entered = model.remembered.get(term) else [] }

  preview = job.preview(editor)
  is_change = not entered.is_empty() and not ticked.is_empty()
  expect job.replace(edit editor) == is_change and editor.draft.chars() == preview.chars
  if not is_change { return }

  var after = List<Cell>()
  for at, cell in cells {
    if ticked.any(span => span.start == at) { after.extend(entered) }
    if not ticked.any(span => span.has(at)) { after.push(cell) }
  }

  model.put(Span { start: 0, end: cells.size }, after)
  model.remembered[term] = entered
}

fn toggle_watch(edit editor: Editor, edit model: Model, cursor: Size) {
  cells = model.cells()
  outcome = editor.toggle_watch()
  word = words_of(cells).first_where(each => each.start <= cursor <= each.end) else {
    expect outcome is :no_word
    return
  }

  text = lower(cells, word)
  if model.watched.has(text) {
    expect outcome is :stopped(_)
    model.watched.retain(each => each != text)
  } else if is_shared(text) {
    expect outcome is :shared_by_all(_)
  } else {
    expect outcome is :started(_, _)
    model.watched.push(text)
  }
}

fn act(edit editor: Editor, edit model: Model, action: Action, span: Span) {
  cells = model.cells()
  editor.pane.select(span)
  match action {
    :write(typed) => {
      editor.write(typed.text)
      if span.is_empty() and typed is :nothing { return }
      model.put(span, typed.text.char_list().map(char => Cell { char }))
    }
    :borrow(past, stretch) => {
      passage = stretch.within(past.cells())
      editor.borrow(past.source(), passage)
      if not passage.is_empty() { model.put(span, past.cells()[passage.start..passage.end]) }
    }
    :copy_past(past, stretch) => {
      passage = stretch.within(past.cells())
      editor.copy_passage(past.source(), passage)
      model.clipboard = copy past.cells()[passage.start..passage.end]
    }
    :copy_own | :cut => {
      // With no selection these take a paragraph, which editor.tests covers.
      if span.is_empty() { return }
      if action is :cut { editor.cut() } else { editor.copy_selection() }
      model.clipboard = copy cells[span.start..span.end]
      if action is :cut { model.put(span, []) }
    }
    :paste => {
      editor.paste()
      pasted = model.clipboard.map(cell => Cell { ..cell, is_approved: false })
      if not pasted.is_empty() { model.put(span, pasted) }
    }
    :approve(choice) => {
      before = copy editor.leftovers
      if before.is_empty() { return }
      chosen = before[choice % before.size]
      editor.pane.select(Span.at(chosen.span.start + choice % (chosen.span.size() + 1)))
      expect editor.approve()

      // That one goes out, and no other.
      expect editor.leftovers == before.filter(leftover => leftover != chosen)
      approved = cells[chosen.span.start..chosen.span.end]
      model.put(chosen.span, approved.map(cell => Cell { ..cell, is_approved: true }))
    }
    :watch => toggle_watch(edit editor, edit model, span.end)
    :replace(choice, toggles, typed, pasted) => {
      passage = pasted?.within(Past.outside.cells()) else Span.at(0)
      replace_term(edit editor, edit model, choice, toggles, typed, passage)
    }
    :undo => {
      editor.undo()
      model.current = max(model.current - 1, 0)
    }
    :redo => {
      editor.redo()
      model.current = min(model.current + 1, model.versions.size - 1)
    }
    :reopen => {
      editor = Editor.new(saved.decode(saved.encode(editor.draft)), Lexicon.learn(proposals()))
      model = Model { versions: [cells], remembered: model.remembered, watched: model.watched }
    }
  }
}

fn expect_agreement(edit editor: Editor, model: Model) {
  cells = model.cells()
  sources = editor.draft.sources
  expect editor.draft.glyphs.size == cells.size
  for at, glyph in editor.draft.glyphs {
    expect (glyph.char, glyph.is_approved) == (cells[at].char, cells[at].is_approved)
    expect glyph.origin.map(origin => (copy sources[origin.source].title, origin.offset))
      == cells[at].from.map(place => (place.past.source().title, place.offset))
  }

  expected = lit_in(cells, model.watched)
  expect editor.leftovers.map(each => (each.span, copy sources[each.origin.source].value))
    == expected.map(((span, past)) => (span, past.source()))
  expect (editor.clear_for_export() is none) == (expected.size > 0)
}

// Begins with all of these sources in the draft.
fn play(start: [Past], steps: [(Action, Stretch)]) {
  var editor = Editor.new(Draft.new("Acme"), Lexicon.learn(proposals())), model = Model {}
  for past in start {
    editor.borrow(past.source(), Span { start: 0, end: past.text().size })
    model.put(Span.at(model.cells().size), past.cells())
  }

  expect_agreement(edit editor, model)
  for (action, stretch) in steps {
    act(edit editor, edit model, action, stretch.within(model.cells()))
    expect_agreement(edit editor, model)
  }
}

type Steps = List<(Action, Stretch)> where it.size <= 20

test "whatever is borrowed, moved, approved or undone, just what the model lights is lit" (
  first: Past,
  second: Past,
  steps: Steps,
) {
  play([first, second], steps)
}

// Drawn steps seldom put two pieces of details side by side, so this tries every such pair.
test "any borrowed word beside any other is lit as the model says" {
  (first, second) = (each(Past.all), each(Past.all))
  between = each(Typed.all)
  end = Stretch { word: 0, starts_inside: false, word_count: 0, is_trimmed: false }
  for left in 1..=words_of(first.cells()).size {
    for right in 1..=words_of(second.cells()).size {
      play(
        [],
        [
          (:borrow(second, Stretch { ..end, word: u8(right), word_count: 1 }), end),
          (:write(between), end),
          (:borrow(first, Stretch { ..end, word: u8(left), word_count: 1, is_trimmed: true }), end),
        ],
      )
    }
  }
}

// Drawn steps seldom come back to a term, so this does after each of them.
test "a replacement is remembered with its sources, whatever is done in between" (
  past: Past,
  choice: u8,
  toggles: u8,
  typed: Typed,
  pasted: Stretch?,
  between: Steps,
) {
  start = Stretch { word: 0, starts_inside: false, word_count: 0, is_trimmed: false }
  var steps: List<(Action, Stretch)> = [(:replace(choice, toggles, typed, pasted), start)]
  for step in between.first_items(5) {
    steps.extend([step, (:replace(choice, 0, :nothing, none), start)])
  }

  play([past, past, past], steps)
}

// Drawn steps seldom watch a word that isn't lit already, so this begins with those.
test "whatever is done while words are watched, just what the model lights is lit" (steps: Steps) {
  start = Stretch { word: 0, starts_inside: false, word_count: 0, is_trimmed: false }
  pasts: List<Past> = [:older, :outside, :same]
  cells = pasts.flat_map(past => past.cells())
  words = words_of(cells).map(word => lower(cells, word))
  watches = ["soon", "or", "rome", "60"].map(text => {
    at = words.find(text) else panic("the draft has no such word")
    (Action.watch, Stretch { ..start, word: u8(at + 1) })
  })

  play(pasts, watches + steps)
}
