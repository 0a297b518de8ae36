const texts: List<Text> = ["abcdefgh", "abcdé£gh"]

fn with_sources() -> Draft {
  var draft = Draft.new("Harbor")
  for text in texts { _ = draft.add_source(Source.outside(text)) }
  draft
}

fn span(start: Size, end: Size) -> Span { Span { start, end } }

// Writes each character with its origin, as "c@0.2", and a "+" if it's approved.
fn labels(draft: Draft) -> List<Text> {
  draft.glyphs.map(glyph => {
    origin = if glyph.origin is some(known) { "@{known.source}.{known.offset}" } else { "" }
    "{glyph.char}{origin}{if glyph.is_approved { "+" } else { "" }}"
  })
}

test "a passage that's split, moved and rewritten keeps its origins" {
  var draft = with_sources()
  draft.borrow(Span.at(0), 1, span(3, 6))
  draft.write(Span.at(1), "x")
  draft.cut(span(1, 3))
  draft.paste(Span.at(2))
  expect labels(draft) == ["d@1.3", "£@1.5", "x", "é@1.4"]
  expect draft.undo() == Span.at(2) and draft.undo() == span(1, 3)
  expect labels(draft) == ["d@1.3", "x", "é@1.4", "£@1.5"]
}

test "a copy of an approved passage isn't approved" {
  var draft = with_sources()
  draft.borrow(Span.at(0), 0, span(0, 1))
  draft.approve(span(0, 1))
  draft.copy_span(span(0, 1))
  draft.paste(Span.at(1))
  expect labels(draft) == ["a@0.0+", "a@0.0"]
}

test "a source that's added twice is kept once" {
  var draft = with_sources()
  expect draft.add_source(Source.outside(texts[1])) == 1 and draft.sources.size == 2
}

test "only changes that follow on are joined" {
  var draft = with_sources()
  draft.write(Span.at(0), "a")
  draft.write(Span.at(1), "b")
  draft.join_last_changes()
  draft.write(Span.at(0), "c")
  draft.join_last_changes()
  expect draft.undo() is not none and draft.text() == "ab"
  expect draft.undo() is not none and draft.text() == "" and draft.undo() is none
}

test "several spans are replaced as one change, and undo and redo go to the first" {
  var draft = with_sources()
  draft.borrow(Span.at(0), 0, span(0, 5))
  before = labels(draft)
  draft.replace_each([
    Step { span: span(1, 2), glyphs: [Glyph { char: 'x' }, Glyph { char: 'y' }] },
    Step {
      span: span(3, 5),
      glyphs: [Glyph { char: 'c', origin: Origin { source: 1, offset: 2 } }],
    },
  ])
  after = labels(draft)
  expect after == ["a@0.0", "x", "y", "c@0.2", "c@1.2"]
  expect draft.undo() == span(1, 2) and labels(draft) == before
  expect draft.redo() == span(1, 3) and labels(draft) == after
}

type Place = Int where 0 <= it <= 8
type Which = Int where 0 <= it <= 1

type Action =
  | write(Bool)
  | borrow(Which, Place)
  | copy_passage(Which, Place)
  | copy_span
  | cut
  | paste
  | approve
  | replace_ends(Bool)
  | undo
  | redo

// The model keeps every version of the draft whole, as labels.
type Model { versions: List<List<Text>> = [[]], current: Size = 0, clipboard: List<Text> = [] }

fn Model.put(edit self, from: Int, to: Int, inserted: [Text]) {
  now = copy @versions[@current]
  @versions.truncate(@current + 1)
  @versions.push(now[..from] + inserted + now[to..])
  @current += 1
}

fn passage_labels(which: Which, from: Place) -> List<Text> {
  List.filled_by(8 - from, at => "{texts[which].char_list()[from + at]}@{which}.{from + at}")
}

test "a draft agrees with a model that keeps every version" (steps: List<(Action, u8, u8)>) {
  var draft = with_sources(), model = Model {}
  for (action, first, second) in steps {
    places = draft.glyphs.size + 1
    (from, to) = (min(first % places, second % places), max(first % places, second % places))
    chosen = copy model.versions[model.current][from..to]
    match action {
      :write(is_empty) => {
        draft.write(span(from, to), if is_empty { "" } else { "x" })
        model.put(from, to, if is_empty { List<Text>() } else { ["x"] })
      }
      :borrow(which, start) => {
        draft.borrow(span(from, to), which, span(start, 8))
        model.put(from, to, passage_labels(which, start))
      }
      :copy_passage(which, start) => {
        draft.copy_passage(which, span(start, 8))
        model.clipboard = passage_labels(which, start)
      }
      :copy_span => {
        draft.copy_span(span(from, to))
        model.clipboard = chosen
      }
      :cut => {
        draft.cut(span(from, to))
        model.clipboard = chosen
        model.put(from, to, [])
      }
      :paste => {
        draft.paste(span(from, to))
        model.put(from, to, model.clipboard.map(label => label.replace("+", "")))
      }
      :approve => {
        draft.approve(span(from, to))
        model.put(from, to, chosen.map(label => "{label.replace("+", "")}+"))
      }
      :replace_ends(is_empty) => {
        glyphs: List<Glyph> = if is_empty { [] } else { [Glyph { char: 'x' }, Glyph { char: 'x' }] }
        draft.replace_each([
          Step { span: span(0, from), glyphs },
          Step { span: span(to, places - 1), glyphs },
        ])
        inserted = List<Text>.filled(glyphs.size, "x")
        model.put(0, places - 1, inserted + chosen + inserted)
      }
      :undo => {
        expect (draft.undo() is none) == (model.current == 0)
        model.current = max(model.current - 1, 0)
      }
      :redo => {
        expect (draft.redo() is none) == (model.current == model.versions.size - 1)
        model.current = min(model.current + 1, model.versions.size - 1)
      }
    }

    expect labels(draft) == model.versions[model.current]
  }
}

test "undo and redo don't change which words are watched" {
  var draft = Draft.new("Harbor")
  draft.set_watched("van", true)
  draft.write(Span.at(0), "a lorry")
  draft.set_watched("lorry", true)
  expect draft.undo() is not none and draft.text() == ""
  expect draft.watched == Set.of(["van", "lorry"])
  draft.set_watched("van", false)
  expect draft.redo() is not none and draft.text() == "a lorry"
  expect draft.watched == Set.of(["lorry"])
}
