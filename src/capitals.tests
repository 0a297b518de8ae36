import ./draft { Origin }

fn typed(text: Str) -> List<Glyph> { text.char_list().map(char => Glyph { char }) }

// What each place reads once the text has been typed for all of them.
fn replacing(places: [Str], text: Str) -> List<Text> {
  spellings = places.map(place => place.char_list())
  for_each(spellings.map(chars => chars[..])).map(each => draft.text_of(each.apply(typed(text))))
}

test "a place in capitals gets capitals, if another has a small letter" {
  expect replacing(["DUNMORE", "Dunmore"], "Nova Foods") == ["NOVA FOODS", "Nova Foods"]
  expect replacing(["NHS", "NHS"], "council") == ["council", "council"]
  expect replacing(["£5 MILLION", "£5 million"], "£6 million") == ["£6 MILLION", "£6 million"]
  expect replacing(["ÉVRY", "Évry"], "Gießen é") == ["GIESSEN É", "Gießen é"]
}

test "one capital isn't enough, and nor is a script that has none" {
  expect replacing(["£5M", "£5m"], "£6k") == ["£6k", "£6k"]
  expect replacing(["AB東京", "Ab東京"], "york") == ["york", "york"]
}

test "a place that begins with a capital gets one, if another begins with a small letter" {
  expect replacing(["Lorries", "lorries", "LORRIES"], "big trucks")
    == ["Big trucks", "big trucks", "BIG TRUCKS"]
  expect replacing(["Leeds", "Leeds"], "the depot") == ["the depot", "the depot"]
  expect replacing(["B2", "b2"], "éa") == ["Éa", "éa"]
  expect replacing(["Two", "two"], "3 or so") == ["3 or so", "3 or so"]
}

test "a capital that I typed is never made small" {
  expect replacing(["Lorries", "lorries"], "HGVs") == ["HGVs", "HGVs"]
}

test "what was pasted is unchanged, even among what was typed" {
  pasted = Glyph { char: 'p', origin: Origin { source: 0, offset: 0 } }
  expect Capitals.throughout.apply(typed("a") + [pasted] + typed("b"))
    == typed("A") + [pasted] + typed("B")
  expect Capitals.first.apply([pasted] + typed("b")) == [pasted] + typed("b")
}
