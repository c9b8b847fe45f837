import ./manuscript { paragraphs_of }

// This goes by Unicode's own list, and not by the code's.
fn direction_marks() -> List<Char> {
  ranges = unicode.property_ranges("Bidi_Control") else panic("Unicode has that property")
  var marks = List<Char>()
  for range in ranges.chunks(2) {
    for code in range[0]..=range[1] { marks.push(Char(code)) }
  }

  marks
}

test "typing keeps all of its words, and nothing invisible that reorders them" (
  pieces: List<(Text, u8)>,
) {
  marks = direction_marks()
  var typed = "", seen = ""
  for (text, pick) in pieces { typed.add("{text}{marks[pick % marks.size]}") }
  for c in typed.chars {
    if not marks.has(c) { seen.push_char(c) }
  }

  expected = unicode.words(seen).map(word => Text(word))
  expect words_in(typed) == expected
  expect paragraphs_of("1. Geese {typed.replace("\n", " ")}")[0].words[1..] == expected
}
