test "the pieces have each word once, and can show any highlight exactly" (
  extra_words: u8,
  spans: List<(u8, u8)>,
  apart: (Bool, Bool, Bool),
) {
  word_count = 1 + 2 * Int(extra_words)
  highlighted =
    spans.map(((start, more)) => { Passage { paragraph: 7, start, end: Int(start) + 1 + more } })

  is_apart = [apart.0, apart.1, apart.2]
  pieces = pieces_of(7, word_count, highlighted, stretch => is_apart[stretch])
  expect pieces.map(it => it.start) + [word_count] == [0] + pieces.map(it => it.end)
  for piece in pieces {
    for word in piece.start + 1..piece.end {
      expect stretch_of(word) == stretch_of(piece.start) and not is_apart[stretch_of(word)]
      expect highlighted.all(it => it.has(7, word) == it.has(7, piece.start))
    }
  }
}

test "a paragraph that nobody has pointed at is cut only where a highlight starts or ends" {
  expect pieces_of(0, 11, [], _ => false).map(it => it.end) == [11]
  vicar = Passage { paragraph: 0, start: 3, end: 5 }
  expect pieces_of(0, 11, [vicar], _ => false).map(it => it.end) == [3, 5, 11]
}
