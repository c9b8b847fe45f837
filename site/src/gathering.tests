import ../../share/paragraphs { words_in }

fn draft() -> List<Paragraph> {
  List.filled(2, Paragraph {
    item: 1,
    number: 1,
    words: words_in("It was wet. Six geese came. All left."),
  })
}

fn span(paragraph: Size, start: Size, end: Size) -> Passage { Passage { paragraph, start, end } }

test "passages in one sentence are gathered, even if they share no word" {
  passages: List<Passage> = [span(1, 3, 4), span(0, 5, 6), span(0, 6, 7), span(0, 3, 4)]
  expect disputed_sentences(draft(), passages) == [span(0, 3, 6), span(0, 6, 8), span(1, 3, 6)]
}

test "a passage that crosses a full stop joins its sentences" {
  passages: List<Passage> = [span(0, 0, 1), span(0, 4, 5), span(0, 2, 7)]
  expect disputed_sentences(draft(), passages) == [span(0, 0, 8)]
}

test "each passage is gathered in exactly one place" (picks: List<(u8, u8, u8)>) {
  passages = picks.map(((paragraph, a, b)) => {
    span(paragraph % 2, min(a % 8, b % 8), max(a % 8, b % 8) + 1)
  })

  runs = disputed_sentences(draft(), passages)
  for passage in passages { expect runs.count(run => run.touches(passage)) == 1 }
}
