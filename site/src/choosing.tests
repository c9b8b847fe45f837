import ../../share/paragraphs { words_in }

fn span(start: Size, end: Size) -> Passage { Passage { paragraph: 1, start, end } }

test "two clicks choose a run of words in either order, and a third starts again" {
  expect after_click(none, 1, 4) == span(4, 5)
  expect after_click(span(4, 5), 1, 6) == span(4, 7)
  expect after_click(span(4, 5), 1, 2) == span(2, 5)
  expect after_click(span(2, 5), 1, 3) == span(3, 4)
  expect after_click(span(4, 5), 1, 4) is none
  expect after_click(span(4, 5), 2, 0) == single(2, 0)
}

test "a drag takes whole words, and not one that it only reaches the edge of" {
  words = words_in("Pay £40 now please")
  expect after_drag(words, 1, 6, 10) == span(1, 3)
  expect after_drag(words, 1, 3, 9) == span(1, 2)
  expect after_drag(words, 1, 0, 500) == span(0, 4)
  expect after_drag(words, 1, 3, 4) is none
}

test "the arrows stay inside the paragraph, and always leave a word chosen" {
  expect after_arrow(none, 1, 3, 1, false) == span(0, 1)
  expect after_arrow(span(0, 1), 1, 3, -1, each(false, true)) == span(0, 1)
  expect after_arrow(span(0, 2), 1, 3, 1, false) == span(2, 3)
  expect after_arrow(span(1, each(2, 3)), 1, 3, 1, true) == span(1, 3)
}
