import ./amending { change }
import ./paragraphs { words_in }

fn quoted(text: Str, start: Size, end: Size) -> Text {
  draft: List<Paragraph> = [Paragraph { item: 1, number: 1, words: words_in(text) }]
  found = quote(draft, change(0, start, end, ""))
  "{found.before} [{found.strike}] {found.after}"
}

test "a quote has the whole of each sentence that it touches, and no more" {
  expect quoted("It rained. Six geese came. All left.", 3, 4) == "Six [geese] came."
  expect quoted("It rained. Six geese came. All left.", 1, 3) == "It [rained. Six] geese came."
  expect quoted("It rained. Six geese came. All left.", 2, 5) == " [Six geese came.] "
  expect quoted("He said “never!” She left.", 0, 1) == " [He] said “never!”"
}

test "titles, initials and times don't end a sentence" {
  expect quoted("Cllr. J. Pike left at 9 p.m. in a huff. So it goes.", 3, 4)
    == "Cllr. J. Pike [left] at 9 p.m. in a huff."
}
