import ../../share/paragraphs { words_in }

fn draft() -> List<Paragraph> {
  List.filled(2, Paragraph {
    item: 1,
    number: 1,
    words: words_in("It was wet. Six geese came. All left."),
  })
}

fn span(paragraph: Size, start: Size, end: Size) -> Passage { Passage { paragraph, start, end } }

test "passages in one sentence are gathered, even if they share no word" {
  passages: List<Passage> = [span(1, 3, 4), span(0, 5, 6), span(0, 6, 7), span(0, 3, 4)]
  expect disputed_sentences(draft(), passages) == [span(0, 3, 6), span(0, 6, 8), span(1, 3, 6)]
}

test "a passage that crosses a full stop joins its sentences" {
  passages: List<Passage> = [span(0, 0, 1), span(0, 4, 5), span(0, 2, 7)]
  expect disputed_sentences(draft(), passages) == [span(0, 0, 8)]
}

test "each passage is gathered in exactly one place" (picks: List<(u8, u8, u8)>) {
  passages = picks.map(((paragraph, a, b)) => {
    span(paragraph % 2, min(a % 8, b % 8), max(a % 8, b % 8) + 1)
  })

  runs = disputed_sentences(draft(), passages)
  for passage in passages { expect runs.count(run => run.touches(passage)) == 1 }
}

test "a wording names someone if it has their whole surname" {
  names: List<Text> = ["Ann Ash", "Bo Gate", "Ann Ash", "!!"]
  expect named_in("by Mrs ASH’s gateway", names) == ["Ann Ash"]
}

test "a surname is found in capitals, and when something follows it in the name" {
  names: List<Text> = ["Zoë Brontë", "Ann Ash MBE"]
  expect named_in("by Miss BRONTË and Mrs Ash", names) == names
}

test "any part of a name is found, however the name and the wording are written" {
  part = each("Ash", "Brontë", "Ødegård", "Иванова", "Ng", "李")
  name = each("_", "Jo _", "_ Fenn", "Dr. Jo _, MBE", "Jo _-Fenn", "_, J.").replace("_", part)
  spelling = each(Text(part), unicode.upper(part), unicode.nfd(part))
  expect named_in("It was {spelling}’s goose.", [name]) == [name]
  expect named_in("It was Dr. J. Pike’s goose.", [name]).is_empty()
}
