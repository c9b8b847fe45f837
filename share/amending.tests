import ./paragraphs { words_in }

pub fn change(paragraph: Size, start: Size, end: Size, insert: Str) -> Change {
  Change { passage: Passage { paragraph, start, end }, insert: words_in(insert) }
}

fn draft() -> List<Paragraph> {
  [
    Paragraph { item: 1, number: 1, words: words_in("The geese were seen on the green.") },
    Paragraph { item: 1, number: 2, words: words_in("a b c d e f g h i j") },
  ]
}

fn amended(changes: [Change]) -> List<Text> {
  amend(draft(), changes).map(paragraph => paragraph.words.join(" "))
}

test "a change that lengthens a sentence doesn't shift the next one" {
  changes: List<Change> = [change(0, 1, 2, "eleven grey geese"), change(0, 3, 4, "heard")]
  expected: List<Text> = ["The eleven grey geese were heard on the green.", "a b c d e f g h i j"]
  expect amended(changes) == expected and amended(changes.reversed()) == expected
}

test "words can be struck at either end, or all together" {
  expect amended([change(1, 0, 2, ""), change(1, 9, 10, "")])[1] == "c d e f g h i"
  expect amended([change(1, 0, 10, "")])[1] == ""
}

test "amending matches cutting and pasting from the end" (cuts: List<(Bool, u8, u8, u8)>) {
  var changes = List<Change>()
  for (is_first, from, length, new_words) in cuts {
    paragraph = if is_first { 0 } else { 1 }
    size = draft()[paragraph].words.size
    start = Int(from) % size
    end = min(size, start + 1 + Int(length) % 4)
    next = change(paragraph, start, end, "w{from} ".repeat(Int(new_words) % 4))
    if not changes.any(it => it.passage.touches(next.passage)) { changes.push(next) }
  }

  var pasted = draft()
  for cut in changes.sorted_by(it => -it.passage.start) {
    edit words = pasted[cut.passage.paragraph].words
    words.remove_range(cut.passage.start, cut.passage.end)
    for word in cut.insert.reversed() { words.insert(cut.passage.start, word) }
  }

  expect amend(draft(), changes) == pasted
}
