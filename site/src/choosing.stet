// How a click, a drag or a key changes which words are chosen.
import ../../share/paragraphs { Passage }

fn single(paragraph: Size, at: Size) -> Passage { Passage { paragraph, start: at, end: at + 1 } }

// The first click chooses a word, and a second takes in everything between the two.
pub fn after_click(chosen: Passage?, paragraph: Size, at: Size) -> Passage? {
  if chosen is some(first) and first == single(paragraph, first.start) {
    if first.start == at { return none }
    return Passage { paragraph, start: min(first.start, at), end: max(first.end, at + 1) }
  }

  single(paragraph, at)
}

// A drag chooses every word that it covers any of. `from` and `to` count bytes in the paragraph's
// text, which has one space between words.
pub fn after_drag(words: [Text], paragraph: Size, from: Int, to: Int) -> Passage? {
  var covered = List<Size>(), offset = 0
  for at, word in words {
    if offset < to and from < offset + word.size { covered.push(at) }
    offset += word.size + 1
  }

  Passage { paragraph, start: try covered.first(), end: (try covered.last()) + 1 }
}

// An arrow moves by a word, in the direction of `step`. With Shift, it moves only the end.
pub fn after_arrow(
  chosen: Passage?,
  paragraph: Size,
  word_count: Size,
  step: Int,
  extends: Bool,
) -> Passage {
  if chosen is some(current) and current.paragraph == paragraph {
    if extends {
      return Passage { ..current, end: (current.end + step).clamp(current.start + 1, word_count) }
    }

    edge = if step > 0 { current.end - 1 } else { current.start }
    return single(paragraph, (edge + step).clamp(0, word_count - 1))
  }

  single(paragraph, 0)
}
