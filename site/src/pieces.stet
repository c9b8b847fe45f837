// Divides a paragraph into the pieces that are drawn, each as an element. The browser's work at
// every click grows with the number of elements, so long minutes can't have one for every word.
import ../../share/paragraphs { Passage }

// Words are taken apart a stretch at a time. Most paragraphs are a single stretch.
const stretch_size = 200

pub fn stretch_of(word: Size) -> Size { word / stretch_size }

// A piece is a single word in a stretch that `is_apart`. Elsewhere it's as long as it can be
// without leaving its stretch, or running into or out of a `highlighted` passage.
pub fn pieces_of(
  paragraph: Size,
  word_count: Size,
  highlighted: [Passage],
  is_apart: fn(Size) -> Bool,
) -> List<Passage> {
  edges = Set.of(highlighted.map(it => it.start) + highlighted.map(it => it.end))
  var pieces = List<Passage>(), start: Size = 0
  for end in 1..=word_count {
    if end == word_count or end % stretch_size == 0 or edges.has(end) or is_apart(stretch_of(end)) {
      pieces.push(Passage { paragraph, start, end })
      start = end
    }
  }

  pieces
}
