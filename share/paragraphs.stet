// The text of a set of minutes, and how to point at part of it.
import unicode

// A word is whatever lies between spaces, with its punctuation. An item's heading is its paragraph
// number 0, so that it can be corrected like any other.
pub data Paragraph { item: Int, number: Int, words: List<Text> }

pub fn Paragraph.is_heading(self) -> Bool { @number == 0 }

pub fn Paragraph.label(self) -> Text {
  if @is_heading() { "Item {@item}, heading" } else { "Item {@item}.{@number}" }
}

pub fn words_in(text: Str) -> List<Text> {
  plain = unicode.split_where(text, is_direction_mark).join("")
  unicode.words(plain).map(word => Text(word))
}

// These can't be seen, and can reorder the rest of a paragraph, which nobody has voted on.
fn is_direction_mark(c: Char) -> Bool {
  c is '\u{61c}' | '\u{200e}' | '\u{200f}' | '\u{202a}'..='\u{202e}' | '\u{2066}'..='\u{2069}'
}

// The words from `start` up to but not including `end`, in the draft's paragraph at that position.
// A published draft never changes, so a passage means the same words for good.
pub data Passage { paragraph: Size, start: Size, end: Size } where start < end

pub Passage is Ordered

pub fn Passage.has(self, paragraph: Int, word: Int) -> Bool {
  @paragraph == paragraph and @start <= word < @end
}

pub fn Passage.touches(self, other: Passage) -> Bool {
  // Passages touch exactly when some word is in both.
  claim result == any word in @start..@end { other.has(@paragraph, word) }

  @paragraph == other.paragraph and max(@start, other.start) < min(@end, other.end)
}

pub fn Passage.lies_in(self, draft: [Paragraph]) -> Bool {
  @paragraph < draft.size and @end <= draft[@paragraph].words.size
}

pub fn Passage.words(self, draft: [Paragraph]) -> List<Text>? {
  claim (result is not none) == @lies_in(draft)

  paragraph = try draft.get(@paragraph)
  if @end > paragraph.words.size { return none }
  paragraph.words[@start..@end]
}
