// Long minutes are drawn with two shortcuts, so that each click stays quick. Both have a cost, so
// the limits are round numbers that spare short minutes, which are quick anyway.
import ../../share/paragraphs { Paragraph }

// Each word and each space is an element, which the browser restyles whenever a dialog opens or
// closes. Past this, a word gets its element only once a pointer comes to it. The cost is that a
// first tap lands on plain text, and its word has to be worked out from where it fell.
const many_words = 1000

// Past this, the browser skips the sections that are out of sight. The cost is that a margin note
// can't run on into the next section, and may leave a gap.
const many_paragraphs = 200

// That's a few screenfuls, so few are drawn at once and there are few places for a gap.
pub const paragraphs_in_a_section = 50

pub fn has_many_words(paragraphs: [Paragraph]) -> Bool {
  paragraphs.sum(it => it.words.size) > many_words
}

pub fn has_many_paragraphs(paragraphs: [Paragraph]) -> Bool { paragraphs.size > many_paragraphs }
