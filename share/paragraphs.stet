// The text of a set of minutes.

// A word is whatever lies between spaces, with its punctuation. An item's heading is its paragraph
// number 0, so that it can be corrected like any other.
pub data Paragraph { item: Int, number: Int, words: List<Text> }
