// Reads minutes as a clerk types them. A line such as "4. The duck pond" begins an item, and each
// other line is one of that item's paragraphs.
import ./paragraphs { Paragraph, words_in }

pub data Unreadable { message: Text }

pub fn paragraphs_of(text: Str) -> List<Paragraph> {
  var found = List<Paragraph>()
  for line in text.lines() {
    words = words_in(line)
    if not words.is_empty() { found.push(next_paragraph(found, words)) }
  }

  if found.is_empty() { fail no_heading }
  found
}

const no_heading = Unreadable { message: "Begin with a numbered heading, such as “1. Attendance”." }

fn next_paragraph(earlier: [Paragraph], words: [Text]) -> Paragraph {
  item = item_number(words) else {
    previous = earlier.last() else fail no_heading
    return Paragraph { item: previous.item, number: previous.number + 1, words }
  }

  // An amendment names its item by number, so no two may share one.
  if earlier.last() is some(previous) and item <= previous.item {
    fail Unreadable {
      message: "Item {item} comes after item {previous.item}. Number the items in rising order.",
    }
  }

  Paragraph { item, number: 0, words: words[1..] }
}

fn item_number(words: [Text]) -> Int? {
  [first, _, ..] = words else return none
  digits = try first.strip_suffix(".")
  digits.parse_digits(10)
}
