// Writes the amendment sheet that councillors vote on.
import unicode
import ./amending { Change }
import ./paragraphs { Paragraph, Passage }
import ./quoting { Quote, quote }

pub data Amendment {
  key number: Int,
  change: Change,
  heading: Text,
  quote: Quote,

  // Which appearance of the words is meant, counting from 1, if their paragraph has several.
  appearance: Int?,

  // The numbers of the amendments that can't carry if this one does.
  rivals: List<Int>,
}

// Its place, counting from 0, in a list of the sheet's amendments and then the floor's.
pub fn Amendment.position(self) -> Int { @number - 1 }

pub data Sheet { edition: Int, amendments: List<Amendment> }

// What councillors read is these changes, one amendment for each.
pub spec fn Sheet.states(self, draft: [Paragraph], changes: [Change]) -> Bool {
  @amendments.size == changes.size
    and every at, amendment in @amendments { amendment.states(draft, changes, at) }
}

pub spec fn Amendment.states(self, draft: [Paragraph], changes: [Change], at: Int) -> Bool {
  0 <= at < changes.size
    and @number == at + 1
    and @change == changes[at]
    and @quote.states(draft, changes[at])
    and is_heading_over(@heading, draft, changes[at].passage)
    and are_rivals_of(@rivals, changes, at)
}

// It's the nearest heading at or above the passage.
spec fn is_heading_over(heading: Str, draft: [Paragraph], passage: Passage) -> Bool {
  require passage.lies_in(draft)

  every at in 0..=passage.paragraph {
    if draft[at].number == 0
        and every below in at + 1..=passage.paragraph { draft[below].number != 0 } {
      heading == draft[at].words.join(" ")
    }
  }
}

// These are the numbers of all the other amendments that share a word with it, and of no more.
spec fn are_rivals_of(numbers: [Int], changes: [Change], at: Int) -> Bool {
  require 0 <= at < changes.size

  (every number in numbers { 1 <= number <= changes.size }) and every other, change in changes {
    numbers.has(other + 1) == (other != at and change.passage.touches(changes[at].passage))
  }
}

pub fn Sheet.new(draft: [Paragraph], changes: [Change], edition: Int) -> Sheet {
  require changes.all(change => change.passage.lies_in(draft))
  claim never panics
  claim result.states(draft, changes) and result.edition == edition

  Sheet { edition, amendments: List.filled_by(changes.size, at => Amendment(draft, changes, at)) }
}

pub fn Amendment.new(draft: [Paragraph], changes: [Change], at: Size) -> Amendment {
  require at < changes.size and changes[at].passage.lies_in(draft)
  claim never panics
  claim result.states(draft, changes, at)

  Amendment {
    number: at + 1,
    change: changes[at],
    heading: heading_over(draft, changes[at].passage),
    quote: quote(draft, changes[at]),
    appearance: appearance_of(draft, changes[at].passage),
    rivals: rivals_of(changes, at),
  }
}

fn heading_over(draft: [Paragraph], passage: Passage) -> Text {
  require passage.lies_in(draft)
  claim is_heading_over(result, draft, passage)

  draft[..passage.paragraph + 1].last_where(it => it.is_heading())?.words.join(" ") else ""
}

fn appearance_of(draft: [Paragraph], passage: Passage) -> Int? {
  words = draft[passage.paragraph].words
  struck = words[passage.start..passage.end]
  quoted = struck.join(" ")
  bare = words.map(word => Text(unicode.trim_where(word, unicode.is_punctuation_or_symbol)))

  // A councillor who is looking for “green” would also stop at “green,”, but one who is looking for
  // “£40” would pass over “40”.
  var starts = List<Int>()
  for start in 0..=words.size - struck.size {
    end = start + struck.size
    if bare[start..end] != bare[passage.start..passage.end] { continue }
    if words[start..end].join(" ").contains(quoted) { starts.push(start) }
  }

  if starts.size > 1 { starts.count(start => start <= passage.start) } else { none }
}

fn rivals_of(changes: [Change], at: Size) -> List<Int> {
  require at < changes.size
  claim are_rivals_of(result, changes, at)

  var numbers = List<Int>()
  for other, change in changes {
    if other != at and change.passage.touches(changes[at].passage) { numbers.push(other + 1) }
  }

  numbers
}
