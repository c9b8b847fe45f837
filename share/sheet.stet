// Writes the amendment sheet that councillors vote on.
import unicode
import ./amending { Change }
import ./paragraphs { Paragraph, Passage }
import ./quoting { Quote, quote }

pub data Amendment {
  key number: Int,
  change: Change,
  heading: Text,
  quote: Quote,

  // Which appearance of the words is meant, counting from 1, if their paragraph has several.
  appearance: Int?,

  // The numbers of the amendments that can't carry if this one does.
  rivals: List<Int>,
}

pub data Sheet { edition: Int, amendments: List<Amendment> }

pub fn Sheet.new(draft: [Paragraph], changes: [Change], edition: Int) -> Sheet {
  amendments = List.filled_by(changes.size, at => Amendment {
    number: at + 1,
    change: changes[at],
    heading: heading_over(draft, changes[at].passage),
    quote: quote(draft, changes[at]),
    appearance: appearance_of(draft, changes[at].passage),
    rivals: rivals_of(changes, at),
  })

  Sheet { edition, amendments }
}

fn heading_over(draft: [Paragraph], passage: Passage) -> Text {
  draft[..passage.paragraph + 1].last_where(it => it.is_heading())?.words.join(" ") else ""
}

fn appearance_of(draft: [Paragraph], passage: Passage) -> Int? {
  // A councillor who is looking for “green” would also stop at “green,”.
  words = draft[passage.paragraph].words.map(word => {
    Text(unicode.trim_where(word, unicode.is_punctuation_or_symbol))
  })

  struck = words[passage.start..passage.end]
  var starts = List<Int>()
  for start in 0..=words.size - struck.size {
    if words[start..start + struck.size] == struck { starts.push(start) }
  }

  if starts.size > 1 { starts.count(start => start <= passage.start) } else { none }
}

fn rivals_of(changes: [Change], at: Size) -> List<Int> {
  var numbers = List<Int>()
  for other, change in changes {
    if other != at and change.passage.touches(changes[at].passage) { numbers.push(other + 1) }
  }

  numbers
}
