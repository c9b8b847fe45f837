// Quotes a change in the sentence that it belongs to.
import unicode
import ./amending { Change }
import ./paragraphs { Paragraph, Passage }

// `before` and `after` are the rest of the sentence, and `item` is as in "Item 4.2".
pub data Quote { item: Text, before: Text, strike: Text, insert: Text, after: Text }

// A quote names the paragraph that the change is made in, the words that go and those that come.
pub spec fn Quote.states(self, draft: [Paragraph], change: Change) -> Bool {
  if not change.passage.lies_in(draft) { return false }
  Paragraph { item, number, words } = draft[change.passage.paragraph]
  (if number == 0 { @item == "Item {item}, heading" } else { @item == "Item {item}.{number}" })
    and @strike == words[change.passage.start..change.passage.end].join(" ")
    and @insert == change.insert.join(" ")
}

pub fn quote(draft: [Paragraph], change: Change) -> Quote {
  require change.passage.lies_in(draft)
  claim never panics
  claim result.states(draft, change)

  passage = change.passage
  paragraph = draft[passage.paragraph]
  around = whole_sentences(draft, passage)
  Quote {
    item: paragraph.label(),
    before: paragraph.words[around.start..passage.start].join(" "),
    strike: paragraph.words[passage.start..passage.end].join(" "),
    insert: change.insert.join(" "),
    after: paragraph.words[passage.end..around.end].join(" "),
  }
}

// Widens a passage of the draft to the sentences that it touches.
pub fn whole_sentences(draft: [Paragraph], passage: Passage) -> Passage {
  words = draft[passage.paragraph].words
  var start = passage.start, end = passage.end
  while start > 0 and not is_break(words[start - 1], words[start]) { start -= 1 }
  while end < words.size and not is_break(words[end - 1], words[end]) { end += 1 }
  Passage { paragraph: passage.paragraph, start, end }
}

const titles: List<Text> = ["Cllr.", "Cllrs.", "Dr.", "Mr.", "Mrs.", "Ms.", "No.", "Rev.", "St."]

// This is a guess. A wrong one changes how much is quoted or gathered, and never what's amended.
fn is_break(word: Str, next: Str) -> Bool {
  bare = unicode.trim_where(word, c => c is '“' | '”' | '‘' | '’' | '"' | '\'' | '(' | ')')
  has_stop = bare.ends_with(".") or bare.ends_with("?") or bare.ends_with("!")
  is_initial = bare.size == 2 and bare[0] is 'A'..='Z'
  runs_on = next.bytes.first() is some('a'..='z')
  has_stop and not is_initial and not titles.has(bare) and not runs_on
}
