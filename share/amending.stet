// How changes turn a draft into the approved minutes.
import ./paragraphs { Paragraph, Passage }

// Strike the passage, and insert these words in its place.
pub data Change { passage: Passage, insert: List<Text> }

// Changes go in the order of the text, and wordings for the same passage go by their spelling.
pub Change is Ordered

pub spec fn are_apart(changes: [Change]) -> Bool {
  every later in 0..changes.size {
    every earlier in 0..later { not changes[earlier].passage.touches(changes[later].passage) }
  }
}

// Every change refers to the draft as it was published, so their order makes no difference.
pub fn amend(draft: [Paragraph], changes: [Change]) -> List<Paragraph> {
  claim result.size == draft.size
  claim every at in 0..draft.size {
    result[at].item == draft[at].item
      and result[at].number == draft[at].number
      and result[at].words == amended_words(draft[at].words, at, changes)
  }

  var amended = List<Paragraph>()
  for at, paragraph in draft {
    amended.push(Paragraph { ..paragraph, words: amend_words(paragraph.words, at, changes) })
  }

  amended
}

// A paragraph becomes whatever each of its words becomes, in order.
spec fn amended_words(words: [Text], paragraph: Size, changes: [Change]) -> [Text] {
  range_list(0, words.size).flat_map(at => fate_of(words[at], paragraph, at, changes))
}

fn amend_words(words: [Text], paragraph: Size, changes: [Change]) -> List<Text> {
  claim result == amended_words(words, paragraph, changes)

  var amended = List<Text>()
  for at, word in words { amended += fate_of(word, paragraph, at, changes) }
  amended
}

// What takes the place of one word of the draft.
fn fate_of(word: Str, paragraph: Size, at: Size, changes: [Change]) -> List<Text> {
  // A word that no change strikes stays as it is.
  claim if every it in changes { not it.passage.has(paragraph, at) } {
    result.size == 1 and result[0] == word
  }

  // Each change's words go in once, where its passage began, and the rest of the passage is gone.
  claim if are_apart(changes) {
    every it in changes {
      if it.passage.has(paragraph, at) {
        if at == it.passage.start { result == it.insert } else { result.is_empty() }
      }
    }
  }

  change = changes.first_where(it => it.passage.has(paragraph, at)) else return [word]
  if at == change.passage.start { change.insert } else { [] }
}
