// Gathers what's in the clerk's margin by the sentences that it's about.
import ../../share/paragraphs { Paragraph, Passage }
import ../../share/quoting { whole_sentences }
import ../../src/review { Margin, Memory }

// The runs of sentences that are in dispute, in the order of the text.
pub fn disputed_sentences(draft: [Paragraph], passages: [Passage]) -> List<Passage> {
  var runs = List<Passage>()
  for next in passages.map(passage => whole_sentences(draft, passage)).sorted() {
    if runs.last() is some(run) and run.touches(next) {
      runs[runs.size - 1] = Passage { ..run, end: max(run.end, next.end) }
    } else {
      runs.push(next)
    }
  }

  runs
}

pub fn passages_in(margin: Margin) -> List<Passage> {
  margin.memories.map(it => it.change.passage)
    + margin.recommended.map(it => it.change.passage)
    + margin.notes.map(it => it.passage)
}

pub fn gathered_at(margin: Margin, sentences: Passage) -> Margin {
  Margin {
    memories: margin.memories.filter(it => it.change.passage.touches(sentences)),
    recommended: margin.recommended.filter(it => it.change.passage.touches(sentences)),
    notes: margin.notes.filter(it => it.passage.touches(sentences)),
  }
}

pub fn unsettled(margin: Margin) -> List<Memory> { margin.memories.filter(it => it.ruling is none) }
