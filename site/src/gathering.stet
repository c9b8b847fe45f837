// Gathers what's in the clerk's margin by the sentences that it's about.
import unicode
import ../../share/paragraphs { Paragraph, Passage }
import ../../share/quoting { whole_sentences }
import ../../src/review { Margin, Memory }

// The runs of sentences that are in dispute, in the order of the text.
pub fn disputed_sentences(draft: [Paragraph], passages: [Passage]) -> List<Passage> {
  var runs = List<Passage>()
  for next in passages.map(passage => whole_sentences(draft, passage)).sorted() {
    if runs.last() is some(run) and run.touches(next) {
      runs[runs.size - 1] = Passage { ..run, end: max(run.end, next.end) }
    } else {
      runs.push(next)
    }
  }

  runs
}

pub fn passages_in(margin: Margin) -> List<Passage> {
  margin.memories.map(it => it.change.passage)
    + margin.recommended.map(it => it.change.passage)
    + margin.notes.map(it => it.passage)
}

pub fn gathered_at(margin: Margin, sentences: Passage) -> Margin {
  Margin {
    memories: margin.memories.filter(it => it.change.passage.touches(sentences)),
    recommended: margin.recommended.filter(it => it.change.passage.touches(sentences)),
    notes: margin.notes.filter(it => it.passage.touches(sentences)),
  }
}

pub fn unsettled(margin: Margin) -> List<Memory> { margin.memories.filter(it => it.ruling is none) }

// Each reason for declining, with the requests that it answers.
pub fn by_reason(memories: [Memory]) -> Map<Text, List<Memory>> {
  var found = Map<Text, List<Memory>>()
  for memory in memories {
    if memory.ruling is some(:declined(reason)) { found.get_or_insert(reason, []).push(memory) }
  }

  found
}

// The names of the senders whom someone else would read about, in a reply to `answered`.
pub fn names_to_keep_from(answered: [Memory], memories: [Memory]) -> List<Text> {
  memories.filter(it => answered.any(reader => not have_one_sender(reader, it))).map(it => it.name)
}

// Each account has an address of its own, and each of the samples' residents has a name of theirs.
fn have_one_sender(first: Memory, second: Memory) -> Bool {
  first.address == second.address and first.name == second.name
}

// Returns the names that have any part in the wording, other than a title or an initial.
pub fn named_in(wording: Str, names: [Text]) -> List<Text> {
  words = letter_runs(wording).filter(word => word.size > 1 and not titles.has(word))
  Set.of(names).keys().filter(name => letter_runs(name).any(part => words.has(part)))
}

const titles: List<Text> = ["cllr", "dr", "miss", "mr", "mrs", "ms", "rev", "the"]

fn letter_runs(text: Str) -> List<Text> {
  key = unicode.name_key(text)
  unicode.split_where(key, c => c.is_digit() or not unicode.is_word_char(c)).map(run => Text(run))
}
