// Tells the clerk if something that others will read seems to name a resident who sent a request.
import unicode
import ../../src/review { Memory }
import ./names { NameList }

pub table Audience | fate: Str {
  everyone         | "public"
  another_resident | "read by another resident"
}

// `subject` is what to call the text. The warning has names in it, so it's never printed.
pub view NameWarning(subject: Str, text: Str, names: [Text], audience: Audience = :everyone) {
  live named = named_in(text, names)

  if not @named.is_empty() {
    <p class="alert warning screen-only">
      <span>
        "{subject} will be {audience.fate}, and it seems to name "
        <NameList names={@named}/>
        ", who sent a request."
      </span>
    </p>
  }
}

pub view FloorWarnings(wording: Str, mover: Str, seconder: Str, names: [Text]) {
  <NameWarning subject="This wording" text={wording} names={names}/>
  <NameWarning subject="The mover’s name" text={mover} names={names}/>
  <NameWarning subject="The seconder’s name" text={seconder} names={names}/>
}

// Returns the names that have any part in the text, other than a title or an initial.
fn named_in(text: Str, names: [Text]) -> List<Text> {
  words = letter_runs(text).filter(word => word.size > 1 and not titles.has(word))
  Set.of(names).keys().filter(name => letter_runs(name).any(part => words.has(part)))
}

const titles: List<Text> = ["cllr", "dr", "miss", "mr", "mrs", "ms", "rev", "the"]

fn letter_runs(text: Str) -> List<Text> {
  key = unicode.name_key(text)
  unicode.split_where(key, c => c.is_digit() or not unicode.is_word_char(c)).map(run => Text(run))
}

// ## A reason may name the person that it answers

// Each reason for declining, with the requests that it answers.
pub fn by_reason(memories: [Memory]) -> Map<Text, List<Memory>> {
  var found = Map<Text, List<Memory>>()
  for memory in memories {
    if memory.ruling is some(:declined(reason)) { found.get_or_insert(reason, []).push(memory) }
  }

  found
}

// The names of the senders whom someone else would read about, in a reply to `answered`.
pub fn names_to_keep_from(answered: [Memory], memories: [Memory]) -> List<Text> {
  memories.filter(it => answered.any(reader => not have_one_sender(reader, it))).map(it => it.name)
}

// Each account has an address of its own, and each of the samples' residents has a name of theirs.
fn have_one_sender(first: Memory, second: Memory) -> Bool {
  first.address == second.address and first.name == second.name
}
