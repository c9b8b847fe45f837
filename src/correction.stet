// What's saved in private about a correction.
import calls
import ../share/amending { Change }
import ../share/basis { Basis }
import ../share/paragraphs { Paragraph, Passage, words_in }

pub type Wording = Text where it.char_count() <= 2_000, "Keep the wording to 2,000 characters."
pub type Explanation = Text where it.char_count() <= 1_000, "Keep this to 1,000 characters."

pub type Reason = Text
  where not it.is_blank() and it.char_count() <= 1_000, "Give a reason, in up to 1,000 characters."

pub type NoteText = Text
  where not it.is_blank() and it.char_count() <= 1_000, "Write a note of up to 1,000 characters."

// The resident who sent it is its row's owner.
pub data Request { change: Change, basis: Basis, explanation: Explanation, sent_at: Moment }

// A request that's taken up is answered by the clerk's wording, which may not be the one asked for.
pub type Ruling = taken_up(Change) | declined(Reason)

pub data Decision { ruling: Ruling }
pub data Recommendation { change: Change }
pub data Note { passage: Passage, text: NoteText }

// Passages come from browsers, so this refuses one that isn't in the draft.
pub fn words_at(draft: [Paragraph], passage: Passage) -> List<Text> {
  passage.words(draft) else fail calls.invalid("Those words aren't in the draft.")
}

pub fn checked_change(draft: [Paragraph], passage: Passage, wording: Wording) -> Change {
  insert = words_in(wording)
  if insert == words_at(draft, passage) {
    fail calls.invalid("That's what the draft already says. Change the wording.", field: "wording")
  }

  Change { passage, insert }
}
