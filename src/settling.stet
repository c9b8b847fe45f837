// The clerk recommends wordings, declines requests and keeps notes.
import calls { Seen }
import server/backend { Staff, Tx }
import server/private_rows { Private }
import ../share/paragraphs { Passage }
import ./access
import ./correction {
  Decision, Note, NoteText, Reason, Recommendation, Ruling, Wording, checked_change, words_at,
}
import ./review { Memory, Recommended }
import ./state { Key, State }

// One wording can answer several requests, or none if the clerk has found the mistake herself.
export mutation recommend(
  clerk: Staff,
  edit db: State,
  edit tx: Tx,
  meeting_id: Text,
  request_ids: List<Text>,
  passage: Passage,
  wording: Wording,
) {
  change = checked_change(access.in_review(db, meeting_id).draft, passage, wording)
  if not review.recommended(db, clerk, meeting_id).any(it => it.change == change) {
    db.recommendations.insert((meeting_id, tx.new_id()), access.for_the_clerk(Recommendation {
      change,
    }))
  }

  ruling = Ruling.taken_up(change)
  for id in request_ids { rule_on(edit db, clerk, (meeting_id, id), ruling) }
}

export mutation decline(
  clerk: Staff,
  edit db: State,
  meeting_id: Text,
  request_ids: List<Text>,
  reason: Reason,
) {
  _ = access.in_review(db, meeting_id)
  if request_ids.is_empty() {
    fail calls.invalid("Tick the requests that you're declining.")
  }

  for id in request_ids { rule_on(edit db, clerk, (meeting_id, id), :declined(reason)) }
}

fn rule_on(edit db: State, clerk: Staff, key: Key, ruling: Ruling) {
  stored =
    db.requests.get(key) else fail calls.not_found("One of those requests has been withdrawn.")
  if db.decisions.has(key) {
    fail calls.invalid("One of those requests has already been settled.")
  }

  disputed = access.as_clerk(clerk, stored).change.passage
  if ruling is :taken_up(change) and change.passage.paragraph != disputed.paragraph {
    fail calls.invalid("One of those requests is about a different paragraph.")
  }

  db.decisions.insert(key, Private(stored.owner, Decision { ruling }))
}

// This undoes the ruling on one request. A wording that answered it stays recommended.
export mutation reopen(clerk: Staff, edit db: State, meeting_id: Text, seen: Seen<Memory>) {
  _ = access.in_review(db, meeting_id)
  key: Key = (meeting_id, seen.value.id)
  saved =
    review.memory(db, clerk, key) else fail calls.not_found("That request has been withdrawn.")
  seen.check_unchanged(saved)
  db.decisions.remove(key)
}

// This also reopens the requests that the wording answered.
export mutation take_back(clerk: Staff, edit db: State, meeting_id: Text, seen: Seen<Recommended>) {
  _ = access.in_review(db, meeting_id)
  all_recommended = review.recommended(db, clerk, meeting_id)
  saved = all_recommended.first_where(it => it.id == seen.value.id)
    else fail calls.not_found("That wording has already been taken back.")
  seen.check_unchanged(saved)

  db.recommendations.remove((meeting_id, saved.id))
  answered = some(Ruling.taken_up(saved.change))
  for memory in review.memories(db, clerk, meeting_id) {
    if memory.ruling == answered { db.decisions.remove((meeting_id, memory.id)) }
  }
}

export mutation add_note(
  _: Staff,
  edit db: State,
  edit tx: Tx,
  meeting_id: Text,
  passage: Passage,
  text: NoteText,
) {
  _ = words_at(access.published(db, meeting_id).draft, passage)
  db.notes.insert((meeting_id, tx.new_id()), access.for_the_clerk(Note { passage, text }))
}

export mutation remove_note(_: Staff, edit db: State, meeting_id: Text, id: Text) {
  db.notes.remove((meeting_id, id))
}
