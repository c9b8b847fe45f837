// The clerk recommends wordings, declines requests and keeps notes.
import calls { Seen }
import server/backend { Staff, Tx }
import server/private_rows { Private }
import ../share/amending { Change }
import ../share/paragraphs { Passage }
import ./access
import ./correction {
  Decision, Note, NoteText, Reason, Recommendation, Ruling, Wording, checked_change, words_at,
}
import ./review { Memory, Recommended }
import ./soundness { is_sound }
import ./state { Key, State }
import ./terms { fits, is_recommended, ruling_at, wording_at }

// One wording can answer several requests, or none if the clerk has found the mistake herself.
export mutation recommend(
  clerk: Staff,
  edit db: State,
  edit tx: Tx,
  meeting_id: Text,
  request_ids: List<Text>,
  passage: Passage,
  wording: Wording,
) {
  change = checked_change(access.in_review(db, meeting_id).draft, passage, wording)
  add_wording(edit db, clerk, (meeting_id, tx.new_id()), change)
  rule_on_all(edit db, clerk, meeting_id, request_ids, :taken_up(change))
}

// This does nothing if the change is already recommended for those minutes.
pub fn add_wording(edit db: State, clerk: Staff, key: Key, change: Change) {
  proved require db.meetings.row(key.0)?.stage is some(:in_review)
    and fits(db, key.0, change.passage)
  claim identical(db, State { ..old db, recommendations: db.recommendations })
  claim is_recommended(db, key.0, change)
  claim every other: Key {
    wording_at(db, other) == wording_at(old db, other)
      or (other == key and wording_at(old db, key) is none and wording_at(db, key) == some(change))
  }

  claim if is_sound(old db) { is_sound(db) }

  if review.recommended(db, clerk, key.0).any(it => it.change == change) { return }
  db.recommendations.insert(key, access.for_the_clerk(Recommendation { change }))
}

export mutation decline(
  clerk: Staff,
  edit db: State,
  meeting_id: Text,
  request_ids: List<Text>,
  reason: Reason,
) {
  _ = access.in_review(db, meeting_id)
  if request_ids.is_empty() {
    fail calls.invalid("Tick the requests that you're declining.")
  }

  rule_on_all(edit db, clerk, meeting_id, request_ids, :declined(reason))
}

fn rule_on_all(edit db: State, clerk: Staff, meeting_id: Text, ids: [Text], ruling: Ruling) {
  proved require if ruling is :taken_up(change) { is_recommended(db, meeting_id, change) }
  claim identical(db, State { ..old db, decisions: db.decisions })
  claim every key: Key {
    if key.0 != meeting_id { identical(db.decisions.row(key), old db.decisions.row(key)) }
  }

  claim if is_sound(old db) { is_sound(db) }

  for id in ids {
    invariant identical(db, State { ..old db, decisions: db.decisions })
    invariant every key: Key {
      if key.0 != meeting_id { identical(db.decisions.row(key), old db.decisions.row(key)) }
    }

    invariant if is_sound(old db) { is_sound(db) }

    rule_on(edit db, clerk, (meeting_id, id), ruling)
  }
}

fn rule_on(edit db: State, clerk: Staff, key: Key, ruling: Ruling) {
  stored =
    db.requests.get(key) else fail calls.not_found("One of those requests has been withdrawn.")
  if db.decisions.has(key) {
    fail calls.invalid("One of those requests has already been settled.")
  }

  disputed = access.as_clerk(clerk, stored).change.passage
  if ruling is :taken_up(change) and change.passage.paragraph != disputed.paragraph {
    fail calls.invalid("One of those requests is about a different paragraph.")
  }

  db.decisions.insert(key, Private(stored.owner, Decision { ruling }))
}

// This undoes the ruling on one request. A wording that answered it stays recommended.
export mutation reopen(clerk: Staff, edit db: State, meeting_id: Text, seen: Seen<Memory>) {
  _ = access.in_review(db, meeting_id)
  key: Key = (meeting_id, seen.value.id)
  saved =
    review.memory(db, clerk, key) else fail calls.not_found("That request has been withdrawn.")
  seen.check_unchanged(saved)
  db.decisions.remove(key)
}

// This also reopens the requests that the wording answered.
export mutation take_back(clerk: Staff, edit db: State, meeting_id: Text, seen: Seen<Recommended>) {
  _ = access.in_review(db, meeting_id)
  all_recommended = review.recommended(db, clerk, meeting_id)
  saved = all_recommended.first_where(it => it.id == seen.value.id)
    else fail calls.not_found("That wording has already been taken back.")
  seen.check_unchanged(saved)

  reopen_answered_by(edit db, clerk, meeting_id, saved.change)
  db.recommendations.remove((meeting_id, saved.id))
}

fn reopen_answered_by(edit db: State, clerk: Staff, meeting_id: Text, change: Change) {
  claim identical(db, State { ..old db, decisions: db.decisions })
  claim every key: Key {
    if key.0 == meeting_id and ruling_at(old db, key) == some(Ruling.taken_up(change)) {
      db.decisions.row(key) is none
    } else {
      identical(db.decisions.row(key), old db.decisions.row(key))
    }
  }

  answer = Ruling.taken_up(change)
  keys = db.decisions.all().under(meeting_id).keys()
  for at, key in keys {
    invariant identical(db, State { ..old db, decisions: db.decisions })
    invariant every other: Key {
      if keys[..at].has(other) and ruling_at(old db, other) == some(answer) {
        db.decisions.row(other) is none
      } else {
        identical(db.decisions.row(other), old db.decisions.row(other))
      }
    }

    if db.decisions.get(key) is some(stored) and access.as_clerk(clerk, stored).ruling == answer {
      db.decisions.remove(key)
    }
  }
}

export mutation add_note(
  _: Staff,
  edit db: State,
  edit tx: Tx,
  meeting_id: Text,
  passage: Passage,
  text: NoteText,
) {
  _ = words_at(access.published(db, meeting_id).draft, passage)
  db.notes.insert((meeting_id, tx.new_id()), access.for_the_clerk(Note { passage, text }))
}

export mutation remove_note(_: Staff, edit db: State, meeting_id: Text, id: Text) {
  db.notes.remove((meeting_id, id))
}
