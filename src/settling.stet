// The clerk recommends wordings, declines requests and keeps notes.
import calls { Seen }
import server/backend { Staff, Tx }
import server/private_rows { Private }
import ../share/amending { Change }
import ../share/paragraphs { Passage, words_in }
import ./access
import ./correction {
  Decision, Note, NoteText, Reason, Recommendation, Ruling, Wording, checked_change, words_at,
}
import ./review { Memory, Recommended }
import ./soundness { is_sound }
import ./state { Key, State }
import ./terms { fits, inside, is_a_correction, is_recommended, ruling_at, stage_of, wording_at }

// One wording can answer several requests, or none if the clerk has found the mistake herself.
export mutation recommend(
  clerk: Staff,
  edit db: State,
  edit tx: Tx,
  meeting_id: Text,
  request_ids: List<Text>,
  passage: Passage,
  wording: Wording,
) {
  spec answer = Change { passage, insert: words_in(wording) }
  claim succeeds
    == (old db.meetings.row(meeting_id) is some(meeting)
      and meeting.stage is :in_review
      and is_a_correction(meeting.draft, passage, answer.insert)
      and can_all_get(old db, meeting_id, request_ids, :taken_up(answer)))
  claim if succeeds {
    rules_on_just(old db, db, meeting_id, request_ids, :taken_up(answer))
  }

  // That wording is recommended, and no other comes or goes.
  claim if succeeds {
    is_recommended(db, meeting_id, answer) and every key: Key {
      wording_at(db, key) == wording_at(old db, key)
        or (key.0 == meeting_id
          and wording_at(old db, key) is none
          and wording_at(db, key) == some(answer))
    }
  }

  change = checked_change(access.in_review(db, meeting_id).draft, passage, wording)
  add_wording(edit db, clerk, (meeting_id, tx.new_id()), change)
  rule_on_all(edit db, clerk, meeting_id, request_ids, :taken_up(change))
}

// This does nothing if the change is already recommended for those minutes.
pub fn add_wording(edit db: State, clerk: Staff, key: Key, change: Change) {
  proved require db.meetings.row(key.0)?.stage is some(:in_review)
    and fits(db, key.0, change.passage)
  claim identical(db, State { ..old db, recommendations: db.recommendations })
  claim is_recommended(db, key.0, change)
  claim every other: Key {
    wording_at(db, other) == wording_at(old db, other)
      or (other == key and wording_at(old db, key) is none and wording_at(db, key) == some(change))
  }

  claim if is_sound(old db) { is_sound(db) }

  if review.recommended(db, clerk, key.0).any(it => it.change == change) { return }
  db.recommendations.insert(key, access.for_the_clerk(Recommendation { change }))
}

export mutation decline(
  clerk: Staff,
  edit db: State,
  meeting_id: Text,
  request_ids: List<Text>,
  reason: Reason,
) {
  claim succeeds
    == (stage_of(old db, meeting_id) is some(:in_review)
      and request_ids.size > 0
      and can_all_get(old db, meeting_id, request_ids, :declined(reason)))
  claim if succeeds {
    rules_on_just(old db, db, meeting_id, request_ids, :declined(reason))
  }

  _ = access.in_review(db, meeting_id)
  if request_ids.is_empty() {
    fail calls.invalid("Tick the requests that you're declining.")
  }

  rule_on_all(edit db, clerk, meeting_id, request_ids, :declined(reason))
}

// Each is named once, and is waiting. A wording can only answer requests about its own paragraph.
spec fn can_all_get(db: State, meeting_id: Text, ids: [Text], ruling: Ruling) -> Bool {
  ids.all_distinct(id => id) and every id in ids { can_get(db, (meeting_id, id), ruling) }
}

spec fn can_get(db: State, key: Key, ruling: Ruling) -> Bool {
  db.requests.row(key) is some(row)
    and db.decisions.row(key) is none
    and if ruling is :taken_up(it) { it.passage.paragraph == inside(row).change.passage.paragraph }
}

spec fn rules_on_just(
  before: State,
  after: State,
  meeting_id: Text,
  ids: [Text],
  ruling: Ruling,
) -> Bool {
  every key: Key {
    if key.0 == meeting_id and ids.has(key.1) {
      ruling_at(after, key) == some(ruling)
    } else {
      identical(after.decisions.row(key), before.decisions.row(key))
    }
  }
}

fn rule_on_all(edit db: State, clerk: Staff, meeting_id: Text, ids: [Text], ruling: Ruling) {
  proved require if ruling is :taken_up(change) { is_recommended(db, meeting_id, change) }
  claim succeeds == can_all_get(old db, meeting_id, ids, ruling)
  claim identical(db, State { ..old db, decisions: db.decisions })
  claim if succeeds { rules_on_just(old db, db, meeting_id, ids, ruling) }
  claim if is_sound(old db) { is_sound(db) }

  for at, id in ids {
    invariant can_all_get(old db, meeting_id, ids[..at], ruling)
    invariant rules_on_just(old db, db, meeting_id, ids[..at], ruling)
    invariant if is_sound(old db) { is_sound(db) }

    rule_on(edit db, clerk, (meeting_id, id), ruling)
  }
}

fn rule_on(edit db: State, clerk: Staff, key: Key, ruling: Ruling) {
  stored =
    db.requests.get(key) else fail calls.not_found("One of those requests has been withdrawn.")
  if db.decisions.has(key) {
    fail calls.invalid("One of those requests has already been settled.")
  }

  disputed = access.as_clerk(clerk, stored).change.passage
  if ruling is :taken_up(change) and change.passage.paragraph != disputed.paragraph {
    fail calls.invalid("One of those requests is about a different paragraph.")
  }

  db.decisions.insert(key, Private(stored.owner, Decision { ruling }))
}

// This undoes the ruling on one request. A wording that answered it stays recommended.
export mutation reopen(
  clerk: Staff,
  edit db: State,
  edit tx: Tx,
  meeting_id: Text,
  seen: Seen<Memory>,
) {
  spec reopened = (meeting_id, seen.value.id)
  claim succeeds
    == (stage_of(old db, meeting_id) is some(:in_review)
      and review.memory(old db, old tx.members, clerk, reopened) == some(seen.value))
  claim if succeeds {
    identical(db, State { ..old db, decisions: db.decisions })
      and db.decisions.row(reopened) is none
      and db.decisions.differs_only_at(old db.decisions, reopened)
  }

  _ = access.in_review(db, meeting_id)
  key: Key = (meeting_id, seen.value.id)
  saved = review.memory(db, tx.members, clerk, key)
    else fail calls.not_found("That request has been withdrawn.")
  seen.check_unchanged(saved)
  db.decisions.remove(key)
}

// This also reopens the requests that the wording answered.
export mutation take_back(clerk: Staff, edit db: State, meeting_id: Text, seen: Seen<Recommended>) {
  spec taken_back = (meeting_id, seen.value.id)
  claim if succeeds {
    db.recommendations.row(taken_back) is none
      and db.recommendations.differs_only_at(old db.recommendations, taken_back)
      and reopens_just(old db, db, meeting_id, seen.value.change)
  }

  _ = access.in_review(db, meeting_id)
  all_recommended = review.recommended(db, clerk, meeting_id)
  saved = all_recommended.first_where(it => it.id == seen.value.id)
    else fail calls.not_found("That wording has already been taken back.")
  seen.check_unchanged(saved)

  reopen_answered_by(edit db, clerk, meeting_id, saved.change)
  db.recommendations.remove((meeting_id, saved.id))
}

spec fn reopens_just(before: State, after: State, meeting_id: Text, change: Change) -> Bool {
  every key: Key {
    if key.0 == meeting_id and ruling_at(before, key) == some(Ruling.taken_up(change)) {
      after.decisions.row(key) is none
    } else {
      identical(after.decisions.row(key), before.decisions.row(key))
    }
  }
}

fn reopen_answered_by(edit db: State, clerk: Staff, meeting_id: Text, change: Change) {
  claim identical(db, State { ..old db, decisions: db.decisions })
  claim reopens_just(old db, db, meeting_id, change)

  answer = Ruling.taken_up(change)
  keys = db.decisions.all().under(meeting_id).keys()
  for at, key in keys {
    invariant identical(db, State { ..old db, decisions: db.decisions })
    invariant every other: Key {
      if keys[..at].has(other) and ruling_at(old db, other) == some(answer) {
        db.decisions.row(other) is none
      } else {
        identical(db.decisions.row(other), old db.decisions.row(other))
      }
    }

    if db.decisions.get(key) is some(stored) and access.as_clerk(clerk, stored).ruling == answer {
      db.decisions.remove(key)
    }
  }
}

export mutation add_note(
  _: Staff,
  edit db: State,
  edit tx: Tx,
  meeting_id: Text,
  passage: Passage,
  text: NoteText,
) {
  _ = words_at(access.published(db, meeting_id).draft, passage)
  db.notes.insert((meeting_id, tx.new_id()), access.for_the_clerk(Note { passage, text }))
}

export mutation remove_note(_: Staff, edit db: State, meeting_id: Text, id: Text) {
  db.notes.remove((meeting_id, id))
}
