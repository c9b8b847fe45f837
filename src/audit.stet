// Tests that rows are sound when no proof covers them, as when another release saved them.
import server/private_rows { Private }
import ../share/amending { Change }
import ../share/paragraphs { Passage }
import ./soundness
import ./state { Key, State }
import ./terms { wording_at }

pub fn passages_fit(db: State) -> Bool {
  claim result == soundness.passages_fit(db)

  requests_fit(db) and wordings_fit(db) and notes_fit(db) and sheets_fit(db) and tallies_fit(db)
}

fn requests_fit(db: State) -> Bool {
  claim result == soundness.requests_fit(db)

  for row in db.requests.all() {
    if not fits(db, row.key().0, opened(row.value()).change.passage) { return false }
  }

  true
}

fn wordings_fit(db: State) -> Bool {
  claim result == soundness.wordings_fit(db)

  for row in db.recommendations.all() {
    if not fits(db, row.key().0, opened(row.value()).change.passage) { return false }
  }

  true
}

fn notes_fit(db: State) -> Bool {
  claim result == soundness.notes_fit(db)

  for row in db.notes.all() {
    if not fits(db, row.key().0, opened(row.value()).passage) { return false }
  }

  true
}

fn sheets_fit(db: State) -> Bool {
  claim result == soundness.sheets_fit(db)

  for row in db.meetings.all() {
    meeting = row.value()
    if not meeting.stage.changes().all(it => it.passage.lies_in(meeting.draft)) { return false }
    if not meeting.floor.all(it => it.vote.change.passage.lies_in(meeting.draft)) { return false }
  }

  true
}

fn tallies_fit(db: State) -> Bool {
  claim result == soundness.tallies_fit(db)

  for row in db.tallies.all() {
    if not opened(row.value()).floor.all(it => fits(db, row.key(), it.change.passage)) {
      return false
    }
  }

  true
}

fn fits(db: State, meeting_id: Text, passage: Passage) -> Bool {
  claim result == terms.fits(db, meeting_id, passage)

  db.meetings.read(meeting_id, meeting => passage.lies_in(meeting.draft)) else false
}

pub fn rulings_agree(db: State) -> Bool {
  claim result == soundness.rulings_agree(db)

  rulings_are_backed(db)
    and wordings_differ(db)
    and wordings_are_on_sheets(db)
    and sheets_are_recommended(db)
}

fn rulings_are_backed(db: State) -> Bool {
  claim result == soundness.rulings_are_backed(db)

  for row in db.decisions.all() {
    (key, stored) = (row.key(), row.value())
    request = db.requests.get(key) else return false
    if request.owner != stored.owner { return false }
    if opened(stored).ruling is :taken_up(change) and key_of(db, key.0, change) is none {
      return false
    }
  }

  true
}

fn wordings_differ(db: State) -> Bool {
  claim result == soundness.wordings_differ(db)

  for row in db.recommendations.all() {
    key = row.key()
    if key_of(db, key.0, opened(row.value()).change, other_than: key) is not none { return false }
  }

  true
}

fn wordings_are_on_sheets(db: State) -> Bool {
  claim result == soundness.wordings_are_on_sheets(db)

  for row in db.recommendations.all() {
    stage = db.meetings.read(row.key().0, meeting => copy meeting.stage) else continue
    if stage is not :in_review and not stage.changes().has(opened(row.value()).change) {
      return false
    }
  }

  true
}

fn sheets_are_recommended(db: State) -> Bool {
  claim result == soundness.sheets_are_recommended(db)

  for row in db.meetings.all() {
    for change in row.value().stage.changes() {
      if key_of(db, row.key(), change) is none { return false }
    }
  }

  true
}

// Finds a recommendation of this change.
fn key_of(db: State, meeting_id: Text, change: Change, other_than: Key? = none) -> Key? {
  claim if result is some(key) {
    key.0 == meeting_id and wording_at(db, key) == some(change) and other_than != some(key)
  } else {
    every key: Key {
      if key.0 == meeting_id and wording_at(db, key) == some(change) { other_than == some(key) }
    }
  }

  for row in db.recommendations.all().under(meeting_id) {
    if opened(row.value()).change == change and other_than != some(row.key()) { return row.key() }
  }

  none
}

// main.stet lets only `State.invariants` get here.
fn opened<T: Copy>(stored: Private<T>) -> T {
  stored.read(private_rows.read_as(stored.owner)) else panic("a row's owner can read it")
}
