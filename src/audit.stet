// Tests that rows are sound when no proof covers them, as when another release saved them.
import server/private_rows { Private }
import ../share/paragraphs { Passage }
import ./soundness
import ./state { State }

pub fn passages_fit(db: State) -> Bool {
  claim result == soundness.passages_fit(db)

  requests_fit(db) and wordings_fit(db) and notes_fit(db) and sheets_fit(db)
}

fn requests_fit(db: State) -> Bool {
  claim result == soundness.requests_fit(db)

  for row in db.requests.all() {
    if not fits(db, row.key().0, opened(row.value()).change.passage) { return false }
  }

  true
}

fn wordings_fit(db: State) -> Bool {
  claim result == soundness.wordings_fit(db)

  for row in db.recommendations.all() {
    if not fits(db, row.key().0, opened(row.value()).change.passage) { return false }
  }

  true
}

fn notes_fit(db: State) -> Bool {
  claim result == soundness.notes_fit(db)

  for row in db.notes.all() {
    if not fits(db, row.key().0, opened(row.value()).passage) { return false }
  }

  true
}

fn sheets_fit(db: State) -> Bool {
  claim result == soundness.sheets_fit(db)

  for row in db.meetings.all() {
    meeting = row.value()
    if not meeting.stage.changes().all(it => it.passage.lies_in(meeting.draft)) { return false }
  }

  true
}

fn fits(db: State, meeting_id: Text, passage: Passage) -> Bool {
  claim result == soundness.fits(db, meeting_id, passage)

  db.meetings.read(meeting_id, meeting => passage.lies_in(meeting.draft)) else false
}

// main.stet lets only `State.invariants` get here.
fn opened<T: Copy>(stored: Private<T>) -> T {
  stored.read(private_rows.read_as(stored.owner)) else panic("a row's owner can read it")
}
