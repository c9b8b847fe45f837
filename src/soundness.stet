// How the saved rows agree with one another. `State.invariants` has a proof that every change keeps
// them sound, and audits the rows that a new release starts with.
import server/private_rows { Private }
import ../share/amending { Change }
import ../share/paragraphs { Passage }
import ./meeting { Meeting, Stage }
import ./state { Key, State }

pub spec fn is_sound(db: State) -> Bool { passages_fit(db) }

pub proof fn a_new_server_is_sound() { claim is_sound(State {}) }

// A claim may look inside any row, since it never runs.
pub spec fn inside<T>(stored: Private<T>) -> T {
  stored.read(private_rows.read_as(stored.owner)) else never
}

pub spec fn on_sheet(stage: Stage) -> [Change] {
  match stage {
    :in_review => []
    :issued(changes) => changes
    :approved(votes) => votes.map(vote => vote.change)
  }
}

// ## Every saved passage lies in its published draft

pub spec fn passages_fit(db: State) -> Bool {
  requests_fit(db) and wordings_fit(db) and notes_fit(db) and sheets_fit(db)
}

pub spec fn fits(db: State, meeting_id: Text, passage: Passage) -> Bool {
  db.meetings.row(meeting_id) is some(meeting) and passage.lies_in(meeting.draft)
}

pub spec fn requests_fit(db: State) -> Bool {
  every key: Key {
    if db.requests.row(key) is some(row) { fits(db, key.0, inside(row).change.passage) }
  }
}

pub spec fn wordings_fit(db: State) -> Bool {
  every key: Key {
    if db.recommendations.row(key) is some(row) { fits(db, key.0, inside(row).change.passage) }
  }
}

pub spec fn notes_fit(db: State) -> Bool {
  every key: Key {
    if db.notes.row(key) is some(row) { fits(db, key.0, inside(row).passage) }
  }
}

pub spec fn sheets_fit(db: State) -> Bool {
  every id: Text {
    if db.meetings.row(id) is some(meeting) { sheet_fits(meeting) }
  }
}

pub spec fn sheet_fits(meeting: Meeting) -> Bool {
  every change in on_sheet(meeting.stage) { change.passage.lies_in(meeting.draft) }
}
