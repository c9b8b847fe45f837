// How the saved rows agree with one another. `State.invariants` has a proof that every change keeps
// them sound, and audits the rows that a new release starts with.
import ./meeting { Meeting }
import ./state { Key, State }
import ./terms { fits, inside, is_recommended, on_sheet, wording_at }

pub spec fn is_sound(db: State) -> Bool { passages_fit(db) and rulings_agree(db) }

pub proof fn a_new_server_is_sound() { claim is_sound(State {}) }

// ## Every saved passage lies in its published draft

pub spec fn passages_fit(db: State) -> Bool {
  requests_fit(db) and wordings_fit(db) and notes_fit(db) and sheets_fit(db) and tallies_fit(db)
}

pub spec fn requests_fit(db: State) -> Bool {
  every key: Key {
    if db.requests.row(key) is some(row) { fits(db, key.0, inside(row).change.passage) }
  }
}

pub spec fn wordings_fit(db: State) -> Bool {
  every key: Key {
    if db.recommendations.row(key) is some(row) { fits(db, key.0, inside(row).change.passage) }
  }
}

pub spec fn notes_fit(db: State) -> Bool {
  every key: Key {
    if db.notes.row(key) is some(row) { fits(db, key.0, inside(row).passage) }
  }
}

pub spec fn sheets_fit(db: State) -> Bool {
  every id: Text {
    if db.meetings.row(id) is some(meeting) { sheet_fits(meeting) }
  }
}

pub spec fn sheet_fits(meeting: Meeting) -> Bool {
  (every change in on_sheet(meeting.stage) { change.passage.lies_in(meeting.draft) })
    and every moved in meeting.floor { moved.vote.change.passage.lies_in(meeting.draft) }
}

pub spec fn tallies_fit(db: State) -> Bool {
  every id: Text {
    if db.tallies.row(id) is some(row) {
      every entry in inside(row).floor { fits(db, id, entry.change.passage) }
    }
  }
}

// ## The rulings, the recommended wordings and the sheet agree

pub spec fn rulings_agree(db: State) -> Bool {
  rulings_are_backed(db)
    and wordings_differ(db)
    and wordings_are_on_sheets(db)
    and sheets_are_recommended(db)
}

// A ruling belongs to whoever sent its request, and one that takes it up has a recommended wording.
pub spec fn rulings_are_backed(db: State) -> Bool {
  every key: Key {
    if db.decisions.row(key) is some(row) {
      db.requests.row(key) is some(request)
        and request.owner == row.owner
        and if inside(row).ruling is :taken_up(change) { is_recommended(db, key.0, change) }
    }
  }
}

pub spec fn wordings_differ(db: State) -> Bool {
  every key: Key {
    every other: Key {
      if key.0 == other.0
          and wording_at(db, key) is some(change)
          and wording_at(db, other) == some(change) {
        key == other
      }
    }
  }
}

pub spec fn wordings_are_on_sheets(db: State) -> Bool {
  every key: Key {
    if wording_at(db, key) is some(change) and db.meetings.row(key.0) is some(meeting) {
      meeting.stage is :in_review or on_sheet(meeting.stage).has(change)
    }
  }
}

pub spec fn sheets_are_recommended(db: State) -> Bool {
  every id: Text {
    if db.meetings.row(id) is some(meeting) {
      every change in on_sheet(meeting.stage) { is_recommended(db, id, change) }
    }
  }
}
