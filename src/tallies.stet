// Each of the clerk's entries opens a meeting's tally, edits its lines, and saves it.
import calls
import server/backend { Staff }
import ../share/tally { Tally }
import ./access
import ./meeting { Meeting }
import ./soundness { is_sound }
import ./state { State }
import ./terms { is_vote_due, tally_at }

// What the clerk's screen shows. It has no lines unless a sheet is out.
pub fn shown(db: State, clerk: Staff, id: Text) -> Tally {
  claim if tally_at(db, id) is some(saved) { succeeds and result == saved }

  of(db, clerk, id, access.published(db, id))
}

// The same, for a caller that has already read the meeting.
pub fn of(db: State, clerk: Staff, id: Text, meeting: Meeting) -> Tally {
  proved require identical(db.meetings.row(id), some(meeting))
  claim if meeting.stage is :issued(_) {
    tally_at(db, id) == some(result)
      and is_for(result, meeting)
      and if is_sound(db) { fits_draft(result, meeting) }
  }

  :issued(sheet) = meeting.stage else return Tally { edition: meeting.editions }
  Tally(meeting.editions, sheet, access.saved_tally(db, clerk, id))
}

// The same, but it's refused unless entries can be made now.
pub fn open(db: State, clerk: Staff, id: Text, now: Moment) -> Tally {
  claim succeeds == (tally_at(db, id) is not none and is_vote_due(db, id, now))
  claim if succeeds {
    db.meetings.row(id) is some(meeting)
      and tally_at(db, id) == some(result)
      and is_for(result, meeting)
      and if is_sound(db) { fits_draft(result, meeting) }
  }

  of(db, clerk, id, access.due_for_the_vote(db, id, now))
}

pub fn save(edit db: State, clerk: Staff, id: Text, tally: Tally) {
  proved require db.meetings.row(id) is some(meeting) and is_for(tally, meeting)
  claim identical(db, State { ..old db, tallies: db.tallies })
  claim db.tallies.differs_only_at(old db.tallies, id) and db.tallies.row(id) is not none
  claim shown(db, clerk, id) == tally
  claim if is_sound(old db)
      and db.meetings.row(id) is some(meeting)
      and fits_draft(tally, meeting) {
    is_sound(db)
  }

  db.tallies.put(id, access.for_the_clerk(tally.to_save()))
}

pub spec fn is_for(tally: Tally, meeting: Meeting) -> Bool {
  meeting.stage is :issued(sheet) and tally.follows(meeting.editions, sheet)
}

pub spec fn fits_draft(tally: Tally, meeting: Meeting) -> Bool {
  every line in tally.lines { line.change.passage.lies_in(meeting.draft) }
}

// An entry finds its amendment by id, since a number can pass from one amendment to another.
pub fn position_in(tally: Tally, id: Str) -> Size {
  tally.lines.find_where(it => it.id == id)
    else fail calls.not_found("That amendment has been removed, or its sheet replaced.")
}
