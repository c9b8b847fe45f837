// The words that claims use for the saved data. None of this is ever run.
import server/private_rows { Private }
import ../share/amending { Change }
import ../share/floor { FloorVote }
import ../share/paragraphs { Paragraph, Passage }
import ../share/tally { Line, SavedTally, Tally }
import ./calendar
import ./correction { Ruling }
import ./meeting { Stage }
import ./state { Key, State }

// A claim may look inside any row, since it never runs.
pub spec fn inside<T>(stored: Private<T>) -> T {
  stored.read(private_rows.read_as(stored.owner)) else never
}

pub spec fn on_sheet(stage: Stage) -> [Change] {
  match stage {
    :in_review => []
    :issued(changes) => changes
    :approved(votes) => votes.map(vote => vote.change)
  }
}

// No two amendments that carried touch the same words, wherever they came from.
pub spec fn record_is_clash_free(stage: Stage, floor: [FloorVote]) -> Bool {
  :approved(sheet) = stage else return true
  votes = sheet + floor.map(it => it.vote)
  every later in 0..votes.size {
    every earlier in 0..later {
      if votes[earlier].outcome is :carried and votes[later].outcome is :carried {
        not votes[earlier].change.passage.touches(votes[later].change.passage)
      }
    }
  }
}

pub spec fn wording_at(db: State, key: Key) -> Change? {
  if db.recommendations.row(key) is some(row) { some(inside(row).change) } else { none }
}

pub spec fn ruling_at(db: State, key: Key) -> Ruling? {
  if db.decisions.row(key) is some(row) { some(inside(row).ruling) } else { none }
}

pub spec fn is_recommended(db: State, meeting_id: Text, change: Change) -> Bool {
  any key: Key { key.0 == meeting_id and wording_at(db, key) == some(change) }
}

pub spec fn fits(db: State, meeting_id: Text, passage: Passage) -> Bool {
  db.meetings.row(meeting_id) is some(meeting) and passage.lies_in(meeting.draft)
}

pub spec fn stage_of(db: State, meeting_id: Text) -> Stage? { db.meetings.row(meeting_id)?.stage }

pub spec fn changes_only_meeting(before: State, after: State, meeting_id: Text) -> Bool {
  identical(after, State { ..before, meetings: after.meetings })
    and after.meetings.differs_only_at(before.meetings, meeting_id)
}

// The passage is in the draft, and the wording isn't what it already says.
pub spec fn is_a_correction(draft: [Paragraph], passage: Passage, insert: [Text]) -> Bool {
  passage.lies_in(draft) and insert != draft[passage.paragraph].words[passage.start..passage.end]
}

pub spec fn saved_tally_at(db: State, meeting_id: Text) -> SavedTally {
  if db.tallies.row(meeting_id) is some(row) { inside(row) } else { SavedTally {} }
}

// What the clerk's screen shows, if a sheet is out.
pub spec fn tally_at(db: State, meeting_id: Text) -> Tally? {
  meeting = try db.meetings.row(meeting_id)
  :issued(sheet) = meeting.stage else return none
  Tally(meeting.editions, sheet, saved_tally_at(db, meeting_id))
}

pub spec fn is_vote_due(db: State, meeting_id: Text, now: Moment) -> Bool {
  db.meetings.row(meeting_id) is some(meeting) and meeting.timetable.vote_on <= calendar.today(now)
}

// Where the line is in the tally, if it's there just as the clerk saw it.
pub spec fn place_of(tally: Tally, seen: Line) -> Size? {
  at = try tally.lines.find_where(it => it.id == seen.id)
  if tally.lines[at] == seen { some(at) } else { none }
}

// The same as `record_is_clash_free`, for results that aren't approved yet.
pub spec fn tally_is_clash_free(lines: [Line]) -> Bool {
  every later in 0..lines.size {
    every earlier in 0..later {
      if lines[earlier].is_carried() and lines[later].is_carried() {
        not lines[earlier].change.passage.touches(lines[later].change.passage)
      }
    }
  }
}

// An entry changes that meeting's tally, to `now`, and nothing else. It never lets two rivals
// carry.
pub spec fn is_an_entry(before: State, after: State, meeting_id: Text, now: Tally) -> Bool {
  identical(after, State { ..before, tallies: after.tallies })
    and after.tallies.differs_only_at(before.tallies, meeting_id)
    and tally_at(before, meeting_id) is some(was)
    and if tally_is_clash_free(was.lines) { tally_is_clash_free(now.lines) }
}

pub spec fn replaces_just(was: Tally, now: Tally, at: Int, line: Line) -> Bool {
  now.lines.size == was.lines.size and every other in 0..was.lines.size {
    now.lines[other] == if other == at { line } else { was.lines[other] }
  }
}

// That meeting's tally is gone, and nothing else has changed but the meeting.
pub spec fn drops_only_tally(before: State, after: State, meeting_id: Text) -> Bool {
  changes_only_meeting(State { ..before, tallies: after.tallies }, after, meeting_id)
    and after.tallies.row(meeting_id) is none
    and after.tallies.differs_only_at(before.tallies, meeting_id)
}
