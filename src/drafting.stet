// The clerk prepares minutes in private, and then publishes them as a draft.
import calls { Edit, Seen }
import time { Date }
import server/backend { Now, Staff, Tx }
import ../share/dates { long_date }
import ../share/manuscript { paragraphs_of }
import ./access
import ./calendar
import ./meeting { Manuscript, Meeting, Occasion, SavedManuscript, Timetable }
import ./state { State }
import ./terms { changes_only_meeting, inside }

pub data Unpublished { key id: Text, manuscript: Manuscript, saved_at: Moment }

export query list(clerk: Staff, db: State) -> List<Unpublished> {
  db.manuscripts.all().keys().map(id => find(db, clerk, id))
}

export query one(clerk: Staff, db: State, id: Text) -> Unpublished { find(db, clerk, id) }

fn find(db: State, clerk: Staff, id: Str) -> Unpublished {
  stored = db.manuscripts.get(id)
    else fail calls.not_found("Those minutes have been published or discarded.")
  SavedManuscript { manuscript, saved_at } = access.as_clerk(clerk, stored)
  Unpublished { id, manuscript, saved_at }
}

// Unfinished work can always be saved. Its dates and its numbering are checked when it's published.
export mutation add(_: Staff, edit db: State, edit tx: Tx, manuscript: Manuscript) -> Text {
  id = tx.new_id()
  db.manuscripts.insert(id, access.for_the_clerk(SavedManuscript { manuscript, saved_at: tx.now }))
  id
}

export mutation save(
  clerk: Staff,
  edit db: State,
  edit tx: Tx,
  id: Text,
  typed: Edit<Manuscript>,
) -> Manuscript {
  manuscript = typed.over(find(db, clerk, id).manuscript)
  db.manuscripts.put(id, access.for_the_clerk(SavedManuscript { manuscript, saved_at: tx.now }))
  manuscript
}

export mutation discard(clerk: Staff, edit db: State, seen: Seen<Unpublished>) {
  seen.check_unchanged(find(db, clerk, seen.value.id))
  db.manuscripts.remove(seen.value.id)
}

// The published minutes keep the manuscript's id.
export mutation publish(clerk: Staff, edit db: State, edit tx: Tx, seen: Seen<Unpublished>) {
  spec read_over = seen.value.manuscript
  claim succeeds
    == (is_current(old db, seen.value)
      and read_over.occasion.held_on <= calendar.today(old tx.now) <= read_over.timetable.closes_on
      and read_over.timetable.closes_on <= read_over.timetable.vote_on
      and paragraphs_of(read_over.text) succeeds)

  // What's published is what the clerk read over, and it's dated today.
  claim if succeeds {
    db.meetings.row(seen.value.id) == some(Meeting {
      occasion: read_over.occasion,
      timetable: read_over.timetable,
      draft: paragraphs_of(read_over.text),
      stage: :in_review,
      editions: 0,
      published_on: calendar.today(old tx.now),
    })
  }

  saved = find(db, clerk, seen.value.id)
  seen.check_unchanged(saved)
  Manuscript { occasion, timetable, text } = saved.manuscript
  today = calendar.today(tx.now)
  check_order(occasion, none, timetable)
  check_timely(occasion, timetable, today)
  draft = paragraphs_of(text) catch problem { fail calls.invalid(problem.message) }

  db.meetings.insert(saved.id, Meeting { occasion, timetable, draft, published_on: today })
  db.manuscripts.remove(saved.id)
}

spec fn is_current(db: State, seen: Unpublished) -> Bool {
  db.manuscripts.row(seen.id) is some(row)
    and inside(row).manuscript == seen.manuscript
    and inside(row).saved_at == seen.saved_at
}

export mutation reschedule(
  _: Staff,
  edit db: State,
  id: Text,
  typed: Edit<Timetable>,
) -> Timetable {
  // The dates stay in order, and nothing else changes.
  claim if succeeds and old db.meetings.row(id) is some(was) {
    was.occasion.held_on <= result.closes_on <= result.vote_on
      and (if was.published_on is some(day) { day <= result.closes_on })
      and db.meetings.row(id) == some(Meeting { ..was, timetable: result })
      and changes_only_meeting(old db, db, id)
  }

  meeting = access.unapproved(db, id)
  timetable = typed.over(meeting.timetable)
  check_order(meeting.occasion, meeting.published_on, timetable)
  db.meetings.put(id, Meeting { ..meeting, timetable })
  timetable
}

// Whether moving the dates would end requests at once. The page can't tell, since its clock may not
// be the town's. Dates that are out of order are refused here too, so the clerk isn't asked in
// vain.
export query would_end_requests(
  _: Staff,
  db: State,
  now: Now,
  id: Text,
  timetable: Timetable,
) -> Bool {
  meeting = access.unapproved(db, id)
  check_order(meeting.occasion, meeting.published_on, timetable)
  today = calendar.today(now)
  meeting.phase(today) is :open and timetable.closes_on < today
}

fn check_order(occasion: Occasion, published_on: Date?, timetable: Timetable) {
  problem = if timetable.closes_on < occasion.held_on {
    "The last day for requests can't be before the meeting."
  } else if published_on is some(day) and timetable.closes_on < day {
    "The last day for requests can't be before publication."
  } else if timetable.vote_on < timetable.closes_on {
    "The vote can't be before the last day for requests."
  } else {
    return
  }

  day = published_on else fail calls.invalid(problem)
  fail calls.invalid("{problem} The draft was published on {long_date(day)}.")
}

fn check_timely(occasion: Occasion, timetable: Timetable, today: Date) {
  if today < occasion.held_on { fail calls.invalid("That meeting hasn't been held yet.") }
  if timetable.closes_on < today {
    fail calls.invalid("The last day for requests has already passed. Choose a later one.")
  }
}
