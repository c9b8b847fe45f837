// Who may see and do what. An export that takes `Staff` is for the clerk alone, and these are the
// only ways to look inside a private row.
import calls
import server/backend { Staff, User }
import server/members { Members }
import server/private_rows { Private }
import ../share/tally { SavedTally }
import ./calendar
import ./correction { Request, Ruling }
import ./meeting { Meeting }
import ./state { Key, State }
import ./terms { inside, ruling_at, saved_tally_at, stage_of }

// The owner of the rows that no resident may see. No account has this id.
const clerks_office = "the clerk's office"

pub fn for_the_clerk<T>(take row: T) -> Private<T> { Private(clerks_office, row) }

// The clerk may read any row. Only the server can make a `Staff`, so having one is the test.
pub fn as_clerk<T>(_clerk: Staff, stored: Private<T>) -> read T {
  from stored

  stored.read(private_rows.read_as(stored.owner)) else panic("a row's owner can read it")
}

// An address is as private as a name. One that isn't confirmed may be someone else's.
pub fn confirmed_address(_clerk: Staff, accounts: Members, user_id: Str) -> Text? {
  member = try accounts.get(user_id)
  if member.unconfirmed { none } else { member.name }
}

// Returns none if the row is someone else's.
pub fn own<T>(user: User, stored: Private<T>) -> read T? {
  from stored

  claim (result is not none) == (stored.owner == user.id)

  stored.read(private_rows.read_as(user.id))
}

// Anyone may read a meeting's published record.
pub fn published(db: State, id: Str) -> Meeting {
  db.meetings.get(id) else fail calls.not_found("There are no published minutes at this address.")
}

pub fn unapproved(db: State, id: Str) -> Meeting {
  meeting = published(db, id)
  if meeting.stage is :approved(_) {
    fail calls.invalid("These minutes have been approved, and are closed to change.")
  }

  meeting
}

// Requests and rulings can only change during the review.
pub fn in_review(db: State, id: Str) -> Meeting {
  meeting = unapproved(db, id)
  if meeting.stage is not :in_review {
    fail calls.invalid("The amendment sheet for these minutes has already been issued.")
  }

  meeting
}

// Returns a meeting whose sheet is out.
pub fn issued(db: State, id: Str) -> Meeting {
  meeting = unapproved(db, id)
  if meeting.stage is not :issued(_) {
    fail calls.invalid("No amendment sheet is out for these minutes.")
  }

  meeting
}

// The same, from the day of the vote. Only then can results be changed or approved.
pub fn due_for_the_vote(db: State, id: Str, now: Moment) -> Meeting {
  meeting = issued(db, id)
  if calendar.today(now) < meeting.timetable.vote_on {
    fail calls.invalid("The day of the vote hasn't come. If it was moved, change the dates first.")
  }

  meeting
}

// There's no row until something has been entered.
pub fn saved_tally(db: State, clerk: Staff, id: Str) -> SavedTally {
  claim identical(result, saved_tally_at(db, id))

  stored = db.tallies.get(id) else return SavedTally {}
  as_clerk(clerk, stored)
}

// Someone else's request gets the same answer as one that doesn't exist.
pub fn own_request(db: State, user: User, meeting_id: Str, id: Str) -> Request {
  if db.requests.get((meeting_id, id)) is some(stored) and own(user, stored) is some(request) {
    return request
  }

  fail calls.not_found("You have no such request. It may have been withdrawn already.")
}

// A request, with as much of its ruling as its sender may know. standing.stet turns it into the
// `OwnRequest` that their page is sent.
pub data SentRequest { meeting_id: Text, id: Text, request: Request, ruling: Ruling? }

// All that a resident may learn from the private tables.
pub fn sent_by(db: State, user: User) -> List<SentRequest> {
  claim are_sent_by(result, db, user.id)

  own_keys(db, user).map(key => sent_request(db, user, key))
}

pub spec fn are_sent_by(all_sent: [SentRequest], db: State, owner: Text) -> Bool {
  are_theirs = every it in all_sent {
    sent_request_at(db, owner, (it.meeting_id, it.id)) == some(it)
  }

  are_all = every key: Key {
    if sent_request_at(db, owner, key) is some(sent) { all_sent.has(sent) }
  }

  are_theirs
    and are_all
    and all_sent.strictly_sorted((a, b) => (a.meeting_id, a.id) < (b.meeting_id, b.id))
}

// A resident learns of a ruling only once the sheet has been issued.
pub spec fn sent_request_at(db: State, owner: Text, key: Key) -> SentRequest? {
  row = try db.requests.row(key)
  if row.owner != owner { return none }
  is_told = stage_of(db, key.0) is some(:issued(_) | :approved(_))
    and db.decisions.row(key)?.owner == some(owner)
  ruling = if is_told { ruling_at(db, key) } else { none }
  SentRequest { meeting_id: key.0, id: key.1, request: inside(row), ruling }
}

fn own_keys(db: State, user: User) -> List<Key> {
  claim every key in result { db.requests.row(key)?.owner == some(user.id) }
  claim every key: Key {
    if db.requests.row(key)?.owner == some(user.id) { result.has(key) }
  }

  claim result.strictly_sorted((a, b) => a < b)

  db.requests.all_with_key(it => it.sender, user.id).keys()
}

fn sent_request(db: State, user: User, key: Key) -> SentRequest {
  claim sent_request_at(db, user.id, key) == some(result)

  stored = db.requests.get(key) else panic("the key came from the table")
  request = own(user, stored) else panic("the key came from the index of senders")
  SentRequest { meeting_id: key.0, id: key.1, request, ruling: own_ruling(db, user, key) }
}

fn own_ruling(db: State, user: User, key: Key) -> Ruling? {
  if not db.is_past_review(key.0) { return none }
  stored = try db.decisions.get(key)
  own(user, stored)?.ruling
}
