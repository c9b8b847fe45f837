// Who may see and do what. An export that takes `Staff` is for the clerk alone, and these are the
// only ways to look inside a private row.
import calls
import server/backend { Staff, User }
import server/private_rows { Private }
import ../share/amending { Change }
import ./correction { Request, Ruling }
import ./meeting { Meeting }
import ./state { Key, State }

// The owner of the rows that no resident may see. No account has this id.
const clerks_office = "the clerk's office"

pub fn for_the_clerk<T>(take row: T) -> Private<T> { Private(clerks_office, row) }

// The clerk may read any row. Only the server can make a `Staff`, so having one is the test.
pub fn as_clerk<T>(_clerk: Staff, stored: Private<T>) -> read T {
  from stored

  stored.read(private_rows.read_as(stored.owner)) else panic("a row's owner can read it")
}

// Returns none if the row is someone else's.
pub fn own<T>(user: User, stored: Private<T>) -> read T? {
  from stored

  claim (result is not none) == (stored.owner == user.id)

  stored.read(private_rows.read_as(user.id))
}

// Anyone may read a meeting's published record.
pub fn published(db: State, id: Str) -> Meeting {
  db.meetings.get(id) else fail calls.not_found("There are no published minutes at this address.")
}

pub fn unapproved(db: State, id: Str) -> Meeting {
  meeting = published(db, id)
  if meeting.stage is :approved(_) {
    fail calls.invalid("These minutes have been approved, and are closed to change.")
  }

  meeting
}

// Requests and rulings can only change during the review.
pub fn in_review(db: State, id: Str) -> Meeting {
  meeting = unapproved(db, id)
  if meeting.stage is not :in_review {
    fail calls.invalid("The amendment sheet for these minutes has already been issued.")
  }

  meeting
}

// Returns a meeting whose sheet is out, and the changes on that.
pub fn issued(db: State, id: Str) -> (Meeting, List<Change>) {
  meeting = unapproved(db, id)
  :issued(changes) =
    meeting.stage else fail calls.invalid("No amendment sheet is out for these minutes.")
  (meeting, changes)
}

// Someone else's request gets the same answer as one that doesn't exist.
pub fn own_request(db: State, user: User, meeting_id: Str, id: Str) -> Request {
  if db.requests.get((meeting_id, id)) is some(stored) and own(user, stored) is some(request) {
    return request
  }

  fail calls.not_found("You have no such request. It may have been withdrawn already.")
}

// Each request comes with its id.
pub fn own_requests(db: State, user: User, meeting_id: Str) -> List<(Text, Request)> {
  keys = db.requests.all_with_key(it => it.sender, user.id).keys()
  keys
    .filter(key => key.0 == meeting_id)
    .map(((_, id)) => (id, own_request(db, user, meeting_id, id)))
}

pub fn meetings_asked_about(db: State, user: User) -> List<Text> {
  keys = db.requests.all_with_key(it => it.sender, user.id).keys()
  Set.of(keys.map(key => key.0)).keys()
}

// A resident learns of a ruling only once the sheet has been issued.
pub fn own_ruling(db: State, user: User, meeting: Meeting, key: Key) -> Ruling? {
  if meeting.stage is :in_review { return none }
  stored = try db.decisions.get(key)
  own(user, stored)?.ruling
}
