// Who may see and do what. An export that takes `Staff` is for the clerk alone, and these are the
// only ways to look inside a private row.
import calls
import server/backend { Staff }
import server/private_rows { Private }
import ./meeting { Meeting }
import ./state { State }

// The owner of the rows that no resident may see. No account has this id.
const clerks_office = "the clerk's office"

pub fn for_the_clerk<T>(take row: T) -> Private<T> { Private(clerks_office, row) }

// The clerk may read any row. Only the server can make a `Staff`, so having one is the test.
pub fn as_clerk<T>(_clerk: Staff, stored: Private<T>) -> read T {
  from stored

  stored.read(private_rows.read_as(stored.owner)) else panic("a row's owner can read it")
}

// Anyone may read a meeting's published record.
pub fn published(db: State, id: Str) -> Meeting {
  db.meetings.get(id) else fail calls.not_found("There are no published minutes at this address.")
}
