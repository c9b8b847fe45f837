// What the clerk sees as she reviews a draft.
import server/backend { Now, Request, Staff }
import server/members { Members }
import ../share/amending { Change }
import ../share/basis { Basis }
import ../share/paragraphs { Passage }
import ./access
import ./account
import ./correction { Ruling }
import ./minutes { Summary }
import ./state { Key, State, database }
import ./terms { wording_at }

pub data Workload { meeting: Summary, requests: Int, unsettled: Int }

// The minutes that aren't approved yet, with the nearest vote first.
export query workloads(_: Staff, db: State, now: Now) -> List<Workload> {
  meetings = db.meetings.all().map(row => row.read(it => Summary(row.key(), it, now)))
  current = meetings.filter(it => it.phase is not :approved).sorted_by(it => it.timetable.vote_on)
  current.map(meeting => Workload {
    meeting,
    requests: db.requests.count_under(meeting.id),
    unsettled: db.count_unsettled(meeting.id),
  })
}

// A request as the clerk reads it, with its sender and any ruling. Her screen calls these
// "memories", as the spec does, and they're sent under that name.
pub data Memory {
  key id: Text,
  name: Text,
  address: Text?,  // The samples' residents have none.
  basis: Basis,
  change: Change,
  explanation: Text,
  ruling: Ruling?,
}

pub data Recommended { key id: Text, change: Change, request_count: Int }
pub data ShownNote { key id: Text, passage: Passage, text: Text }

// All that goes in the margin of one set of minutes.
pub data Margin { memories: List<Memory>, recommended: List<Recommended>, notes: List<ShownNote> }

// The addresses are in the accounts, which a query that takes `db` can't read. So an open page
// follows this one every two seconds, and not at each save.
export query margin(clerk: Staff, request: Request, meeting_id: Text) -> Margin {
  accounts = database.members()
  database.read(request, db => margin_of(db, accounts, clerk, meeting_id))
}

fn margin_of(db: State, accounts: Members, clerk: Staff, meeting_id: Text) -> Margin {
  _ = access.published(db, meeting_id)
  notes = db.notes.all().under(meeting_id).map(row => {
    stored = row.value()
    note = access.as_clerk(clerk, stored)
    ShownNote { id: row.key().1, passage: note.passage, text: note.text }
  })

  Margin {
    memories: memories(db, accounts, clerk, meeting_id),
    recommended: recommended(db, clerk, meeting_id),
    notes,
  }
}

// The names to warn her of, without the rest of the margin.
export query senders(_: Staff, db: State, meeting_id: Text) -> List<Text> {
  owners = db.requests.all().under(meeting_id).map(row => row.read(it => copy it.owner))
  Set.of(owners).keys().map(owner => account.name_of(db, owner))
}

// The nearest witnesses come first, and then those who wrote first.
fn memories(db: State, accounts: Members, clerk: Staff, meeting_id: Str) -> List<Memory> {
  keys = db.requests.all().under(meeting_id).keys()
  keys.filter_map(key => memory(db, accounts, clerk, key)).sorted_by(it => Int(it.basis))
}

pub fn memory(db: State, accounts: Members, clerk: Staff, key: Key) -> Memory? {
  stored = try db.requests.get(key)
  request = access.as_clerk(clerk, stored)
  Memory {
    id: key.1,
    name: account.name_of(db, stored.owner),
    address: access.confirmed_address(clerk, accounts, stored.owner),
    basis: request.basis,
    change: request.change,
    explanation: request.explanation,
    ruling: db.decisions.get(key).map(decision => access.as_clerk(clerk, decision).ruling),
  }
}

// These are in the order of the sheet. That mustn't follow the order in which the clerk worked,
// since her margin puts whoever spoke first.
pub fn recommended(db: State, clerk: Staff, meeting_id: Text) -> List<Recommended> {
  claim lists_each_wording(result, db, meeting_id)
  claim every at in 1..result.size { result[at - 1].change <= result[at].change }

  in_sheet_order(as_recommended(db, clerk, meeting_id))
}

pub spec fn lists_each_wording(found: [Recommended], db: State, meeting_id: Text) -> Bool {
  are_saved = every it in found { wording_at(db, (meeting_id, it.id)) == some(it.change) }
  are_all = every key: Key {
    if key.0 == meeting_id and wording_at(db, key) is some(change) {
      any it in found { it.id == key.1 and it.change == change }
    }
  }

  are_saved and are_all and found.all_distinct(it => it.id)
}

fn as_recommended(db: State, clerk: Staff, meeting_id: Text) -> List<Recommended> {
  claim lists_each_wording(result, db, meeting_id)

  decisions = db.decisions.all().under(meeting_id).values()
  rulings = decisions.map(stored => access.as_clerk(clerk, stored).ruling)
  rows = db.recommendations.all().under(meeting_id).to_list()
  prove every row in rows { row.0.0 == meeting_id }
  prove rows.all_distinct(row => row.0)
  prove rows.all_distinct(row => row.0.1)
  rows.map(((key, stored)) => {
    change = access.as_clerk(clerk, stored).change
    Recommended { id: key.1, change, request_count: rulings.count(it => it == :taken_up(change)) }
  })
}

fn in_sheet_order(found: [Recommended]) -> List<Recommended> {
  claim is_permutation(result, found)
  claim every at in 1..result.size { result[at - 1].change <= result[at].change }

  found.sorted_by(it => it.change)
}
