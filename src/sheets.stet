// The clerk issues the amendment sheet, and can recall it until the vote is recorded.
import calls { Seen }
import server/backend { Staff }
import ../share/sheet { Sheet }
import ./access
import ./meeting { Meeting }
import ./review
import ./state { State }

// The sheet as it would be issued now, and how many requests still stand in its way.
pub data Preview { sheet: Sheet, unsettled: Int }

export query preview(clerk: Staff, db: State, meeting_id: Text) -> Preview {
  sheet = next_sheet(db, clerk, meeting_id, access.published(db, meeting_id))
  Preview { sheet, unsettled: db.count_unsettled(meeting_id) }
}

fn next_sheet(db: State, clerk: Staff, meeting_id: Str, meeting: Meeting) -> Sheet {
  changes = review.recommended(db, clerk, meeting_id).map(it => it.change)
  Sheet(meeting.draft, changes, meeting.editions + 1)
}

// This is the only way from the clerk's review to the public record, and only changes take it.
export mutation issue(clerk: Staff, edit db: State, meeting_id: Text, seen: Seen<Sheet>) {
  var meeting = access.in_review(db, meeting_id)
  if db.count_unsettled(meeting_id) > 0 {
    fail calls.invalid("Every request needs an answer before the sheet is issued.")
  }

  sheet = next_sheet(db, clerk, meeting_id, meeting)
  seen.check_unchanged(sheet)
  meeting.editions = sheet.edition
  meeting.stage = :issued(sheet.amendments.map(it => it.change))
  db.meetings.put(meeting_id, meeting)
}

export mutation recall(_: Staff, edit db: State, meeting_id: Text, seen: Seen<Sheet>) {
  (meeting, changes) = access.issued(db, meeting_id)
  seen.check_unchanged(Sheet(meeting.draft, changes, meeting.editions))
  db.meetings.put(meeting_id, Meeting { ..meeting, stage: :in_review })
}
