// The clerk issues the amendment sheet, and can recall it until the minutes are approved.
import calls { Seen }
import server/backend { Staff, Tx }
import ../share/amending { Change }
import ../share/sheet { Sheet }
import ../share/tally { Tally }
import ./access
import ./calendar
import ./meeting { Meeting, SheetAct, SheetEvent }
import ./review
import ./soundness { is_sound }
import ./state { Key, State }
import ./tallies
import ./terms {
  changes_only_meeting, drops_only_tally, is_recommended, on_sheet, stage_of, tally_at, wording_at,
}

// The sheet as it would be issued now, and how many requests still stand in its way.
pub data Preview { sheet: Sheet, unsettled: Int }

export query preview(clerk: Staff, db: State, meeting_id: Text) -> Preview {
  sheet = next_sheet(db, clerk, meeting_id, access.published(db, meeting_id))
  Preview { sheet, unsettled: db.count_unsettled(meeting_id) }
}

fn next_sheet(db: State, clerk: Staff, meeting_id: Text, meeting: Meeting) -> Sheet {
  Sheet(meeting.draft, next_changes(db, clerk, meeting_id), meeting.editions + 1)
}

// These are exactly the recommended changes. Each is there once, since their order is strict.
pub spec fn are_the_wordings(changes: [Change], db: State, meeting_id: Text) -> Bool {
  are_recommended = every change in changes { is_recommended(db, meeting_id, change) }
  are_all = every key: Key {
    if key.0 == meeting_id and wording_at(db, key) is some(change) { changes.has(change) }
  }

  are_recommended and are_all and every at in 1..changes.size { changes[at - 1] < changes[at] }
}

fn next_changes(db: State, clerk: Staff, meeting_id: Text) -> List<Change> {
  claim if is_sound(db) { are_the_wordings(result, db, meeting_id) }
  claim every at in 1..result.size { result[at - 1] <= result[at] }

  review.recommended(db, clerk, meeting_id).map(it => it.change)
}

// This is the only way from the clerk's review to the public record, and only changes take it.
export mutation issue(
  clerk: Staff,
  edit db: State,
  edit tx: Tx,
  meeting_id: Text,
  seen: Seen<Sheet>,
) {
  // The sheet that the clerk previewed is issued as soon as every request has an answer.
  claim succeeds
    == (stage_of(old db, meeting_id) is some(:in_review)
      and is_all_answered(old db, meeting_id)
      and seen.value == preview(clerk, old db, meeting_id).sheet)

  // The recommended changes, the next edition's number and the day go public, and nothing else
  // does.
  claim if succeeds and is_sound(old db) {
    stage_of(db, meeting_id) is some(:issued(changes))
      and are_the_wordings(changes, old db, meeting_id)
  }

  claim if succeeds and old db.meetings.row(meeting_id) is some(was) {
    db.meetings.row(meeting_id) is some(now)
      and now
        == Meeting { ..was, stage: now.stage, editions: now.editions, sheet_log: now.sheet_log }
      and now.editions == was.editions + 1
      and logs(was, now, :issued, old tx.now)
      and on_sheet(now.stage) == seen.value.amendments.map(it => it.change)
      and changes_only_meeting(old db, db, meeting_id)
  }

  var meeting = access.in_review(db, meeting_id)
  if db.count_unsettled(meeting_id) > 0 {
    fail calls.invalid("Every request needs an answer before the sheet is issued.")
  }

  sheet = next_sheet(db, clerk, meeting_id, meeting)
  seen.check_unchanged(sheet)
  meeting.editions = sheet.edition
  meeting.stage = :issued(sheet.amendments.map(it => it.change))
  meeting.log(:issued, calendar.today(tx.now))
  db.meetings.put(meeting_id, meeting)
}

spec fn is_all_answered(db: State, meeting_id: Text) -> Bool {
  every key: Key {
    if key.0 == meeting_id and db.requests.row(key) is not none {
      db.decisions.row(key) is not none
    }
  }
}

// This discards the tally, so the clerk has to have seen what that holds.
export mutation recall(
  clerk: Staff,
  edit db: State,
  edit tx: Tx,
  meeting_id: Text,
  seen: Seen<Tally>,
) {
  claim succeeds == (tally_at(old db, meeting_id) == some(seen.value))
  claim if succeeds and old db.meetings.row(meeting_id) is some(was) {
    db.meetings.row(meeting_id) is some(now)
      and now == Meeting { ..was, stage: :in_review, sheet_log: now.sheet_log }
      and logs(was, now, :recalled, old tx.now)
      and drops_only_tally(old db, db, meeting_id)
  }

  meeting = access.issued(db, meeting_id)
  seen.check_unchanged(tallies.of(db, clerk, meeting_id, meeting))
  var recalled = Meeting { ..meeting, stage: :in_review }
  recalled.log(:recalled, calendar.today(tx.now))
  db.meetings.put(meeting_id, recalled)
  db.tallies.remove(meeting_id)
}

spec fn logs(was: Meeting, now: Meeting, act: SheetAct, at: Moment) -> Bool {
  now.sheet_log
    == was.sheet_log + [SheetEvent { edition: now.editions, act, day: calendar.today(at) }]
}
