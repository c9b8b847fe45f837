// Proves that sound rows can always be shown: each passage can be quoted, and each request that was
// taken up finds its amendment. Nothing calls this.
import server/backend { User }
import ../share/amending { Change }
import ../share/sheet { Sheet }
import ./access { SentRequest, are_sent_by }
import ./calendar
import ./minutes
import ./sheets { are_the_wordings }
import ./soundness { is_sound }
import ./standing
import ./state { State }
import ./terms { on_sheet }

pub fn the_record_is_shown(user: User?, db: State, id: Text) {
  proved require is_sound(db)
  claim never panics

  _ = minutes.record(user, db, id)
}

// The store's walks have panics of their own, so the rest start from what a walk is proved to give.
pub fn own_requests_are_shown(db: State, resident: Text, all_sent: [SentRequest], id: Text) {
  proved require is_sound(db) and are_sent_by(all_sent, db, resident)
  claim never panics except [calendar.today]

  prove every sent in all_sent {
    db.meetings.row(sent.meeting_id) is some(meeting)
      and soundness.sheet_fits(meeting)
      and sent.request.change.passage.lies_in(meeting.draft)
      and if sent.ruling is some(:taken_up(change)) { on_sheet(meeting.stage).has(change) }
  }

  _ = standing.by_meeting(db.meetings, all_sent)
  asked = access.published(db, id)
  prove soundness.sheet_fits(asked)
  _ = standing.described(all_sent, id, asked)
}

pub fn the_next_sheet_is_shown(db: State, id: Text, changes: [Change], edition: Int) {
  proved require is_sound(db) and are_the_wordings(changes, db, id)
  claim never panics

  _ = Sheet(access.published(db, id).draft, changes, edition)
}
