// The clerk records the council's votes, which approves the minutes and closes them.
import calls { Seen }
import server/backend { Staff, Tx }
import ../share/amending { Change }
import ../share/sheet { Sheet }
import ../share/votes { Outcome, Vote, carried_rivals }
import ./access
import ./calendar
import ./meeting { Meeting }
import ./state { State }
import ./terms { changes_only_meeting }

// `outcomes` are in the order of the sheet that the clerk saw.
export mutation approve(
  _: Staff,
  edit db: State,
  edit tx: Tx,
  meeting_id: Text,
  seen: Seen<Sheet>,
  outcomes: List<Outcome>,
) {
  // From the day of the vote, any results for the sheet that's out are taken, unless rivals carry.
  claim succeeds
    == (old db.meetings.row(meeting_id) is some(was)
      and was.stage is :issued(put)
      and was.sheet() == some(seen.value)
      and was.timetable.vote_on <= calendar.today(old tx.now)
      and are_possible(put, outcomes))
  claim if succeeds and old db.meetings.row(meeting_id) is some(was) {
    db.meetings.row(meeting_id) is some(now)
      and now == Meeting { ..was, stage: now.stage }
      and changes_only_meeting(old db, db, meeting_id)
  }

  // The results that are saved are the ones that the clerk entered.
  claim if succeeds {
    db.meetings.row(meeting_id)?.stage is some(:approved(votes))
      and votes.map(vote => vote.outcome) == outcomes
  }

  (meeting, changes) = access.issued(db, meeting_id)
  seen.check_unchanged(Sheet(meeting.draft, changes, meeting.editions))
  if calendar.today(tx.now) < meeting.timetable.vote_on {
    fail calls.invalid("The day of the vote hasn't come. If it was moved, change the dates first.")
  }

  db.meetings.put(meeting_id, Meeting {
    ..meeting,
    stage: :approved(checked_votes(changes, outcomes)),
  })
}

pub spec fn are_possible(changes: [Change], outcomes: [Outcome]) -> Bool {
  outcomes.size == changes.size and every later in 0..changes.size {
    every earlier in 0..later {
      if outcomes[earlier] is :carried and outcomes[later] is :carried {
        not changes[earlier].passage.touches(changes[later].passage)
      }
    }
  }
}

pub fn checked_votes(changes: [Change], outcomes: [Outcome]) -> List<Vote> {
  claim succeeds == are_possible(changes, outcomes)
  claim if succeeds {
    result.map(vote => vote.change) == changes
      and result.map(vote => vote.outcome) == outcomes
      and carried_rivals(result) is none
  }

  if outcomes.size != changes.size { fail calls.invalid("Record one result for each amendment.") }

  votes = List.filled_by(changes.size, at => Vote { change: changes[at], outcome: outcomes[at] })
  if carried_rivals(votes) is some((first, second)) {
    fail calls.invalid(
      "Amendments {first} and {second} touch the same words, so they can't both carry."
    )
  }

  votes
}
