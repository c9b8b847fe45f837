// The clerk approves the minutes on the results that she has saved, which closes them.
import calls { Seen }
import server/backend { Staff, Tx }
import ../share/floor { FloorVote }
import ../share/tally { Line, Tally }
import ../share/votes { Vote, any_clash }
import ./access
import ./meeting { Meeting }
import ./state { State }
import ./tallies
import ./terms {
  drops_only_tally, is_vote_due, on_sheet, record_is_clash_free, tally_at, tally_is_clash_free,
}

export mutation approve(
  clerk: Staff,
  edit db: State,
  edit tx: Tx,
  meeting_id: Text,
  seen: Seen<Tally>,
) {
  // From the day of the vote, a full tally is approved if it's the one that the clerk was shown.
  claim succeeds
    == (tally_at(old db, meeting_id) == some(seen.value)
      and is_vote_due(old db, meeting_id, old tx.now)
      and are_possible(seen.value.lines))
  claim if succeeds and old db.meetings.row(meeting_id) is some(was) {
    db.meetings.row(meeting_id) is some(now)
      and now == Meeting { ..was, stage: now.stage, floor: now.floor }
      and drops_only_tally(old db, db, meeting_id)
  }

  // The amendments, names, results and counts that go on record are the ones that she was shown.
  claim if succeeds {
    db.meetings.row(meeting_id) is some(now)
      and now.stage is :approved(votes)
      and are_votes_of(now.votes(), seen.value.lines)
      and every at, moved in now.floor {
        seen.value.lines[votes.size + at].movers == some(moved.movers)
      }
  }

  meeting = access.due_for_the_vote(db, meeting_id, tx.now)
  current = tallies.of(db, clerk, meeting_id, meeting)
  seen.check_unchanged(current)
  db.meetings.put(meeting_id, approved(meeting, current))
  db.tallies.remove(meeting_id)
}

pub fn approved(meeting: Meeting, tally: Tally) -> Meeting {
  proved require tallies.is_for(tally, meeting)
  claim if succeeds {
    result == Meeting { ..meeting, stage: result.stage, floor: result.floor }
      and result.stage is :approved(_)
      and on_sheet(result.stage) == on_sheet(meeting.stage)
      and record_is_clash_free(result.stage, result.floor)
      and result.floor.size == tally.lines.size - tally.sheet_size
      and every at, moved in result.floor {
        moved.vote.change == tally.lines[tally.sheet_size + at].change
      }
  }

  Tally { sheet_size, lines, .. } = tally
  votes = checked_votes(lines)
  floor = List.filled_by(lines.size - sheet_size, at => FloorVote {
    vote: votes[sheet_size + at],
    movers: lines[sheet_size + at].movers else panic("the lines after the sheet's have movers"),
  })

  Meeting { ..meeting, stage: :approved(votes[..sheet_size]), floor }
}

spec fn are_possible(lines: [Line]) -> Bool {
  (every line in lines { line.verdict is not none }) and tally_is_clash_free(lines)
}

spec fn are_votes_of(votes: [Vote], lines: [Line]) -> Bool {
  votes.size == lines.size and every at, vote in votes {
    vote.change == lines[at].change and some(vote.verdict()) == lines[at].verdict
  }
}

fn checked_votes(lines: [Line]) -> List<Vote> {
  claim succeeds == are_possible(lines)
  claim if succeeds { are_votes_of(result, lines) and not any_clash(result) }

  var votes = List<Vote>()
  for line in lines {
    verdict = line.verdict else fail calls.invalid("Record one result for each amendment.")
    votes.push(Vote { change: line.change, outcome: verdict.outcome, count: verdict.count })
  }

  // Each result was checked as it was entered, but perhaps by another release.
  if any_clash(votes) {
    fail calls.invalid("Two amendments that touch the same words can't both carry.")
  }

  votes
}
