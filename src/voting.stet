// On the night of the vote, the clerk saves each result as the council reaches it.
import calls { Seen }
import server/backend { Staff, Tx }
import ../share/tally { Line, Tally }
import ../share/votes { Count, Outcome, Verdict, agrees }
import ./access
import ./state { State }

// This has no lines unless a sheet is out.
export query tally(clerk: Staff, db: State, meeting_id: Text) -> Tally {
  meeting = access.published(db, meeting_id)
  :issued(sheet) = meeting.stage else return Tally { edition: meeting.editions }
  Tally(meeting.editions, sheet, access.saved_tally(db, clerk, meeting_id))
}

export mutation record(
  clerk: Staff,
  edit db: State,
  edit tx: Tx,
  meeting_id: Text,
  seen: Seen<Line>,
  outcome: Outcome,
  count: Count?,
) {
  set_verdict(edit db, clerk, tx.now, meeting_id, seen, checked_verdict(outcome, count))
}

fn checked_verdict(outcome: Outcome, count: Count?) -> Verdict {
  if agrees(outcome, count) { return Verdict { outcome, count } }

  fail calls.invalid(match outcome {
    :not_put => "An amendment that wasn't put has no count."
    _ if count?.in_favour == count?.against => "A count needs at least one vote for or against."
    :carried => "With fewer votes for than against, it was lost."
    :lost => "With more votes for than against, it carried."
  })
}

export mutation clear(
  clerk: Staff,
  edit db: State,
  edit tx: Tx,
  meeting_id: Text,
  seen: Seen<Line>,
) {
  set_verdict(edit db, clerk, tx.now, meeting_id, seen, none)
}

fn set_verdict(
  edit db: State,
  clerk: Staff,
  now: Moment,
  meeting_id: Text,
  seen: Seen<Line>,
  verdict: Verdict?,
) {
  (meeting, sheet) = access.in_session(db, meeting_id, now)
  var saved = access.saved_tally(db, clerk, meeting_id)
  current = Tally(meeting.editions, sheet, saved)
  at = access.position_in(current, seen.value.id)
  seen.check_unchanged(current.lines[at])
  if verdict?.outcome is some(:carried) { check_no_rival_carried(current, at) }

  if at >= sheet.size {
    saved.floor[at - sheet.size].verdict = verdict
  } else if verdict is some(given) {
    saved.verdicts[at] = given
  } else {
    _ = saved.verdicts.swap_remove(at)
  }

  db.tallies.put(meeting_id, access.for_the_clerk(saved))
}

fn check_no_rival_carried(current: Tally, at: Size) {
  passage = current.lines[at].change.passage
  for other, line in current.lines {
    if other != at and line.is_carried() and line.change.passage.touches(passage) {
      fail calls.invalid(
        "Amendment {current.label_at(other)} has carried and touches the same words, so this one can't carry."
      )
    }
  }
}
