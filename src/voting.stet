// On the night of the vote, the clerk saves each result as the council reaches it.
import calls { Seen }
import server/backend { Staff, Tx }
import ../share/tally { Line, Tally }
import ../share/votes { Count, Outcome, Verdict, agrees }
import ./soundness { is_sound }
import ./state { State }
import ./tallies
import ./terms { is_an_entry, is_vote_due, place_of, replaces_just, tally_at }

export query tally(clerk: Staff, db: State, meeting_id: Text) -> Tally {
  claim if tally_at(db, meeting_id) is some(saved) { succeeds and result == saved }

  tallies.shown(db, clerk, meeting_id)
}

export mutation record(
  clerk: Staff,
  edit db: State,
  edit tx: Tx,
  meeting_id: Text,
  seen: Seen<Line>,
  outcome: Outcome,
  count: Count?,
) {
  claim succeeds
    == (agrees(outcome, count) and can_get(old db, old tx.now, meeting_id, seen.value, outcome))
  claim if succeeds {
    gives_just(old db, db, meeting_id, tallies.shown(db, clerk, meeting_id), seen.value, Verdict {
      outcome,
      count,
    })
  }

  set_verdict(edit db, clerk, tx.now, meeting_id, seen, checked_verdict(outcome, count))
}

fn checked_verdict(outcome: Outcome, count: Count?) -> Verdict {
  if agrees(outcome, count) { return Verdict { outcome, count } }

  fail calls.invalid(match outcome {
    :not_put => "An amendment that wasn't put has no count."
    _ if count?.in_favour == count?.against => "A count needs at least one vote for or against."
    :carried => "With fewer votes for than against, it was lost."
    :lost => "With more votes for than against, it carried."
  })
}

export mutation clear(
  clerk: Staff,
  edit db: State,
  edit tx: Tx,
  meeting_id: Text,
  seen: Seen<Line>,
) {
  claim succeeds == can_get(old db, old tx.now, meeting_id, seen.value, none)
  claim if succeeds {
    gives_just(old db, db, meeting_id, tallies.shown(db, clerk, meeting_id), seen.value, none)
  }

  set_verdict(edit db, clerk, tx.now, meeting_id, seen, none)
}

// The chair has taken together all the amendments that had no result.
export mutation carry_rest(
  clerk: Staff,
  edit db: State,
  edit tx: Tx,
  meeting_id: Text,
  seen: Seen<Tally>,
  count: Count?,
) {
  claim succeeds
    == (is_vote_due(old db, meeting_id, old tx.now)
      and tally_at(old db, meeting_id) == some(seen.value)
      and agrees(:carried, count)
      and (any line in seen.value.lines { line.verdict is none })
      and seen.value.can_rest_carry())

  // Each amendment that her question listed is carried with that count, and the others stay as
  // they were.
  claim if succeeds {
    now = tallies.shown(db, clerk, meeting_id)
    is_an_entry(old db, db, meeting_id, now)
      and now.lines.size == seen.value.lines.size
      and every at, line in seen.value.lines {
        now.lines[at]
          == if seen.value.rest().has(at) {
            Line { ..line, verdict: Verdict { outcome: :carried, count } }
          } else {
            line
          }
      }
  }

  // Whatever the page sent, no result that was saved is changed.
  claim if succeeds and tally_at(old db, meeting_id) is some(was) {
    every at, line in was.lines {
      if line.verdict is not none { tallies.shown(db, clerk, meeting_id).lines[at] == line }
    }
  }

  var current = tallies.open(db, clerk, meeting_id, tx.now)
  seen.check_unchanged(current)
  if current.rest().is_empty() { fail calls.invalid("No amendment lacks a result.") }
  if current.rivalry_in_rest() is some(rivalry) { fail calls.invalid(rivalry) }

  carried = checked_verdict(:carried, count)
  current.lines = current.lines.map(line => Line { ..line, verdict: line.verdict else carried })
  tallies.save(edit db, clerk, meeting_id, current)
}

// It's the day of the vote, the amendment is as the clerk saw it, and it can't carry if a rival
// has.
spec fn can_get(db: State, now: Moment, meeting_id: Text, seen: Line, outcome: Outcome?) -> Bool {
  is_vote_due(db, meeting_id, now)
    and tally_at(db, meeting_id) is some(current)
    and place_of(current, seen) is some(at)
    and if outcome is some(:carried) { may_carry(current, at) }
}

// No rival of the amendment at that position has carried.
spec fn may_carry(current: Tally, at: Size) -> Bool {
  at < current.lines.size and every other, line in current.lines {
    if other != at and line.is_carried() {
      not line.change.passage.touches(current.lines[at].change.passage)
    }
  }
}

// The result lands on the amendment that she saw, and on no other.
spec fn gives_just(
  before: State,
  after: State,
  meeting_id: Text,
  now: Tally,
  seen: Line,
  verdict: Verdict?,
) -> Bool {
  is_an_entry(before, after, meeting_id, now)
    and tally_at(before, meeting_id) is some(was)
    and place_of(was, seen) is some(at)
    and replaces_just(was, now, at, Line { ..seen, verdict })
}

fn set_verdict(
  edit db: State,
  clerk: Staff,
  now: Moment,
  meeting_id: Text,
  seen: Seen<Line>,
  verdict: Verdict?,
) {
  claim succeeds == can_get(old db, now, meeting_id, seen.value, verdict?.outcome)
  claim if succeeds {
    gives_just(old db, db, meeting_id, tallies.shown(db, clerk, meeting_id), seen.value, verdict)
  }

  claim if succeeds and is_sound(old db) { is_sound(db) }

  var current = tallies.open(db, clerk, meeting_id, now)
  at = tallies.position_in(current, seen.value.id)
  seen.check_unchanged(current.lines[at])
  if verdict?.outcome is some(:carried) { check_may_carry(current, at) }

  current.lines[at].verdict = verdict
  tallies.save(edit db, clerk, meeting_id, current)
}

fn check_may_carry(current: Tally, at: Size) {
  require at < current.lines.size
  claim succeeds == may_carry(current, at)

  passage = current.lines[at].change.passage
  for other, line in current.lines {
    if other != at and line.is_carried() and line.change.passage.touches(passage) {
      fail calls.invalid(
        "Amendment {current.label_at(other)} has carried and touches the same words, so this one can't carry."
      )
    }
  }
}
