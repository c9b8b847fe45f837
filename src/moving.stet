// The clerk records the amendments that councillors move from the floor.
import calls { Seen }
import unicode
import server/backend { Staff, Tx }
import ../share/amending { Change }
import ../share/floor { Movers }
import ../share/paragraphs { Passage, words_in }
import ../share/tally { Line, Tally }
import ../share/tidying { tidied }
import ./access
import ./correction { Wording, checked_change }
import ./meeting { Name }
import ./state { State }
import ./tallies
import ./terms { is_a_correction, is_an_entry, is_vote_due, place_of, replaces_just, tally_at }

const most_from_the_floor = 50

// A floor amendment as the clerk types it.
pub data Motion { wording: Wording, mover: Name, seconder: Name }

// `edition` is that of the sheet on her screen.
export mutation add(
  clerk: Staff,
  edit db: State,
  edit tx: Tx,
  meeting_id: Text,
  edition: Int,
  passage: Passage,
  motion: Motion,
) {
  spec moved = Change { passage, insert: words_in(motion.wording) }
  claim succeeds
    == (tally_at(old db, meeting_id) is some(was)
      and was.edition == edition
      and was.lines.size - was.sheet_size < 50
      and is_in_order(old db, old tx.now, meeting_id, moved, motion)
      and every line in was.lines { line.change != moved })

  // It goes last, as she typed it, with no result.
  claim if succeeds {
    now = tallies.shown(db, clerk, meeting_id)
    is_an_entry(old db, db, meeting_id, now)
      and tally_at(old db, meeting_id) is some(was)
      and now.lines.size == was.lines.size + 1
      and (every at, line in was.lines { now.lines[at] == line })
      and now.lines.last() is some(last)
      and last == Line { id: last.id, change: moved, movers: movers_in(motion), verdict: none }
  }

  meeting = access.due_for_the_vote(db, meeting_id, tx.now)
  var current = tallies.of(db, clerk, meeting_id, meeting)
  if edition != current.edition { fail calls.invalid("That sheet has been replaced.") }
  if current.lines.size - current.sheet_size >= most_from_the_floor {
    fail calls.invalid("There can be up to {most_from_the_floor} amendments from the floor.")
  }

  change = checked_change(meeting.draft, passage, motion.wording)
  check_is_new(current, change)
  current.lines.push(Line {
    id: tx.new_id(),
    change,
    movers: checked_movers(motion),
    verdict: none,
  })

  tallies.save(edit db, clerk, meeting_id, current)
}

export mutation correct(
  clerk: Staff,
  edit db: State,
  edit tx: Tx,
  meeting_id: Text,
  seen: Seen<Line>,
  passage: Passage,
  motion: Motion,
) {
  spec moved = Change { passage, insert: words_in(motion.wording) }
  claim succeeds
    == (tally_at(old db, meeting_id) is some(was)
      and is_in_order(old db, old tx.now, meeting_id, moved, motion)
      and was.lines.first_where(it => it.id == seen.value.id) is some(line)
      and line.movers is not none
      and if line.change == moved {
        Line { ..line, verdict: seen.value.verdict } == seen.value
      } else {
        line == seen.value and every other in was.lines { other.change != moved }
      })

  // Just that amendment changes. It keeps its result only if it strikes and inserts what it did.
  claim if succeeds {
    now = tallies.shown(db, clerk, meeting_id)
    is_an_entry(old db, db, meeting_id, now)
      and tally_at(old db, meeting_id) is some(was)
      and was.lines.find_where(it => it.id == seen.value.id) is some(at)
      and replaces_just(was, now, at, Line {
        id: seen.value.id,
        change: moved,
        movers: movers_in(motion),
        verdict: if moved == seen.value.change { was.lines[at].verdict } else { none },
      })
  }

  meeting = access.due_for_the_vote(db, meeting_id, tx.now)
  var current = tallies.of(db, clerk, meeting_id, meeting)
  at = floor_position(current, seen.value.id)
  line = current.lines[at]
  change = checked_change(meeting.draft, passage, motion.wording)

  // A result that came in while she typed only stops a correction that would clear it.
  is_reworded = change != line.change
  seen.check_unchanged(
    if is_reworded { line } else { Line { ..line, verdict: seen.value.verdict } }
  )
  if is_reworded { check_is_new(current, change) }

  verdict = if is_reworded { none } else { line.verdict }
  current.lines[at] = Line { id: line.id, change, movers: checked_movers(motion), verdict }
  tallies.save(edit db, clerk, meeting_id, current)
}

export mutation remove(
  clerk: Staff,
  edit db: State,
  edit tx: Tx,
  meeting_id: Text,
  seen: Seen<Line>,
) {
  claim succeeds
    == (is_vote_due(old db, meeting_id, old tx.now)
      and tally_at(old db, meeting_id) is some(was)
      and place_of(was, seen.value) is not none
      and seen.value.movers is not none)

  // The one that she saw goes, and the later ones move up with their results.
  claim if succeeds {
    now = tallies.shown(db, clerk, meeting_id)
    is_an_entry(old db, db, meeting_id, now)
      and tally_at(old db, meeting_id) is some(was)
      and place_of(was, seen.value) is some(gone)
      and now.lines.size == was.lines.size - 1
      and every at, line in now.lines {
        line == was.lines[if at < gone { at } else { at + 1 }]
      }
  }

  var current = tallies.open(db, clerk, meeting_id, tx.now)
  at = floor_position(current, seen.value.id)
  seen.check_unchanged(current.lines[at])
  _ = current.lines.remove(at)
  tallies.save(edit db, clerk, meeting_id, current)
}

// It's the day of the vote, the wording is a correction, and two different people are behind it.
spec fn is_in_order(
  db: State,
  now: Moment,
  meeting_id: Text,
  moved: Change,
  motion: Motion,
) -> Bool {
  is_vote_due(db, meeting_id, now)
    and db.meetings.row(meeting_id) is some(meeting)
    and is_a_correction(meeting.draft, moved.passage, moved.insert)
    and are_two_people(movers_in(motion))
}

spec fn are_two_people(movers: Movers) -> Bool {
  not is_invisible(movers.mover)
    and not is_invisible(movers.seconder)
    and unicode.name_key(movers.mover) != unicode.name_key(movers.seconder)
}

spec fn movers_in(motion: Motion) -> Movers {
  Movers { mover: tidied(motion.mover), seconder: tidied(motion.seconder) }
}

fn floor_position(current: Tally, id: Str) -> Size {
  at = tallies.position_in(current, id)
  if at < current.sheet_size { fail calls.invalid("That amendment is on the issued sheet.") }
  at
}

fn check_is_new(current: Tally, change: Change) {
  claim succeeds == every line in current.lines { line.change != change }

  at = current.lines.find_where(it => it.change == change) else return
  fail calls.invalid(
    "Amendment {current.label_at(at)} already has that wording for those words.",
    field: "wording",
  )
}

fn checked_movers(motion: Motion) -> Movers {
  claim succeeds == are_two_people(movers_in(motion))
  claim if succeeds { result == movers_in(motion) }

  (mover, seconder) = (tidied(motion.mover), tidied(motion.seconder))
  if is_invisible(mover) {
    fail calls.invalid("Enter the mover's name.", field: "mover")
  }

  if is_invisible(seconder) {
    fail calls.invalid("Enter the seconder's name.", field: "seconder")
  }

  if unicode.name_key(mover) == unicode.name_key(seconder) {
    fail calls.invalid("The seconder can't be the mover.", field: "seconder")
  }

  Movers { mover, seconder }
}

fn is_invisible(name: Str) -> Bool {
  unicode.trim_where(name, c => c == ' ' or unicode.is_default_ignorable(c)).is_empty()
}
