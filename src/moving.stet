// The clerk records the amendments that councillors move from the floor.
import calls { Seen }
import unicode
import server/backend { Staff, Tx }
import ../share/amending { Change }
import ../share/floor { Movers }
import ../share/paragraphs { Passage, words_in }
import ../share/tally { FloorEntry, Line, Tally }
import ./access
import ./correction { Wording, checked_change }
import ./meeting { Name }
import ./state { State }

const most_from_the_floor = 50

// A floor amendment as the clerk types it.
pub data Motion { wording: Wording, mover: Name, seconder: Name }

// `edition` is that of the sheet on her screen.
export mutation add(
  clerk: Staff,
  edit db: State,
  edit tx: Tx,
  meeting_id: Text,
  edition: Int,
  passage: Passage,
  motion: Motion,
) {
  (meeting, sheet) = access.in_session(db, meeting_id, tx.now)
  if edition != meeting.editions { fail calls.invalid("That sheet has been replaced.") }

  var saved = access.saved_tally(db, clerk, meeting_id)
  if saved.floor.size >= most_from_the_floor {
    fail calls.invalid("There can be up to {most_from_the_floor} amendments from the floor.")
  }

  change = checked_change(meeting.draft, passage, motion.wording)
  check_is_new(Tally(edition, sheet, saved), change)
  saved.floor.push(FloorEntry { id: tx.new_id(), change, movers: checked_movers(motion) })
  db.tallies.put(meeting_id, access.for_the_clerk(saved))
}

export mutation correct(
  clerk: Staff,
  edit db: State,
  edit tx: Tx,
  meeting_id: Text,
  seen: Seen<Line>,
  passage: Passage,
  motion: Motion,
) {
  (meeting, sheet) = access.in_session(db, meeting_id, tx.now)
  var saved = access.saved_tally(db, clerk, meeting_id)
  current = Tally(meeting.editions, sheet, saved)
  at = floor_position(current, seen.value.id)
  line = current.lines[at]
  change = checked_change(meeting.draft, passage, motion.wording)

  // A result that came in while she typed only stops a correction that would clear it.
  is_reworded = change != line.change
  seen.check_unchanged(
    if is_reworded { line } else { Line { ..line, verdict: seen.value.verdict } }
  )
  if is_reworded { check_is_new(current, change) }

  verdict = if is_reworded { none } else { line.verdict }
  saved.floor[at - sheet.size] = FloorEntry {
    id: line.id,
    change,
    movers: checked_movers(motion),
    verdict,
  }

  db.tallies.put(meeting_id, access.for_the_clerk(saved))
}

export mutation remove(
  clerk: Staff,
  edit db: State,
  edit tx: Tx,
  meeting_id: Text,
  seen: Seen<Line>,
) {
  (meeting, sheet) = access.in_session(db, meeting_id, tx.now)
  var saved = access.saved_tally(db, clerk, meeting_id)
  current = Tally(meeting.editions, sheet, saved)
  at = floor_position(current, seen.value.id)
  seen.check_unchanged(current.lines[at])
  _ = saved.floor.remove(at - sheet.size)
  db.tallies.put(meeting_id, access.for_the_clerk(saved))
}

fn floor_position(current: Tally, id: Str) -> Size {
  at = access.position_in(current, id)
  if at < current.sheet_size { fail calls.invalid("That amendment is on the issued sheet.") }
  at
}

fn check_is_new(current: Tally, change: Change) {
  at = current.lines.find_where(it => it.change == change) else return
  fail calls.invalid(
    "Amendment {current.label_at(at)} already has that wording for those words.",
    field: "wording",
  )
}

fn checked_movers(motion: Motion) -> Movers {
  (mover, seconder) = (tidied(motion.mover), tidied(motion.seconder))
  if is_invisible(mover) {
    fail calls.invalid("Enter the mover's name.", field: "mover")
  }

  if is_invisible(seconder) {
    fail calls.invalid("Enter the seconder's name.", field: "seconder")
  }

  if unicode.name_key(mover) == unicode.name_key(seconder) {
    fail calls.invalid("The seconder can't be the mover.", field: "seconder")
  }

  Movers { mover, seconder }
}

// A name goes on a public page, so like a wording it keeps no mark that could reorder that.
fn tidied(name: Str) -> Text { words_in(name).join(" ") }

fn is_invisible(name: Str) -> Bool {
  unicode.trim_where(name, c => c == ' ' or unicode.is_default_ignorable(c)).is_empty()
}
