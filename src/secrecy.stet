// Proves that the public pages give nothing private away. Nothing calls this.
import server/backend { Now, User }
import ../share/amending { Change }
import ./minutes
import ./sheets { are_the_wordings }
import ./state { State }
import ./terms { is_recommended }

type Reply<T, E> = answered(T) | refused(E)

fn reply<T, E>(ask: fn() -> T fails E) -> Reply<T, E> {
  :answered(ask() catch refusal { return :refused(refusal) })
}

// Each public query answers just as it would if every name, request, ruling, recommendation, note
// and unpublished manuscript were erased.
pub fn public_pages_keep_secrets(user: User?, db: State, now: Now, id: Text) -> ProofOnly<Bool>
    fails nothing {
  claim result

  erased = State { meetings: copy db.meetings }
  lists = (reply(() => minutes.list(user, db, now)), reply(() => minutes.list(user, erased, now)))
  summaries = (
    reply(() => minutes.summary(user, db, now, id)),
    reply(() => minutes.summary(user, erased, now, id)),
  )
  records =
    (reply(() => minutes.record(user, db, id)), reply(() => minutes.record(user, erased, id)))
  proof_only(
    identical(lists.0, lists.1)
      and identical(summaries.0, summaries.1)
      and identical(records.0, records.1)
  )
}

// The same recommended wordings make the same sheet, whoever asked for them, however many did, and
// in whatever order the clerk settled them.
pub proof fn sheets_keep_secrets(
  db: State,
  other: State,
  id: Text,
  sheet: [Change],
  others_sheet: [Change],
) {
  require every change: Change {
    is_recommended(db, id, change) == is_recommended(other, id, change)
  }

  require are_the_wordings(sheet, db, id), are_the_wordings(others_sheet, other, id)
  claim identical(sheet, others_sheet)

  rises_throughout(sheet)
  rises_throughout(others_sheet)
  same_members_sorted(sheet, others_sheet, (a, b) => a < b)
}

proof fn rises_throughout(changes: [Change]) {
  require every at in 1..changes.size { changes[at - 1] < changes[at] }
  claim changes.strictly_sorted((a, b) => a < b)

  if changes.size > 1 { rises_throughout(changes[..changes.size - 1]) }
}
