// Proves that the public pages give nothing private away. Nothing calls this.
import server/backend { Now, User }
import ./minutes
import ./state { State }

type Reply<T, E> = answered(T) | refused(E)

fn reply<T, E>(ask: fn() -> T fails E) -> Reply<T, E> {
  :answered(ask() catch refusal { return :refused(refusal) })
}

// Each public query answers just as it would if every name, request, ruling, recommendation, note
// and unpublished manuscript were erased.
pub fn public_pages_keep_secrets(user: User?, db: State, now: Now, id: Text) -> ProofOnly<Bool>
    fails nothing {
  claim result

  erased = State { meetings: copy db.meetings }
  lists = (reply(() => minutes.list(user, db, now)), reply(() => minutes.list(user, erased, now)))
  summaries = (
    reply(() => minutes.summary(user, db, now, id)),
    reply(() => minutes.summary(user, erased, now, id)),
  )
  records =
    (reply(() => minutes.record(user, db, id)), reply(() => minutes.record(user, erased, id)))
  proof_only(
    identical(lists.0, lists.1)
      and identical(summaries.0, summaries.1)
      and identical(records.0, records.1)
  )
}
