// Proves that replies give nothing private away. Nothing calls this.
import server/backend { Now, Tx, User }
import ../share/amending { Change }
import ../share/basis { Basis }
import ../share/paragraphs { Passage }
import ./access { SentRequest, are_sent_by }
import ./correction { Explanation, Wording }
import ./minutes
import ./requests
import ./sheets { are_the_wordings }
import ./state { Key, State }
import ./terms { is_recommended, stage_of }

type Reply<T, E> = answered(T) | refused(E)

fn reply<T, E>(ask: fn() -> T fails E) -> Reply<T, E> {
  :answered(ask() catch refusal { return :refused(refusal) })
}

// Each public query answers just as it would if every name, request, ruling, recommendation, note,
// tally and unpublished manuscript were erased.
pub fn public_pages_keep_secrets(user: User?, db: State, now: Now, id: Text) -> ProofOnly<Bool>
    fails nothing {
  claim result

  erased = State { meetings: copy db.meetings }
  lists = (reply(() => minutes.list(user, db, now)), reply(() => minutes.list(user, erased, now)))
  summaries = (
    reply(() => minutes.summary(user, db, now, id)),
    reply(() => minutes.summary(user, erased, now, id)),
  )
  records =
    (reply(() => minutes.record(user, db, id)), reply(() => minutes.record(user, erased, id)))
  proof_only(
    identical(lists.0, lists.1)
      and identical(summaries.0, summaries.1)
      and identical(records.0, records.1)
  )
}

// The same recommended wordings make the same sheet, whoever asked for them, however many did, and
// in whatever order the clerk settled them.
pub proof fn sheets_keep_secrets(
  db: State,
  other: State,
  id: Text,
  sheet: [Change],
  others_sheet: [Change],
) {
  require every change: Change {
    is_recommended(db, id, change) == is_recommended(other, id, change)
  }

  require are_the_wordings(sheet, db, id), are_the_wordings(others_sheet, other, id)
  claim identical(sheet, others_sheet)

  // Both sheets are in order and have the same changes, so they're the same list.
  rises_throughout(sheet)
  rises_throughout(others_sheet)
  same_members_sorted(sheet, others_sheet, (a, b) => a < b)
}

proof fn rises_throughout(changes: [Change]) {
  require every at in 1..changes.size { changes[at - 1] < changes[at] }
  claim changes.strictly_sorted((a, b) => a < b)

  if changes.size > 1 { rises_throughout(changes[..changes.size - 1]) }
}

// Two servers have the same public record, the same requests from this resident, and the same
// rulings on those wherever a sheet has been issued. They may differ in anything else. This doesn't
// use access.stet, or a mistake there would change the rule along with the code.
pub spec fn look_alike(db: State, other: State, resident: Text) -> Bool {
  identical(db.meetings, other.meetings) and every key: Key {
    if db.requests.row(key)?.owner == some(resident)
        or other.requests.row(key)?.owner == some(resident) {
      identical(db.requests.row(key), other.requests.row(key))
        and (stage_of(db, key.0) is some(:in_review)
          or identical(db.decisions.row(key), other.decisions.row(key)))
    }
  }
}

// So a resident's own pages tell nothing of anyone else's rows, a note, a tally or an early ruling.
pub fn own_pages_keep_secrets(user: User, db: State, other: State, id: Text) -> ProofOnly<Bool>
    fails nothing {
  claim result

  spec all_sent = (access.sent_by(db, user), access.sent_by(other, user))
  proof same_requests(db, other, user.id, all_sent.0, all_sent.1)
  lists = (reply(() => requests.mine(user, db)), reply(() => requests.mine(user, other)))
  margins =
    (reply(() => requests.mine_on(user, db, id)), reply(() => requests.mine_on(user, other, id)))
  proof_only(
    if look_alike(db, other, user.id) {
      identical(lists.0, lists.1) and identical(margins.0, margins.1)
    }
  )
}

// Nor does the answer when they send a request.
pub fn sending_keeps_secrets(
  user: User,
  edit db: State,
  edit other: State,
  edit tx: Tx,
  form: (Text, Passage, Wording, Basis, Explanation),
) -> ProofOnly<Bool> fails nothing {
  claim result

  spec all_sent = (access.sent_by(db, user), access.sent_by(other, user))
  proof same_requests(db, other, user.id, all_sent.0, all_sent.1)
  (id, passage, wording, basis, why) = form
  first = reply(() => requests.send(user, edit db, edit tx, id, passage, wording, basis, why))
  second = reply(() => requests.send(user, edit other, edit tx, id, passage, wording, basis, why))
  proof_only(if look_alike(old db, old other, user.id) { identical(first, second) })
}

// Nor can they find someone else's request by trying to withdraw it.
pub fn withdrawing_keeps_secrets(
  user: User,
  edit db: State,
  edit other: State,
  key: Key,
) -> ProofOnly<Bool> fails nothing {
  claim result

  first = reply(() => requests.withdraw(user, edit db, key.0, key.1))
  second = reply(() => requests.withdraw(user, edit other, key.0, key.1))
  proof_only(if look_alike(old db, old other, user.id) { identical(first, second) })
}

proof fn same_requests(
  db: State,
  other: State,
  resident: Text,
  all_sent: [SentRequest],
  others: [SentRequest],
) {
  require are_sent_by(all_sent, db, resident), are_sent_by(others, other, resident)
  claim if look_alike(db, other, resident) { identical(all_sent, others) }

  if look_alike(db, other, resident) {
    same_members_sorted(all_sent, others, (a, b) => (a.meeting_id, a.id) < (b.meeting_id, b.id))
  }
}
