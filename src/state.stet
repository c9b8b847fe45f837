// What the server saves, and the rules that it follows. Rows are held in memory, and each change is
// synced to a log on disk before the reply is sent.
import server/members
import server/private_rows { Private }
import server/saved_state
import server/store
import ../share/votes { carried_rivals }
import ./correction { Decision, Note, Recommendation, Request }
import ./meeting { Meeting, SavedManuscript }
import ./roles { Role }

// A form shows the message that follows each `where`.
pub type UserName = Text
  where not it.is_blank() and it.char_count() <= 100, "Enter a name of up to 100 characters."

// A meeting's id, and then the row's own.
pub type Key = (Text, Text)

pub data RequestIndexes { sender: store.Index<Text> }

pub RequestIndexes is store.Indexes<Key, Private<Request>> {
  fn add_keys(edit self, _key: Key, request: Private<Request>) { @sender.add(request.owner) }
}

pub type State {
  pub names: store.Table<Text, UserName> = store.Table(),  // by user id

  // The public record, by id. Nothing in it says who asked for what.
  pub meetings: store.Table<Text, Meeting> = store.Table(),

  // Each of these belongs to a resident. A decision has its request's key and owner.
  pub requests: store.Table<Key, Private<Request>, store.InMemory, RequestIndexes> = store.Table(),
  pub decisions: store.Table<Key, Private<Decision>> = store.Table(),

  // The clerk's own papers.
  pub manuscripts: store.Table<Text, Private<SavedManuscript>> = store.Table(),
  pub recommendations: store.Table<Key, Private<Recommendation>> = store.Table(),
  pub notes: store.Table<Key, Private<Note>> = store.Table(),
}

pub State is store.Tables

// The ids of the sample meetings' invented residents begin with this, and no account's does.
pub const sample_prefix = "sample:"

pub const database = saved_state.Database<State>.new()

// Users sign in with an email address that they've shown is theirs. Their session is in a cookie.
pub const store_options: saved_state.Options = saved_state.Options {
  members: members.Options {
    token_transport: :cookie,
    names: :confirmed_emails,
    // So that an admin who leaves can be removed by another. Any admin can then demote or disable
    // the rest, so say that in your README.
    top_role: Role.admin.rank(),
  },
}

pub State is saved_state.Stored {
  keeps_members = true
  keeps_jobs = true
  staff_role = Role.clerk.rank()  // The lowest rank for an export that takes `Staff`.

  // This runs after every change, whichever mutation, job or sign-up made it. If a rule is broken,
  // nothing is saved. state.tests breaks each one on purpose.
  fn rules(before: State, after: State, edit tx: saved_state.Tx) {
    State { names, meetings, requests, decisions, manuscripts, recommendations, notes } = after
    is_clerk = tx.role >= Role.clerk.rank()

    only_own_name = names.all_changes(before.names, (member_id, _, _) => member_id == tx.user_id)
    tx.guard_rule("only the clerk can set someone else's name", only_own_name or is_clerk)

    // A decision goes with its request, which a resident may withdraw.
    clerks_work_untouched = meetings.all_changes(before.meetings, (_, _, _) => false)
      and manuscripts.all_changes(before.manuscripts, (_, _, _) => false)
      and recommendations.all_changes(before.recommendations, (_, _, _) => false)
      and notes.all_changes(before.notes, (_, _, _) => false)
      and decisions.all_changes(
        before.decisions,
        (key, _, now) => now is none and not requests.has(key),
      )
    kept_clerks_work =
      tx.keeps_rule("only the clerk does the clerk's work", is_clerk or clerks_work_untouched)
    proved require kept_clerks_work

    draft_stands = meetings.all_changes(before.meetings, (_, old_meeting, new_meeting) => {
      was = old_meeting else return true
      new_meeting is some(now) and now.draft == was.draft and now.occasion == was.occasion
    })

    kept_draft = tx.keeps_rule("a published draft is never altered or taken down", draft_stands)
    proved require kept_draft

    stays_closed = meetings.all_old_rows(before.meetings, was => was.stage is not :approved(_))
    kept_closed = tx.keeps_rule("approved minutes never change", stays_closed)
    proved require kept_closed

    follows_sheet = meetings.all_changes(before.meetings, (_, old_meeting, new_meeting) => {
      (some(was), some(now)) = (old_meeting, new_meeting) else return true
      :approved(votes) = now.stage else return true
      was.stage is :issued(changes) and votes.map(vote => vote.change) == changes
    })

    kept_sheet = tx.keeps_rule("the votes are on the sheet as it was issued", follows_sheet)
    proved require kept_sheet

    may_load_samples = is_clerk and before.meetings.size() == 0
    only_own_requests = requests.all_changes(before.requests, (_, was, now) => match (was, now) {
      (none, some(request)) => request.owner == tx.user_id
        or (may_load_samples and request.owner.starts_with(sample_prefix))
      (some(request), none) => request.owner == tx.user_id
      else => was == now
    })

    kept_own_requests = tx.keeps_rule(
      "only its sender sends or withdraws a request, and nobody rewords one",
      only_own_requests,
    )
    proved require kept_own_requests

    only_in_review = requests.all_changes(
      before.requests,
      (key, _, _) => not before.is_past_review(key.0),
    ) and decisions.all_changes(before.decisions, (key, _, _) => not before.is_past_review(key.0))
    kept_review =
      tx.keeps_rule("requests and rulings change only during the review", only_in_review)
    proved require kept_review

    all_answered = meetings.all_changes(before.meetings, (id, _, _) => {
      before.is_past_review(id) or not after.is_past_review(id) or after.count_unsettled(id) == 0
    })

    kept_answers = tx.keeps_rule("no sheet is issued while a request is unanswered", all_answered)
    proved require kept_answers
  }

  fn invariants(before: State, after: State, edit checks: saved_state.Checks) {
    no_rivals_carry = after.meetings.all_new_values(
      before.meetings,
      meeting => meeting.stage,
      stage => if stage is :approved(votes) { carried_rivals(votes) is none } else { true },
    )
    kept_apart =
      checks.keeps_rule("amendments that touch the same words never both carry", no_rivals_carry)
    proved require kept_apart
  }
}

pub fn State.is_past_review(self, meeting_id: Str) -> Bool {
  @meetings.get(meeting_id) is some(meeting) and meeting.stage is not :in_review
}

pub fn State.count_unsettled(self, meeting_id: Str) -> Int {
  claim (result == 0) == every key: Key {
    if key.0 == meeting_id and @requests.row(key) is not none { @decisions.row(key) is not none }
  }

  @requests.all().under(meeting_id).keys().count(key => not @decisions.has(key))
}
