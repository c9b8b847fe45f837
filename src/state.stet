// What the server saves, and the rules that it follows. Rows are held in memory, and each change is
// synced to a log on disk before the reply is sent.
import server/members
import server/private_rows { Private }
import server/saved_state
import server/store
import ../share/tally { SavedTally }
import ./audit
import ./correction { Decision, Note, Recommendation, Request }
import ./meeting { Meeting, SavedManuscript }
import ./roles { Role }
import ./rules
import ./soundness { is_sound }

// A form shows the message that follows each `where`.
pub type UserName = Text
  where not it.is_blank() and it.char_count() <= 100, "Enter a name of up to 100 characters."

// A meeting's id, and then the row's own.
pub type Key = (Text, Text)

pub data RequestIndexes { sender: store.Index<Text> }

pub RequestIndexes is store.Indexes<Key, Private<Request>> {
  fn add_keys(edit self, _key: Key, request: Private<Request>) { @sender.add(request.owner) }
}

pub type State {
  pub names: store.Table<Text, UserName> = store.Table(),  // by user id

  // The public record, by id. Nothing in it says who asked for what.
  pub meetings: store.Table<Text, Meeting> = store.Table(),

  // Each of these belongs to a resident. A decision has its request's key and owner.
  pub requests: store.Table<Key, Private<Request>, store.InMemory, RequestIndexes> = store.Table(),
  pub decisions: store.Table<Key, Private<Decision>> = store.Table(),

  // These are the clerk's alone.
  pub manuscripts: store.Table<Text, Private<SavedManuscript>> = store.Table(),
  pub recommendations: store.Table<Key, Private<Recommendation>> = store.Table(),
  pub notes: store.Table<Key, Private<Note>> = store.Table(),
  pub tallies: store.Table<Text, Private<SavedTally>> = store.Table(),  // by the meeting's id
}

pub State is store.Tables

// The ids of the sample meetings' invented residents begin with this, and no account's does.
pub const sample_prefix = "sample:"

pub const database = saved_state.Database<State>.new()

// Users sign in with an email address that they've shown is theirs. Their session is in a cookie.
pub const store_options: saved_state.Options = saved_state.Options {
  members: members.Options {
    token_transport: :cookie,
    names: :confirmed_emails,
    // So that an admin who leaves can be removed by another. Any admin can then demote or disable
    // the rest, so say that in your README.
    top_role: Role.admin.rank(),
  },
}

pub State is saved_state.Stored {
  keeps_members = true
  keeps_jobs = true
  staff_role = Role.clerk.rank()  // The lowest rank for an export that takes `Staff`.

  // This runs after every change, whichever mutation, job or sign-up made it. If a rule is broken,
  // nothing is saved. state.tests breaks each one on purpose.
  fn rules(before: State, after: State, edit tx: saved_state.Tx) {
    is_clerk = tx.role >= Role.clerk.rank()

    only_own_name = after.names.all_changes(before.names, (id, _, _) => id == tx.user_id)
    tx.guard_rule("only the clerk can set someone else's name", only_own_name or is_clerk)

    kept_clerks_work = tx.keeps_rule(
      "only the clerk does the clerk's work",
      is_clerk or rules.clerks_work_is_untouched(before, after),
    )
    proved require kept_clerks_work

    kept_drafts = tx.keeps_rule(
      "a published draft is never altered or taken down",
      rules.drafts_stand(before, after),
    )
    proved require kept_drafts

    kept_publications = tx.keeps_rule(
      "a draft is dated as it's published, and for good",
      rules.publications_are_dated(before, after, tx.now),
    )
    proved require kept_publications

    kept_stages =
      tx.keeps_rule("published minutes begin in review", rules.reviews_come_first(before, after))
    proved require kept_stages

    kept_closed =
      tx.keeps_rule("approved minutes never change", rules.approvals_stand(before, after))
    proved require kept_closed

    kept_sheets = tx.keeps_rule(
      "the votes are on the sheet as it was issued",
      rules.votes_follow_sheets(before, after),
    )
    proved require kept_sheets

    kept_floor = tx.keeps_rule(
      "floor amendments go on record only with approval",
      rules.floors_wait_for_approval(before, after),
    )
    proved require kept_floor

    kept_editions =
      tx.keeps_rule("a sheet changes only with a new edition", rules.editions_stand(before, after))
    proved require kept_editions

    kept_log = tx.keeps_rule(
      "each issue and recall is dated as it happens, and for good",
      rules.editions_are_dated(before, after, tx.now),
    )
    proved require kept_log

    kept_order = tx.keeps_rule(
      "a new sheet is in the order of the text, and then of spelling",
      rules.sheets_are_in_order(before, after),
    )
    proved require kept_order

    kept_own_requests = tx.keeps_rule(
      "only its sender sends or withdraws a request, and nobody rewords one",
      rules.only_own_requests_change(before, after, tx),
    )
    proved require kept_own_requests

    kept_reviews = tx.keeps_rule(
      "requests and rulings change only during the review",
      rules.finished_reviews_stand(before, after),
    )
    proved require kept_reviews

    kept_answers = tx.keeps_rule(
      "no sheet is issued while a request is unanswered",
      rules.sheets_answer_everyone(before, after),
    )
    proved require kept_answers

    kept_vote_days = tx.keeps_rule(
      "a tally changes only from the day of the vote, while its sheet is out",
      rules.tallies_wait_for_the_vote(before, after, tx.now),
    )
    proved require kept_vote_days

    kept_tallies =
      tx.keeps_rule("no tally outlasts its sheet", rules.tallies_go_with_sheets(before, after))
    proved require kept_tallies
  }

  fn invariants(before: State, after: State, edit checks: saved_state.Checks) {
    nothing_clashes = after.meetings.all_new_values(
      before.meetings,
      meeting => (meeting.stage, meeting.floor),
      ((stage, floor)) => not rules.approves_a_clash(stage, floor),
    )
    kept_apart =
      checks.keeps_rule("amendments that touch the same words never both carry", nothing_clashes)
    proved require kept_apart

    nothing_is_backdated = after.meetings.all_new_values(
      before.meetings,
      meeting => (meeting.published_on, meeting.timetable),
      ((published_on, dates)) => {
        day = published_on else return true
        day <= dates.closes_on and day <= dates.vote_on
      },
    )
    kept_dates =
      checks.keeps_rule("no minutes close or are approved before publication", nothing_is_backdated)
    proved require kept_dates

    // The audit reads every row, so it's kept for a start, where `before` is empty. The proof below
    // covers each change after that.
    all_fit = before.meetings.size() > 0 or audit.passages_fit(after)
    checks.guard_rule("every saved passage lies in its draft", all_fit)
    proved require if is_sound(before) and checks.have_passed() and all_fit {
      soundness.passages_fit(after)
    }

    all_agree = before.meetings.size() > 0 or audit.rulings_agree(after)
    checks.guard_rule("the rulings, the wordings and the sheet agree", all_agree)
    proved require if is_sound(before) and checks.have_passed() and all_fit and all_agree {
      is_sound(after)
    }
  }
}

pub fn State.is_past_review(self, meeting_id: Str) -> Bool {
  @meetings.read(meeting_id, meeting => meeting.stage is not :in_review) else false
}

pub fn State.count_unsettled(self, meeting_id: Str) -> Int {
  claim (result == 0) == every key: Key {
    if key.0 == meeting_id and @requests.row(key) is not none { @decisions.row(key) is not none }
  }

  @requests.all().under(meeting_id).keys().count(key => not @decisions.has(key))
}
