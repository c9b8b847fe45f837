// The tests behind `State.rules`. Each compares the data before a change with the data after it.
import server/saved_state
import ../share/floor { FloorVote }
import ../share/votes { any_clash }
import ./calendar
import ./meeting { SheetEvent, Stage }
import ./roles { Role }
import ./state { State, sample_prefix }
import ./terms { record_is_clash_free }

pub fn clerks_work_is_untouched(before: State, after: State) -> Bool {
  // A new table won't compile until it's listed here.
  State { names: _, meetings, requests, decisions, manuscripts, recommendations, notes, tallies } =
    after

  // A decision goes with its request, which a resident may withdraw.
  decisions.all_changes(before.decisions, (key, _, now) => now is none and not requests.has(key))
    and meetings.all_changes(before.meetings, (_, _, _) => false)
    and manuscripts.all_changes(before.manuscripts, (_, _, _) => false)
    and recommendations.all_changes(before.recommendations, (_, _, _) => false)
    and notes.all_changes(before.notes, (_, _, _) => false)
    and tallies.all_changes(before.tallies, (_, _, _) => false)
}

pub fn drafts_stand(before: State, after: State) -> Bool {
  after.meetings.all_changes(before.meetings, (_, old_meeting, new_meeting) => {
    was = old_meeting else return true
    new_meeting is some(now) and now.draft == was.draft and now.occasion == was.occasion
  })
}

// Only the samples arrive with a day of their own, and they come before anything else.
pub fn publications_are_dated(before: State, after: State, at: Moment) -> Bool {
  after.meetings.all_changes(before.meetings, (_, old_meeting, new_meeting) => {
    now = new_meeting else return false
    if old_meeting is some(was) { return now.published_on == was.published_on }
    before.meetings.size() == 0 or now.published_on == some(calendar.today(at))
  })
}

// Only the samples arrive with a sheet, and they come before anything else.
pub fn reviews_come_first(before: State, after: State) -> Bool {
  after.meetings.all_changes(before.meetings, (_, old_meeting, new_meeting) => {
    (none, some(now)) = (old_meeting, new_meeting) else return true
    now.stage is :in_review or before.meetings.size() == 0
  })
}

pub fn approvals_stand(before: State, after: State) -> Bool {
  after.meetings.all_old_rows(before.meetings, was => was.stage is not :approved(_))
}

pub fn votes_follow_sheets(before: State, after: State) -> Bool {
  after.meetings.all_changes(before.meetings, (_, old_meeting, new_meeting) => {
    some(:approved(votes)) = new_meeting?.stage else return true

    // Only the samples arrive already approved.
    was = old_meeting else return before.meetings.size() == 0
    was.stage is :issued(changes) and votes.map(vote => vote.change) == changes
  })
}

pub fn approves_a_clash(stage: Stage, floor: [FloorVote]) -> Bool {
  claim result != record_is_clash_free(stage, floor)

  :approved(votes) = stage else return false
  any_clash(votes + floor.map(it => it.vote))
}

pub fn floors_wait_for_approval(before: State, after: State) -> Bool {
  after.meetings.all_changes(before.meetings, (_, old_meeting, new_meeting) => {
    now = new_meeting else return true
    now.stage is :approved(_) or now.floor.is_empty() or old_meeting?.floor == now.floor
  })
}

pub fn only_own_requests_change(before: State, after: State, tx: saved_state.Tx) -> Bool {
  may_load_samples = tx.role >= Role.clerk.rank() and before.meetings.size() == 0
  after.requests.all_changes(before.requests, (_, was, now) => match (was, now) {
    (none, some(request)) =>
      request.owner == tx.user_id or (may_load_samples and request.owner.starts_with(sample_prefix))
    (some(request), none) => request.owner == tx.user_id
    else => was == now
  })
}

pub fn finished_reviews_stand(before: State, after: State) -> Bool {
  State { requests, decisions, .. } = after
  requests.all_changes(before.requests, (key, _, _) => not before.is_past_review(key.0))
    and decisions.all_changes(before.decisions, (key, _, _) => not before.is_past_review(key.0))
}

pub fn sheets_answer_everyone(before: State, after: State) -> Bool {
  after.meetings.all_changes(before.meetings, (id, _, _) => {
    before.is_past_review(id) or not after.is_past_review(id) or after.count_unsettled(id) == 0
  })
}

pub fn editions_stand(before: State, after: State) -> Bool {
  after.meetings.all_changes(before.meetings, (_, old_meeting, new_meeting) => {
    (some(was), some(now)) = (old_meeting, new_meeting) else return true
    is_new_sheet = now.stage is :issued(_) and now.stage != was.stage
    if is_new_sheet { now.editions > was.editions } else { now.editions == was.editions }
  })
}

// Only the samples arrive with editions. After that, a log grows by just what has happened.
pub fn editions_are_dated(before: State, after: State, at: Moment) -> Bool {
  after.meetings.all_changes(before.meetings, (_, old_meeting, new_meeting) => {
    now = new_meeting else return false
    was = old_meeting
      else return before.meetings.size() == 0 or (now.editions == 0 and now.sheet_log.is_empty())

    (day, is_new_edition) = (calendar.today(at), now.editions != was.editions)
    var log = copy was.sheet_log
    if was.stage is :issued(_) and (now.stage is :in_review or is_new_edition) {
      log.push(SheetEvent { edition: was.editions, act: :recalled, day })
    }

    if is_new_edition {
      log.push(SheetEvent { edition: now.editions, act: :issued, day })
    }

    now.sheet_log == log
  })
}

// Any other order could tell the public something about who asked.
pub fn sheets_are_in_order(before: State, after: State) -> Bool {
  after.meetings.all_changes(before.meetings, (_, old_meeting, new_meeting) => {
    (some(was), some(now)) = (old_meeting, new_meeting) else return true
    :issued(changes) = now.stage else return true
    now.stage == was.stage or changes.is_sorted()
  })
}

// A tally is only removed as its sheet is recalled or approved. Saving one leaves the public record
// as it was.
pub fn tallies_wait_for_the_vote(before: State, after: State, at: Moment) -> Bool {
  after.tallies.all_changes(before.tallies, (id, _, tally) => {
    (some(was), some(now)) = (before.meetings.get(id), after.meetings.get(id)) else return false
    if tally is none { return now.stage != was.stage }
    now == was and was.stage is :issued(_) and was.timetable.vote_on <= calendar.today(at)
  })
}

pub fn tallies_go_with_sheets(before: State, after: State) -> Bool {
  after.meetings.all_changes(before.meetings, (id, old_meeting, new_meeting) => {
    (some(was), some(now)) = (old_meeting, new_meeting) else return true
    was.stage is not :issued(_) or now.stage == was.stage or not after.tallies.has(id)
  })
}
