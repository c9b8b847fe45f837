// What the council decided about each amendment.
import ./amending { Change, are_apart }

pub table Outcome | label: Str {
  carried         | "Carried"
  lost            | "Lost"
  not_put         | "Not put"
}

pub type Hands = Int where 0 <= it <= 99, "Enter a whole number from 0 to 99."

pub data Count { in_favour: Hands, against: Hands, abstaining: Hands }

// A tie may go either way, since the chair may have a casting vote.
pub fn agrees(outcome: Outcome, count: Count?) -> Bool {
  hands = count else return true
  hands.in_favour + hands.against > 0 and match outcome {
    :carried => hands.in_favour >= hands.against
    :lost => hands.in_favour <= hands.against
    :not_put => false
  }
}

// Every result is saved as one of these two, so none can contradict its count.
pub data Verdict { outcome: Outcome, count: Count? = none } where agrees(outcome, count)

pub data Vote { change: Change, outcome: Outcome, count: Count? = none }
  where agrees(outcome, count)

pub fn Vote.verdict(self) -> Verdict { Verdict { outcome: @outcome, count: @count } }

pub fn Verdict.is_by_casting_vote(self) -> Bool {
  @outcome is :carried and @count is some(hands) and hands.in_favour == hands.against
}

// Nothing is recorded against the wishes of a majority, or with a count when nobody voted.
pub proof fn majorities_prevail(verdict: Verdict, vote: Vote) {
  claim respects_the_count(verdict.outcome, verdict.count)
  claim respects_the_count(vote.outcome, vote.count)
}

// And every other count is allowed.
pub proof fn fair_counts_agree(outcome: Outcome, count: Count?) {
  claim agrees(outcome, count) == respects_the_count(outcome, count)
}

spec fn respects_the_count(outcome: Outcome, count: Count?) -> Bool {
  Count { in_favour, against, .. } = count else return true
  outcome is not :not_put
    and (in_favour > 0 or against > 0)
    and (if in_favour > against { outcome is :carried })
    and (if in_favour < against { outcome is :lost })
}

pub fn carried(votes: [Vote]) -> List<Change> {
  // Nothing that carried is left out, and nothing else gets in.
  claim every vote in votes {
    if vote.outcome is :carried { result.has(vote.change) }
  }

  claim every change in result {
    any vote in votes { vote.outcome is :carried and vote.change == change }
  }

  votes.filter(vote => vote.outcome is :carried).map(vote => vote.change)
}

// Amendments that touch the same words are rivals, and two rivals that have both carried clash.
pub fn any_clash(votes: [Vote]) -> Bool {
  claim result != every later in 0..votes.size {
    every earlier in 0..later {
      votes[earlier].outcome is not :carried
        or votes[later].outcome is not :carried
        or not votes[earlier].change.passage.touches(votes[later].change.passage)
    }
  }

  for later, vote in votes {
    if vote.outcome is not :carried { continue }
    passage = vote.change.passage
    if votes[..later].any(it => it.outcome is :carried and it.change.passage.touches(passage)) {
      return true
    }
  }

  false
}

// This is what `amend` needs for every one of the changes to take effect.
pub proof fn carried_changes_are_apart(votes: [Vote]) {
  claim if not any_clash(votes) { are_apart(carried(votes)) }
}
