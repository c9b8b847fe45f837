// What the council decided about each amendment.
import ./amending { Change, are_apart }

pub table Outcome | label: Str {
  carried         | "Carried"
  lost            | "Lost"
  not_put         | "Not put"
}

pub data Verdict { outcome: Outcome }

pub data Vote { change: Change, outcome: Outcome }

pub fn Vote.verdict(self) -> Verdict { Verdict { outcome: @outcome } }

pub fn carried(votes: [Vote]) -> List<Change> {
  // Nothing that carried is left out, and nothing else gets in.
  claim every vote in votes {
    if vote.outcome is :carried { result.has(vote.change) }
  }

  claim every change in result {
    any vote in votes { vote.outcome is :carried and vote.change == change }
  }

  votes.filter(vote => vote.outcome is :carried).map(vote => vote.change)
}

// Returns the numbers of two amendments that carried and touch the same words, if there are any.
pub fn carried_rivals(votes: [Vote]) -> (Int, Int)? {
  claim (result is none) == every later in 0..votes.size {
    every earlier in 0..later {
      votes[earlier].outcome is not :carried
        or votes[later].outcome is not :carried
        or not votes[earlier].change.passage.touches(votes[later].change.passage)
    }
  }

  for later, vote in votes {
    if vote.outcome is not :carried { continue }
    rival = votes[..later].find_where(
      it => it.outcome is :carried and it.change.passage.touches(vote.change.passage)
    )
    if rival is some(earlier) { return (earlier + 1, later + 1) }
  }

  none
}

// This is what `amend` needs for every one of the changes to take effect.
pub proof fn carried_changes_are_apart(votes: [Vote]) {
  claim if carried_rivals(votes) is none { are_apart(carried(votes)) }
}
