// The small labels that go beside a request or an amendment.
import ../../share/basis { Basis }
import ../../share/votes { Outcome }
import ../../src/correction { Ruling }

pub view BasisBadge(basis: Basis) { <span class="basis {basis.name}">{basis.label}</span> }

pub view RulingBadge(ruling: Ruling?) {
  match ruling {
    some(:taken_up(_)) => <span class="badge success end">"Taken up"</span>
    some(:declined(_)) => <span class="badge end">"Declined"</span>
    none => {}
  }
}

pub view OutcomeBadge(outcome: Outcome) {
  <span class="badge" class.success={outcome is :carried} class.danger={outcome is :lost}>
    {outcome.label}
  </span>
}
