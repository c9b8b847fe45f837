// Shows a change as a proofreader would mark it.
import ../../share/basis { Basis }
import ../../share/quoting { Quote }
import ../../share/votes { Outcome }

// A form starts with the draft's own words, which are no change yet.
pub view Marks(strike: Str, insert: Str) {
  if strike == insert {
    <mark>{strike}</mark>
  } else {
    <del>{strike}</del>
    if not insert.is_empty() { " " <ins>{insert}</ins> }
  }
}

// The change, in its whole sentence.
pub view Redline(quote: Quote) {
  <p class="redline">
    "{quote.before} "
    <Marks strike={quote.strike} insert={quote.insert}/>
    " {quote.after}"
  </p>
}

// Just the change, for where its sentence is in view already.
pub view ShortRedline(quote: Quote) {
  <p class="redline"><Marks strike={quote.strike} insert={quote.insert}/></p>
}

pub view BasisBadge(basis: Basis) { <span class="basis {basis.name}">{basis.label}</span> }

pub view OutcomeBadge(outcome: Outcome) {
  <span class="badge" class.success={outcome is :carried} class.danger={outcome is :lost}>
    {outcome.label}
  </span>
}
