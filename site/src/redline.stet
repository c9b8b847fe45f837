// Shows a change as a proofreader would mark it.
import ../../share/quoting { Quote }

// A form starts with the draft's own words, which are no change yet.
pub view Marks(strike: Str, insert: Str) {
  if strike == insert {
    <mark>{strike}</mark>
  } else {
    <del>{strike}</del>
    if not insert.is_empty() { " " <ins>{insert}</ins> }
  }
}

// The change, in its whole sentence.
pub view Redline(quote: Quote) {
  <p class="redline">
    "{quote.before} "
    <Marks strike={quote.strike} insert={quote.insert}/>
    " {quote.after}"
  </p>
}

// Just the change, for where its sentence is in view already.
pub view ShortRedline(quote: Quote, appearance: Int? = none) {
  <p class="redline">
    <Marks strike={quote.strike} insert={quote.insert}/>
    <Appearance count={appearance}/>
  </p>
}

// Says which of several appearances of the same words is struck.
pub view Appearance(count: Int?) {
  if count is some(nth) { <i>" ({ordinal(nth)} appearance)"</i> }
}

fn ordinal(count: Int) -> Text { "{count}{ordinal_ending(count % 100, count % 10)}" }

table ordinal_ending(last_two_digits: Int, last_digit: Int) -> Str {
  11..=13 | _ => "th"
  _       | 1 => "st"
  _       | 2 => "nd"
  _       | 3 => "rd"
  _       | _ => "th"
}

expect [1, 2, 3, 4, 12, 21].map(ordinal).join(" ") == "1st 2nd 3rd 4th 12th 21st"
