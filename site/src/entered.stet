// Says what the clerk has entered on the night of the vote.
import ../../share/tally { Tally }

pub fn count_results(tally: Tally) -> Int { tally.lines.count(it => it.verdict is not none) }

// This is none if she has entered nothing.
pub fn entries_in(tally: Tally) -> Text? {
  results = count_results(tally)
  moved = tally.lines.size - tally.sheet_size
  if results == 0 and moved == 0 { return none }
  "{results.with_noun("result", "results")} and {moved.with_noun("floor amendment", "floor amendments")}"
}

// As in "2, F1", or "none".
pub fn list_carried(tally: Tally) -> Text {
  var labels = List<Text>()
  for at, line in tally.lines {
    if line.is_carried() { labels.push(tally.label_at(at)) }
  }

  if labels.is_empty() { "none" } else { labels.join(", ") }
}
