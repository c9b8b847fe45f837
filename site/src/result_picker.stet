// The buttons that save one amendment's result.
import calls
import ../../share/tally { Line }
import ../../share/votes { Outcome, agrees }
import ../../src/voting

// `label` is the amendment's number.
pub view ResultPicker(meeting_id: Text, line: Line, label: Str, on.count) {
  live decision = calls.deciding_on(line)

  fn record(outcome: Outcome) {
    saved = line.verdict?.count
    count = if agrees(outcome, saved) { saved } else { none }
    await Server.voting.record(meeting_id, @decision.seen, outcome, count)
  }

  <div class="row picker">
    <div class="segmented">
      for outcome in Outcome.all {
        <button
          aria-label="{outcome.label}: amendment {label}"
          aria-pressed={line.verdict?.outcome == outcome}
          on.click={await record(outcome)}
        >
          {outcome.label}
        </button>
      }
    </div>
    <div class="row together">
      <button class="ghost" aria-label="Count the votes on amendment {label}" on.click={on.count()}>
        "Count"
      </button>
      <button
        class="ghost"
        aria-label="Clear the result of amendment {label}"
        disabled={line.verdict is none}
        on.click={await Server.voting.clear(meeting_id, @decision.seen)}
      >
        "Clear"
      </button>
    </div>
  </div>
}
