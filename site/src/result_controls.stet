// The buttons that save one amendment's result.
import calls
import ../../share/tally { Line }
import ../../share/votes { Outcome }
import ../../src/voting

// `label` is the amendment's number.
pub view ResultPicker(meeting_id: Text, line: Line, label: Str) {
  live decision = calls.deciding_on(line)

  <div class="row">
    <div class="segmented">
      for outcome in Outcome.all {
        <button
          aria-label="{outcome.label}: amendment {label}"
          aria-pressed={line.verdict?.outcome == outcome}
          on.click={await Server.voting.record(meeting_id, @decision.seen, outcome)}
        >
          {outcome.label}
        </button>
      }
    </div>
    <button
      class="ghost"
      aria-label="Clear the result of amendment {label}"
      disabled={line.verdict is none}
      on.click={await Server.voting.clear(meeting_id, @decision.seen)}
    >
      "Clear"
    </button>
  </div>
}
