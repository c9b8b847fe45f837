// The buttons that save one amendment's result, and the form for its count.
import calls { CallError, Seen }
import form_state
import widgets/dialog
import ../../share/sheet { Amendment }
import ../../share/tally { Line }
import ../../share/votes { Count, Hands, Outcome, agrees }
import ../../src/voting
import ./discarding { agrees_to_discard }
import ./layout { Field }
import ./redline { ShortRedline }

// `label` is the amendment's number.
pub view ResultPicker(meeting_id: Text, line: Line, label: Str, on.count) {
  live decision = calls.deciding_on(line)

  fn record(outcome: Outcome) {
    saved = line.verdict?.count
    count = if agrees(outcome, saved) { saved } else { none }
    await Server.voting.record(meeting_id, @decision.seen, outcome, count)
  }

  <div class="row picker">
    <div class="segmented">
      for outcome in Outcome.all {
        <button
          aria-label="{outcome.label}: amendment {label}"
          aria-pressed={line.verdict?.outcome == outcome}
          on.click={await record(outcome)}
        >
          {outcome.label}
        </button>
      }
    </div>
    <div class="row together">
      <button class="ghost" aria-label="Count the votes on amendment {label}" on.click={on.count()}>
        "Count"
      </button>
      <button
        class="ghost"
        aria-label="Clear the result of amendment {label}"
        disabled={line.verdict is none}
        on.click={await Server.voting.clear(meeting_id, @decision.seen)}
      >
        "Clear"
      </button>
    </div>
  </div>
}

// An amendment as it was when the clerk opened a form on it. Its number may since have gone to
// another.
pub data Opened { line: Line, amendment: Amendment, label: Text }

// A form stays on the amendment as it was opened, so pressing again wouldn't help.
pub fn explained(refusal: CallError) -> CallError {
  if refusal.code != "changed_elsewhere" { return refusal }
  calls.invalid(
    "Someone else has changed this amendment since you opened it. Cancel, and look at it again."
  )
}

pub view CountForm(meeting_id: Text, opened: Opened, on.close) {
  live saved = opened.line.verdict

  fn save(outcome: Outcome, in_favour: Hands?, against: Hands?, abstaining: Hands?) {
    count = count_of(in_favour, against, abstaining)

    // allow(unchecked-edit): `opened` doesn't follow a refresh.
    await Server.voting.record(meeting_id, Seen.of(opened.line), outcome, count) catch refusal {
      fail explained(refusal)
    }

    await on.close()
  }

  fn close() {
    if not form_state.is_dirty("count") or await agrees_to_discard() { await on.close() }
  }

  <dialog.AlertDialog aria-label="The count" on.close={await close()}>
    // allow(unchecked-edit): It passes the line that it began from, as a Seen.
    <form id="count" key={opened.line.id} on.submit={await save(form)}>
      <h2>"The vote on amendment {opened.label}"</h2>
      <div class="excerpt"><ShortRedline quote={opened.amendment.quote}/></div>
      <CountFields count={@saved?.count}/>
      <fieldset name="outcome">
        <legend>"Result"</legend>
        <div class="row">
          for outcome in Outcome.all {
            <label>
              <input
                type="radio"
                name="outcome"
                value={outcome.name}
                checked={@saved?.outcome == outcome}
                required
              />
              {outcome.label}
            </label>
          }
        </div>
      </fieldset>
      <footer>
        <button type="button" on.click={on.close()}>"Cancel"</button>
        <button class="primary">"Save the result"</button>
      </footer>
    </form>
  </dialog.AlertDialog>
}

// `count` is what the fields begin with.
pub view CountFields(count: Count? = none) {
  <div class="hands">
    <Field label="For" name="in_favour" inputmode="numeric" value={count?.in_favour} autofocus/>
    <Field label="Against" name="against" inputmode="numeric" value={count?.against}/>
    <Field label="Abstaining" name="abstaining" inputmode="numeric" value={count?.abstaining}/>
  </div>
}

pub fn count_of(in_favour: Hands?, against: Hands?, abstaining: Hands?) -> Count? {
  match (in_favour, against, abstaining) {
    (some(ayes), some(noes), some(rest)) => Count {
      in_favour: ayes,
      against: noes,
      abstaining: rest,
    }
    (none, none, none) => none
    else => fail calls.invalid("Give all three numbers, or leave them all blank.")
  }
}
