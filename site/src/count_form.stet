// The form for one amendment's result and its count.
import calls { Seen }
import form_state
import ../../share/votes { Hands, Outcome }
import ../../src/voting
import ./count_fields { CountFields, count_of }
import ./form_dialog { FormDialog, amendment_has_changed, explained }
import ./redline { ShortRedline }
import ./tally_row { Row }

pub view CountForm(meeting_id: Text, opened: Row, on.close) {
  live saved = opened.line.verdict

  fn save(outcome: Outcome, in_favour: Hands?, against: Hands?, abstaining: Hands?) {
    count = count_of(in_favour, against, abstaining)

    // allow(unchecked-edit): `opened` doesn't follow a refresh.
    await Server.voting.record(meeting_id, Seen.of(opened.line), outcome, count) catch refusal {
      fail explained(refusal, amendment_has_changed)
    }

    await on.close()
  }

  <FormDialog
    aria-label="The count"
    has_typing={form_state.is_dirty("count")}
    on.close={await on.close()}
  >
    // allow(unchecked-edit): It passes the line that it began from, as a Seen.
    <form id="count" key={opened.line.id} on.submit={await save(form)}>
      <h2>"The vote on amendment {opened.label}"</h2>
      <div class="excerpt"><ShortRedline quote={opened.amendment.quote}/></div>
      <CountFields count={@saved?.count}/>
      <fieldset name="outcome">
        <legend>"Result"</legend>
        <div class="row">
          for outcome in Outcome.all {
            <label>
              <input
                type="radio"
                name="outcome"
                value={outcome.name}
                checked={@saved?.outcome == outcome}
                required
              />
              {outcome.label}
            </label>
          }
        </div>
      </fieldset>
      <footer>
        <button type="button" on.click={on.close()}>"Cancel"</button>
        <button class="primary">"Save the result"</button>
      </footer>
    </form>
  </FormDialog>
}
