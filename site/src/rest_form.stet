// The question before the clerk records all the remaining amendments as carried.
import calls { Seen }
import form_state
import ../../share/tally { Tally }
import ../../share/votes { Hands }
import ../../src/voting
import ./count_fields { CountFields, count_of }
import ./form_dialog { FormDialog, explained }

// `asked` is the tally as it was when the question opened.
pub view RestForm(meeting_id: Text, asked: Tally, on.close) {
  live numbers = asked.rest().map(at => asked.label_at(at)).join(", ")
  live rivalry = asked.rivalry_in_rest()

  fn save(in_favour: Hands?, against: Hands?, abstaining: Hands?) {
    count = count_of(in_favour, against, abstaining)

    // allow(unchecked-edit): `asked` doesn't follow a refresh.
    await Server.voting.carry_rest(meeting_id, Seen.of(asked), count) catch refusal {
      fail explained(
        refusal,
        "The amendments or their results have changed since this question opened. Cancel, and look again.",
      )
    }

    await on.close()
  }

  <FormDialog
    aria-label="Carry the rest?"
    has_typing={form_state.is_dirty("rest")}
    on.close={await on.close()}
  >
    // allow(unchecked-edit): It passes the tally that it began from, as a Seen.
    <form id="rest" key={(asked.edition, @numbers)} on.submit={await save(form)}>
      <h2>"Carry the rest?"</h2>
      <div class="excerpt">"Amendments to be recorded as carried: {@numbers}."</div>
      if @rivalry is some(reason) {
        <div class="alert warning" role="alert">{reason}</div>
      } else {
        <CountFields/>
        <p class="remark">"A count is optional. If you give one, it’s saved with each of them."</p>
      }
      <footer>
        <button type="button" on.click={on.close()}>"Cancel"</button>
        <button class="primary" disabled={@rivalry is not none}>"Record as carried"</button>
      </footer>
    </form>
  </FormDialog>
}
