// The form in which a resident asks for a correction.
import form_state
import widgets/toasts
import ../../share/amending { Change }
import ../../share/basis { Basis }
import ../../share/paragraphs { Paragraph, Passage, words_in }
import ../../share/quoting { quote }
import ../../src/requests
import ./form_dialog { FormDialog }
import ./redline { Redline }

pub view RequestForm(meeting_id: Text, draft: [Paragraph], passage: Passage, on.close, on.sent) {
  var wording = passage.words(draft)?.join(" ") else ""
  live preview = quote(draft, Change { passage, insert: words_in(@wording) })

  <FormDialog
    aria-label="Your correction"
    class="request-dialog"
    has_typing={form_state.is_dirty("request")}
    on.close={await on.close()}
  >
    // allow(unchecked-edit): It starts from the draft's words, but only ever adds a request.
    <form
      id="request"
      key={passage}
      on.submit={
        await Server.requests.send(meeting_id, passage, form)
        toasts.show("Your request is with the clerk.", kind: :success)
        await on.sent()
      }
    >
      <hgroup>
        <h2>"What should it say?"</h2>
        <p>
          "{@preview.item}. This goes only to the clerk. If she uses your wording, she won’t say who asked."
        </p>
      </hgroup>
      <div class="excerpt"><Redline quote={@preview}/></div>
      <label>
        "Your wording"
        <textarea
          aria-label="Your wording"
          name="wording"
          class="wording"
          value={edit @wording}
          autofocus
        ></textarea>
        <small>"Leave this empty to strike the words and put nothing in their place."</small>
      </label>
      <fieldset name="basis">
        <legend>"How do you know?"</legend>
        <div class="row">
          for basis in Basis.all {
            <label>
              <input type="radio" name="basis" value={basis.name} required/>{basis.own_words}
            </label>
          }
        </div>
      </fieldset>
      <label>
        "Anything else the clerk should know (optional)" <textarea name="explanation"></textarea>
      </label>
      <footer>
        <button type="button" on.click={on.close()}>"Cancel"</button>
        <button class="primary">"Send to the clerk"</button>
      </footer>
    </form>
  </FormDialog>
}
