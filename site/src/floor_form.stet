// Where the clerk enters an amendment that a councillor has moved, or corrects one.
import calls { Seen }
import ../../src/minutes { Record }
import ../../src/moving
import ./choosable { ChoosableDraft, scroll_to }
import ./chooser { word_chooser }
import ./form_dialog { FormDialog, amendment_has_changed, explained }
import ./layout { Field }
import ./name_warning { FloorWarnings }
import ./tally_row { Row }
import ./wording_field { WordingField, change_in, focus_wording }

// `opened` is the amendment to correct, or none for a new one.
pub view FloorForm(record: Record, edition: Int, opened: Row?, names: [Text], on.close) {
  live was = opened?.line
  live chooser = word_chooser(record.draft, initial: opened?.line.change.passage)
  live chosen = @chooser.chosen
  var typed: Text? = opened?.line.change.insert.join(" ")
  var mover = opened?.line.movers?.mover else ""
  var seconder = opened?.line.movers?.seconder else ""
  live has_typing = @typed != @was?.change.insert.join(" ")
    or @mover != (@was?.movers?.mover else "")
    or @seconder != (@was?.movers?.seconder else "")

  <FormDialog
    aria-label="A floor amendment"
    class="request-dialog"
    has_typing={@has_typing}
    on.close={await on.close()}
  >
    // allow(unchecked-edit): A correction passes the line that the form began from, as a Seen.
    <form
      key={(edition, opened?.line.id)}
      on.submit={
        passage = @chosen else return
        if @was is some(line) {
          await Server.moving.correct(record.id, Seen.of(line), passage, form) catch refusal {
            fail explained(refusal, amendment_has_changed)
          }
        } else {
          await Server.moving.add(record.id, edition, passage, form)
        }

        await on.close()
      }
    >
      <h2 tabindex="-1" autofocus>
        if opened is some(it) { "Correct amendment {it.label}" } else { "Moved from the floor" }
      </h2>
      <fieldset>
        <legend>"Select the words to strike, or tap the first and the last"</legend>
        <div class="excerpt draft" on.mount={if @chosen is some(passage) { scroll_to(passage) }}>
          <ChoosableDraft chooser={@chooser} on.confirm={focus_wording()}/>
        </div>
      </fieldset>
      <WordingField chooser={@chooser} typed={edit @typed}/>
      <div class="pair">
        <Field label="Moved by" name="mover" value={@mover} on.input={@mover = value}/>
        <Field label="Seconded by" name="seconder" value={@seconder} on.input={@seconder = value}/>
      </div>
      <FloorWarnings wording={@typed else ""} mover={@mover} seconder={@seconder} names={names}/>
      if @was?.verdict is not none and change_in(@chooser, @typed) != @was?.change {
        <p class="remark">"Changing what it strikes or inserts will clear its result."</p>
      }
      <footer>
        <button type="button" on.click={on.close()}>"Cancel"</button>
        <button class="primary" disabled={@chosen is none}>"Save the amendment"</button>
      </footer>
    </form>
  </FormDialog>
}
