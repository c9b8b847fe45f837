// Lets the clerk extend the time for requests, or follow a meeting that has been moved.
import editing { Draft }
import widgets/dialog
import ../../src/drafting
import ../../src/minutes { Summary }
import ./layout { Field }

pub view DatesForm(meeting: Summary, on.close) {
  var draft = Draft.of(meeting.timetable)

  <dialog.Dialog aria-label="The dates" on.close={on.close()}>
    <form
      edits={edit @draft}
      key={meeting.id}
      on.submit={
        await Server.drafting.reschedule(meeting.id, form)
        await on.close()
      }
    >
      <h2>"The dates"</h2>
      <Field label="Last day for requests" type="date" value={edit @draft.closes_on} required/>
      <Field label="Day of the vote" type="date" value={edit @draft.vote_on} required/>
      <footer>
        <button type="button" on.click={on.close()}>"Cancel"</button>
        <button class="primary">"Save"</button>
      </footer>
    </form>
  </dialog.Dialog>
}
