// Lets the clerk extend the time for requests, or follow a meeting that has been moved.
import editing { Draft }
import widgets/dialog
import ../../src/drafting
import ../../src/meeting { Timetable }
import ../../src/minutes { Summary }
import ./layout { Field }

pub view DatesForm(meeting: Summary, on.close) {
  var draft = Draft.of(meeting.timetable)

  fn agrees_to(timetable: Timetable) -> Bool {
    if not await Server.drafting.would_end_requests(meeting.id, timetable) { return true }
    await dialog.confirm(
      "End requests now?",
      detail: "That last day has passed, so residents won’t be able to send any more.",
      accept: "End them",
      decline: "Keep them open",
    )
  }

  <dialog.Dialog aria-label="The dates" on.close={on.close()}>
    <form
      edits={edit @draft}
      key={meeting.id}
      on.submit={
        // allow(unchecked-edit): This only asks, and saves nothing.
        if not await agrees_to(form) { return }
        await Server.drafting.reschedule(meeting.id, form)
        await on.close()
      }
    >
      <h2>"The dates"</h2>
      <Field label="Last day for requests" type="date" value={edit @draft.closes_on} required/>
      <Field label="Day of the vote" type="date" value={edit @draft.vote_on} required/>
      <footer>
        <button type="button" on.click={on.close()}>"Cancel"</button>
        <button class="primary">"Save"</button>
      </footer>
    </form>
  </dialog.Dialog>
}
