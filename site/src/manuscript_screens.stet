// Where the clerk types minutes, reads them over as they'll be printed, and publishes them.
import calls
import editing { Draft }
import router
import widgets/dialog
import widgets/toasts
import ../../share/dates { weekday_date }
import ../../share/manuscript { paragraphs_of }
import ../../share/paragraphs { Paragraph }
import ../../src/drafting
import ../../src/meeting { Manuscript }
import ./book { Paper, PlainText }
import ./layout { Field, WidePage }

view NewMinutes() at "/desk/new" in WidePage {
  var draft = Draft<Manuscript>.blank()

  <title>"New minutes"</title>
  <h1>"New minutes"</h1>
  <form
    edits={edit @draft}
    key={1}
    on.submit={
      id = await Server.drafting.add(form)
      router.push("/desk/drafts/{id}")
    }
  >
    <ManuscriptFields manuscript={edit @draft}/>
    <footer><button class="primary">"Save and read over"</button></footer>
  </form>
}

view EditMinutes(id: Text) at "/desk/drafts/{id}/edit" in WidePage {
  live saved = await Server.drafting.one(id)
  var draft = Draft.of(@saved.manuscript)

  <title>"Edit the minutes"</title>
  <h1>"Edit the minutes"</h1>
  <form
    edits={edit @draft}
    key={id}
    on.submit={
      await Server.drafting.save(id, form)
      router.push("/desk/drafts/{id}")
    }
  >
    <ManuscriptFields manuscript={edit @draft}/>
    <footer>
      <button class="primary">"Save and read over"</button>
      <button type="button" on.click={router.push("/desk/drafts/{id}")}>"Cancel"</button>
    </footer>
  </form>
}

view ManuscriptFields(edit manuscript: Draft<Manuscript>) {
  <div class="columns">
    <Field label="Council or committee" value={edit @manuscript.occasion.body} required/>
    <Field label="Place" value={edit @manuscript.occasion.place} required/>
  </div>
  <div class="columns">
    <Field label="Held on" type="date" value={edit @manuscript.occasion.held_on} required/>
    <Field
      label="Last day for requests"
      type="date"
      value={edit @manuscript.timetable.closes_on}
      required
    />
    <Field label="Day of the vote" type="date" value={edit @manuscript.timetable.vote_on} required/>
  </div>
  <label>
    "The minutes"
    <small>
      "Begin each item with a line such as “4. The duck pond”. Every other line is a paragraph."
    </small>
    <textarea aria-label="The minutes" value={edit @manuscript.text}></textarea>
  </label>
}

type Proofs = set(List<Paragraph>) | unreadable(Text)

fn proofs_of(text: Str) -> Proofs {
  :set(paragraphs_of(text) catch problem { return :unreadable(problem.message) })
}

view ReadOver(id: Text) at "/desk/drafts/{id}" in WidePage {
  live saved = await Server.drafting.one(id)
  live decision = calls.deciding_on(@saved)
  live timetable = @saved.manuscript.timetable

  fn publish() {
    detail = "Anyone will be able to read it, and only a vote of the council can change its words."
    if not await dialog.confirm("Publish this draft?", detail: detail, accept: "Publish") { return }
    await Server.drafting.publish(@decision.seen)
    toasts.show("The draft is published.", kind: :success)
    router.push("/minutes/{id}")
  }

  fn discard() {
    if await dialog.confirm(
      "Discard these minutes?",
      accept: "Discard them",
      is_destructive: true,
    ) {
      await Server.drafting.discard(@decision.seen)
      router.push("/desk")
    }
  }

  <title>"Read over the minutes"</title>
  <header>
    <hgroup>
      <h1>"Read it over"</h1>
      <p>
        "Requests will be taken until {weekday_date(@timetable.closes_on)}, "
        "for a vote on {weekday_date(@timetable.vote_on)}."
      </p>
    </hgroup>
    <button class="ghost" on.click={await discard()}>"Discard"</button>
    <a class="button" href="/desk/drafts/{id}/edit">"Edit"</a>
    <button class="primary" on.click={await publish()}>"Publish the draft"</button>
  </header>
  match proofs_of(@saved.manuscript.text) {
    :unreadable(problem) => <p class="alert warning">{problem}</p>
    :set(paragraphs) => {
      <Paper kind="Draft minutes" occasion={@saved.manuscript.occasion}>
        <PlainText paragraphs={paragraphs}/>
      </Paper>
    }
  }
}
