// Where the clerk records how the council voted, and sees the minutes that will result.
import calls { Seen }
import router
import widgets/dialog
import ../../share/amending { amend }
import ../../share/dates { weekday_date }
import ../../share/tally { Tally }
import ../../src/account
import ../../src/approval
import ../../src/minutes { Record }
import ../../src/review
import ../../src/voting
import ./book { Paper, PlainText }
import ./count_form { CountForm }
import ./entered { count_results, entries_in, list_carried }
import ./floor_form { FloorForm }
import ./meeting_page { MeetingPage }
import ./rest_form { RestForm }
import ./tally_paper { TallyPaper }
import ./tally_row { Row }

view VotesScreen(id: Text) at "/minutes/{id}/votes" in MeetingPage {
  live record = await Server.minutes.record(id)
  live summary = await Server.minutes.summary(id)
  live profile = await Server.account.profile()

  if not @profile.is_clerk {
    <p class="empty">"Only the clerk records the votes."</p>
    return
  }
  match @summary.phase {
    :awaiting_results => <FromTheDay record={@record}/>
    :approved => <p class="empty">
      <a href="/minutes/{id}/approved">"These minutes have been approved."</a>
    </p>
    :issued => <BeforeTheDay record={@record}/>
    else => <p class="empty">"No amendment sheet is out for these minutes."</p>
  }
}

view BeforeTheDay(record: Record) {
  live tally = Server.voting.tally(record.id)

  <p class="empty">
    "You can record the votes from {weekday_date(record.timetable.vote_on)}."
    if @tally is some(saved) and entries_in(saved) is some(entries) {
      " Your {entries} are kept until then."
    }
  </p>
}

// The screen doesn't await the tally itself, since anyone but the clerk would be refused it.
view FromTheDay(record: Record) {
  live tally = Server.voting.tally(record.id)
  live senders = Server.review.senders(record.id)

  if @tally is some(shown) and @senders is some(names) {
    <Results key={shown.edition} record={record} tally={shown} names={names}/>
  }
}

// The floor's form is on the amendment to correct, or on none for a new one.
type Form = count(Row) | rest(Tally) | floor(Row?)

// Every amendment is drawn from the tally, so what the clerk approves is what she's looking at.
view Results(record: Record, tally: Tally, names: [Text]) {
  live carried = tally.lines.filter(it => it.is_carried()).map(it => it.change)
  var open_form: Form? = none

  <Toolbar
    meeting_id={record.id}
    tally={tally}
    on.add={@open_form = :floor(none)}
    on.carry_rest={@open_form = :rest(tally)}
  />
  <div class="facing-pages">
    <TallyPaper
      record={record}
      tally={tally}
      names={names}
      on.count={@open_form = :count(value)}
      on.correct={@open_form = :floor(value)}
    />
    <Paper kind="As they would read" occasion={record.occasion}>
      <PlainText paragraphs={amend(record.draft, @carried)}/>
    </Paper>
  </div>
  match @open_form {
    some(:count(row)) => <CountForm
      meeting_id={record.id}
      opened={row}
      on.close={@open_form = none}
    />
    some(:rest(asked)) => <RestForm
      meeting_id={record.id}
      asked={asked}
      on.close={@open_form = none}
    />
    some(:floor(row)) => <FloorForm
      record={record}
      edition={tally.edition}
      opened={row}
      names={names}
      on.close={@open_form = none}
    />
    none => {}
  }
}

view Toolbar(meeting_id: Text, tally: Tally, on.add, on.carry_rest) {
  fn approve() {
    // allow(unchecked-edit): The question is about this tally, whatever arrives while she reads it.
    seen = Seen.of(tally)
    if await dialog.confirm(
      "Approve and close these minutes?",
      detail: "Amendments carried: {list_carried(tally)}. Nobody can change the minutes afterward, not even you.",
      accept: "Approve and close",
    ) {
      await Server.approval.approve(meeting_id, seen)
      router.push("/minutes/{meeting_id}/approved")
    }
  }

  <div class="toolbar">
    <p role="status">"Results saved: {count_results(tally)} of {tally.lines.size}."</p>
    <button on.click={on.add()}>"Add from the floor"</button>
    <button disabled={tally.rest().is_empty()} on.click={on.carry_rest()}>"Carry the rest"</button>
    <button
      class="primary"
      disabled={count_results(tally) < tally.lines.size}
      on.click={await approve()}
    >
      "Approve the minutes"
    </button>
  </div>
}
