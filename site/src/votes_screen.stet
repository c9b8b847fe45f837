// Where the clerk records how the council voted, and sees the minutes that will result.
import calls { Seen }
import router
import widgets/dialog
import ../../share/amending { amend }
import ../../share/dates { weekday_date }
import ../../share/sheet { Sheet }
import ../../share/tally { Tally }
import ../../src/account
import ../../src/approval
import ../../src/minutes { Record }
import ../../src/voting
import ./book { Paper, PlainText }
import ./entered { count_results }
import ./meeting_page { MeetingPage }
import ./result_controls { CountForm, Opened, ResultPicker }
import ./sheet_paper { CountLine, SheetPaper }

view VotesScreen(id: Text) at "/minutes/{id}/votes" in MeetingPage {
  live record = await Server.minutes.record(id)
  live summary = await Server.minutes.summary(id)
  live profile = await Server.account.profile()

  if not @profile.is_clerk {
    <p class="empty">"Only the clerk records the votes."</p>
    return
  }
  match @summary.phase {
    :awaiting_results => <Session record={@record}/>
    :approved => <p class="empty">
      <a href="/minutes/{id}/approved">"These minutes have been approved."</a>
    </p>
    :issued => <p class="empty">
      "You can record the votes from {weekday_date(@record.timetable.vote_on)}."
    </p>
    else => <p class="empty">"No amendment sheet is out for these minutes."</p>
  }
}

// The screen doesn't await the tally itself, since anyone but the clerk would be refused it.
view Session(record: Record) {
  live tally = Server.voting.tally(record.id)

  if @tally is some(shown) {
    <Results key={shown.edition} record={record} tally={shown}/>
  }
}

// Every amendment is drawn from the tally, so what the clerk approves is what she's looking at.
view Results(record: Record, tally: Tally) {
  live changes = tally.lines.map(it => it.change)
  live sheet = Sheet(record.draft, @changes, tally.edition)
  live carried = @sheet.amendments.filter(it => tally.lines[it.number - 1].is_carried())
  var counting: Opened? = none

  fn approve() {
    // The question is about this tally, whatever arrives while she reads it.
    seen = Seen.of(tally)
    numbers = @carried.map(it => "{it.number}").join(", ")
    detail = "Amendments carried: {if numbers.is_empty() { "none" } else { numbers }}. Nobody can change the minutes afterward, not even you."
    if await dialog.confirm(
      "Approve and close these minutes?",
      detail: detail,
      accept: "Approve and close",
    ) {
      await Server.approval.approve(record.id, seen)
      router.push("/minutes/{record.id}/approved")
    }
  }

  <div class="toolbar">
    <p role="status">"Results saved: {count_results(tally)} of {tally.lines.size}."</p>
    <button
      class="primary"
      disabled={count_results(tally) < tally.lines.size}
      on.click={await approve()}
    >
      "Approve the minutes"
    </button>
  </div>
  <div class="facing-pages">
    <SheetPaper record={record} sheet={@sheet}>
      view below(amendment) {
        if tally.lines.get(amendment.number - 1) is some(line) {
          label = "{amendment.number}"
          if line.verdict is some(verdict) { <CountLine verdict={verdict}/> }
          <ResultPicker meeting_id={record.id} line={line} label={label} on.count={@counting = Opened { line, amendment, label }}/>
        }
      }
    </SheetPaper>
    <Paper kind="As they would read" occasion={record.occasion}>
      <PlainText paragraphs={amend(record.draft, @carried.map(it => it.change))}/>
    </Paper>
  </div>
  if @counting is some(opened) {
    <CountForm meeting_id={record.id} opened={opened} on.close={@counting = none}/>
  }
}
