// Where the clerk records how the council voted, and sees the minutes that will result.
import calls
import router
import widgets/dialog
import ../../share/amending { amend }
import ../../share/dates { weekday_date }
import ../../share/sheet { Amendment, Sheet }
import ../../share/votes { Outcome }
import ../../src/account
import ../../src/approval
import ../../src/minutes { Record }
import ./book { Paper, PlainText }
import ./meeting_page { MeetingPage }
import ./sheet_paper { SheetPaper }

view VotesScreen(id: Text) at "/minutes/{id}/votes" in MeetingPage {
  live record = await Server.minutes.record(id)
  live summary = await Server.minutes.summary(id)
  live profile = await Server.account.profile()

  if not @profile.is_clerk {
    <p class="empty">"Only the clerk records the votes."</p>
    return
  }
  match (@summary.phase, @record.sheet) {
    // A new edition may number its amendments differently, so its results start afresh.
    (:awaiting_results, some(sheet)) => <Tally key={sheet.edition} record={@record} sheet={sheet}/>
    (:approved, _) => <p class="empty">
      <a href="/minutes/{id}/approved">"These minutes have been approved."</a>
    </p>
    (:issued, _) => <p class="empty">
      "You can record the votes from {weekday_date(@record.timetable.vote_on)}."
    </p>
    else => <p class="empty">"No amendment sheet is out for these minutes."</p>
  }
}

view Tally(record: Record, sheet: Sheet) {
  var results = Map<Int, Outcome>()  // by the amendment's number
  live outcomes =
    sheet.amendments.filter_map(it => @results.get(it.number).map(found => copy found))
  live missing = sheet.amendments.size - @outcomes.size
  live carried = sheet.amendments.filter(it => @results.get(it.number) is some(:carried))
  live decision = calls.deciding_on(sheet)

  task guard_results {
    run while @results.size > 0

    await router.ask_before_leaving("Leave, and lose the results that you’ve entered?")
  }

  fn approve() {
    numbers = @carried.map(it => "{it.number}").join(", ")
    detail = "Amendments carried: {if numbers.is_empty() { "none" } else { numbers }}. Nobody can change the minutes afterward, not even you."
    if await dialog.confirm(
      "Approve and close these minutes?",
      detail: detail,
      accept: "Approve and close",
    ) {
      await Server.approval.approve(record.id, @decision.seen, @outcomes)
      router.push("/minutes/{record.id}/approved")
    }
  }

  <div class="toolbar">
    <p role="status">
      "Results entered: {@outcomes.size} of {sheet.amendments.size}. They’re saved when you approve."
    </p>
    <button class="primary" disabled={@missing > 0} on.click={await approve()}>
      "Approve the minutes"
    </button>
  </div>
  <div class="facing-pages">
    <SheetPaper record={record} sheet={sheet}>
      view beside(amendment) {
        <OutcomePicker amendment={amendment} results={edit @results}/>
      }
    </SheetPaper>
    <Paper kind="As they would read" occasion={record.occasion}>
      <PlainText paragraphs={amend(record.draft, @carried.map(it => it.change))}/>
    </Paper>
  </div>
}

view OutcomePicker(amendment: Amendment, edit results: Map<Int, Outcome>) {
  live has_rival_carried = amendment.rivals.any(number => @results.get(number) is some(:carried))

  <div class="segmented">
    for outcome in Outcome.all {
      <button
        aria-label="{outcome.label}: amendment {amendment.number}"
        aria-pressed={@results.get(amendment.number) == outcome}
        disabled={outcome is :carried and @has_rival_carried}
        on.click={@results[amendment.number] = outcome}
      >
        {outcome.label}
      </button>
    }
  </div>
}
