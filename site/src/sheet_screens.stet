// The amendment sheet as the public reads it, and as the clerk checks it beforehand.
import calls { Seen }
import router
import widgets/dialog
import widgets/toasts
import ../../share/dates { long_date, weekday_date }
import ../../share/tidying { plain }
import ../../src/account
import ../../src/meeting { Edition }
import ../../src/minutes
import ../../src/review
import ../../src/sheets
import ../../src/voting
import ./badges { OutcomeBadge }
import ./entered { entries_in }
import ./meeting_page { MeetingPage }
import ./name_warning { NameWarning, by_reason, names_to_keep_from }
import ./sheet_paper { CountLine, SheetPaper }

view SheetScreen(id: Text) at "/minutes/{id}/sheet" in MeetingPage {
  live record = await Server.minutes.record(id)
  live viewer = await Server.account.viewer()

  if @record.sheet is some(sheet) {
    if @viewer?.is_clerk == true and @record.approval is none {
      <Recall meeting_id={id}/>
    }
    verdicts = @record.approval?.verdicts else []
    <SheetPaper record={@record} sheet={sheet} floor={@record.approval?.floor else []}>
      view beside(amendment) {
        if verdicts.get(amendment.position()) is some(verdict) {
          <OutcomeBadge outcome={verdict.outcome}/>
        }
      }
      view below(amendment) {
        if verdicts.get(amendment.position()) is some(verdict) { <CountLine verdict={verdict}/> }
      }
    </SheetPaper>
  } else {
    <p class="empty">
      "The clerk will issue the amendment sheet for the vote on {weekday_date(@record.timetable.vote_on)}."
    </p>
  }
  if not @record.editions.is_empty() { <Editions editions={@record.editions}/> }
}

view Editions(editions: [Edition]) {
  <section class="editions">
    <h2>"Editions of the sheet"</h2>
    <ul>
      for edition in editions {
        <li>
          "Edition {edition.number}"
          if edition.issued_on is some(day) { ", issued on {long_date(day)}" }
          if edition.recalled_on is some(day) { ", recalled on {long_date(day)}" }
        </li>
      }
    </ul>
  </section>
}

view Recall(meeting_id: Text) {
  live tally = Server.voting.tally(meeting_id)

  fn recall() {
    shown = @tally else return
    var detail = "The sheet and residents’ answers will be hidden until you issue the next edition."
    if entries_in(shown) is some(entries) { detail += " {entries} will be lost." }
    if await dialog.confirm("Recall this sheet?", detail: detail, accept: "Recall it") {
      // allow(unchecked-edit): The question was about this tally, whatever has arrived since.
      await Server.sheets.recall(meeting_id, Seen.of(shown))
      router.push("/minutes/{meeting_id}/review")
    }
  }

  <div class="toolbar">
    <p>
      "This sheet is public. To change it, recall it and issue a new edition. Amendments from the floor go on your votes screen, and need no recall."
    </p>
    <button disabled={@tally is none} on.click={await recall()}>"Recall the sheet"</button>
  </div>
}

view IssueScreen(id: Text) at "/minutes/{id}/issue" in MeetingPage {
  live record = await Server.minutes.record(id)
  live summary = await Server.minutes.summary(id)
  live preview = await Server.sheets.preview(id)
  live margin = await Server.review.margin(id)
  live names = @margin.memories.map(it => it.name)
  live decision = calls.deciding_on(@preview.sheet)

  fn issue() {
    var detail = "It becomes public, and each resident can read your answer to their own request."
    if @summary.phase is :open {
      detail += " Requests were to be taken until {weekday_date(@record.timetable.closes_on)}, and this ends them early."
    }

    if await dialog.confirm("Issue this sheet?", detail: detail, accept: "Issue it") {
      await Server.sheets.issue(id, @decision.seen)
      toasts.show("The sheet is issued.", kind: :success)
      router.push("/minutes/{id}/sheet")
    }
  }

  if @record.sheet is not none {
    <p class="empty"><a href="/minutes/{id}/sheet">"The sheet has been issued."</a></p>
    return
  }
  <div class="toolbar">
    if @preview.unsettled > 0 {
      <p>
        "This is a private preview. Settle {@preview.unsettled.with_noun("more request", "more requests")} before you issue it."
      </p>
    } else {
      <p>"This is a private preview, and it’s ready to issue."</p>
    }
    <button class="primary" disabled={@preview.unsettled > 0} on.click={await issue()}>
      "Issue the sheet"
    </button>
  </div>
  for amendment in @preview.sheet.amendments {
    <NameWarning
      subject="Amendment {amendment.number}"
      text={amendment.quote.insert}
      names={@names}
    />
  }
  for reason, answered in by_reason(@margin.memories) {
    items = Set.of(answered.map(it => @record.draft[it.change.passage.paragraph].label()))
    <NameWarning
      subject="Your reason “{plain(reason)}” ({items.keys().join(", ")})"
      text={reason}
      names={names_to_keep_from(answered, @margin.memories)}
      audience={:another_resident}
    />
  }
  <SheetPaper record={@record} sheet={@preview.sheet}/>
}
