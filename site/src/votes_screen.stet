// Where the clerk records how the council voted, and sees the minutes that will result.
import calls { Seen }
import router
import widgets/dialog
import ../../share/amending { amend }
import ../../share/dates { weekday_date }
import ../../share/floor { FloorAmendment, Movers, label_of }
import ../../share/quoting { Quote }
import ../../share/sheet { Amendment, Sheet }
import ../../share/tally { Tally }
import ../../src/account
import ../../src/approval
import ../../src/minutes { Record }
import ../../src/moving
import ../../src/review
import ../../src/voting
import ./book { Paper, PlainText }
import ./count_form { CountForm }
import ./entered { count_results, entries_in }
import ./floor_form { FloorForm, FloorWarnings }
import ./meeting_page { MeetingPage }
import ./rest_form { RestForm }
import ./result_picker { ResultPicker }
import ./sheet_paper { CountLine, SheetPaper }
import ./tally_row { Row }

view VotesScreen(id: Text) at "/minutes/{id}/votes" in MeetingPage {
  live record = await Server.minutes.record(id)
  live summary = await Server.minutes.summary(id)
  live profile = await Server.account.profile()

  if not @profile.is_clerk {
    <p class="empty">"Only the clerk records the votes."</p>
    return
  }
  match @summary.phase {
    :awaiting_results => <Session record={@record}/>
    :approved => <p class="empty">
      <a href="/minutes/{id}/approved">"These minutes have been approved."</a>
    </p>
    :issued => <BeforeTheDay record={@record}/>
    else => <p class="empty">"No amendment sheet is out for these minutes."</p>
  }
}

view BeforeTheDay(record: Record) {
  live tally = Server.voting.tally(record.id)

  <p class="empty">
    "You can record the votes from {weekday_date(record.timetable.vote_on)}."
    if @tally is some(saved) and entries_in(saved) is some(entries) {
      " Your {entries} are kept until then."
    }
  </p>
}

// The screen doesn't await the tally itself, since anyone but the clerk would be refused it.
view Session(record: Record) {
  live tally = Server.voting.tally(record.id)
  live senders = Server.review.senders(record.id)

  if @tally is some(shown) and @senders is some(names) {
    <Results key={shown.edition} record={record} tally={shown} names={names}/>
  }
}

type Form = counting(Row) | carrying_rest(Tally) | moving | correcting(Row)

// Every amendment is drawn from the tally, so what the clerk approves is what she's looking at.
view Results(record: Record, tally: Tally, names: [Text]) {
  live changes = tally.lines.map(it => it.change)
  live amendments = Sheet(record.draft, @changes, tally.edition).amendments
  live sheet = Sheet { edition: tally.edition, amendments: @amendments[..tally.sheet_size] }
  live floor = @amendments.filter_map(amendment => {
    FloorAmendment { amendment, movers: try tally.lines[amendment.number - 1].movers }
  })

  live carried = @amendments.filter(it => tally.lines[it.number - 1].is_carried())
  var open_form: Form? = none

  fn remove(opened: Row) {
    Quote { strike, insert, .. } = opened.amendment.quote
    detail = "It puts {if insert.is_empty() { "nothing" } else { "“{insert}”" }} in place of “{strike}”. Its result goes with it, and later floor amendments move up with theirs."
    if await dialog.confirm(
      "Remove amendment {opened.label}?",
      detail: detail,
      accept: "Remove it",
      is_destructive: true,
    ) {
      // allow(unchecked-edit): The question quoted this line, whatever has arrived since.
      await Server.moving.remove(record.id, Seen.of(opened.line))
    }
  }

  fn approve() {
    // allow(unchecked-edit): The question is about this tally, whatever arrives while she reads it.
    seen = Seen.of(tally)
    numbers = @carried.map(it => label_of(it.number, tally.sheet_size)).join(", ")
    detail = "Amendments carried: {if numbers.is_empty() { "none" } else { numbers }}. Nobody can change the minutes afterward, not even you."
    if await dialog.confirm(
      "Approve and close these minutes?",
      detail: detail,
      accept: "Approve and close",
    ) {
      await Server.approval.approve(record.id, seen)
      router.push("/minutes/{record.id}/approved")
    }
  }

  <div class="toolbar">
    <p role="status">"Results saved: {count_results(tally)} of {tally.lines.size}."</p>
    <button on.click={@open_form = :moving}>"Add from the floor"</button>
    <button disabled={tally.rest().is_empty()} on.click={@open_form = :carrying_rest(tally)}>
      "Carry the rest"
    </button>
    <button
      class="primary"
      disabled={count_results(tally) < tally.lines.size}
      on.click={await approve()}
    >
      "Approve the minutes"
    </button>
  </div>
  <div class="facing-pages">
    <SheetPaper record={record} sheet={@sheet} floor={@floor}>
      view beside(amendment) {
        opened = opened_at(tally, amendment) else return
        if opened.line.movers is not none {
          <div class="row together screen-only">
            <button
              class="link"
              aria-label="Correct amendment {opened.label}"
              on.click={@open_form = :correcting(opened)}
            >
              "Correct"
            </button>
            <button
              class="link"
              aria-label="Remove amendment {opened.label}"
              on.click={await remove(opened)}
            >
              "Remove"
            </button>
          </div>
        }
      }
      view below(amendment) {
        opened = opened_at(tally, amendment) else return
        if opened.line.movers is some(Movers { mover, seconder }) {
          <div class="warnings">
            <FloorWarnings
              wording={amendment.quote.insert}
              mover={mover}
              seconder={seconder}
              names={names}
            />
          </div>
        }
        if opened.line.verdict is some(verdict) { <CountLine verdict={verdict}/> }
        <ResultPicker
          meeting_id={record.id}
          line={opened.line}
          label={opened.label}
          on.count={@open_form = :counting(opened)}
        />
      }
    </SheetPaper>
    <Paper kind="As they would read" occasion={record.occasion}>
      <PlainText paragraphs={amend(record.draft, @carried.map(it => it.change))}/>
    </Paper>
  </div>
  match @open_form {
    some(:counting(opened)) => <CountForm
      meeting_id={record.id}
      opened={opened}
      on.close={@open_form = none}
    />
    some(:carrying_rest(asked)) => <RestForm
      meeting_id={record.id}
      asked={asked}
      on.close={@open_form = none}
    />
    some(:moving) => <FloorForm
      record={record}
      edition={tally.edition}
      opened={none}
      names={names}
      on.close={@open_form = none}
    />
    some(:correcting(opened)) => <FloorForm
      record={record}
      edition={tally.edition}
      opened={opened}
      names={names}
      on.close={@open_form = none}
    />
    none => {}
  }
}

fn opened_at(tally: Tally, amendment: Amendment) -> Row? {
  line = try tally.lines.get(amendment.number - 1)
  Row { line, amendment, label: label_of(amendment.number, tally.sheet_size) }
}
