// The sheet and the floor's amendments on the votes screen, each with the clerk's controls.
import calls { Seen }
import widgets/dialog
import ../../share/floor { FloorAmendment, Movers }
import ../../share/quoting { Quote }
import ../../share/sheet { Sheet }
import ../../share/tally { Tally }
import ../../src/minutes { Record }
import ../../src/moving
import ./name_warning { FloorWarnings }
import ./result_picker { ResultPicker }
import ./sheet_paper { CountLine, SheetPaper }
import ./tally_row { Row, row_of }

pub view TallyPaper(record: Record, tally: Tally, names: [Text], on.count: Row, on.correct: Row) {
  // A result leaves `changes` as it was, so the amendments aren't quoted again for each one.
  live changes = tally.lines.map(it => it.change)
  live amendments = Sheet(record.draft, @changes, tally.edition).amendments
  live sheet = Sheet { edition: tally.edition, amendments: @amendments[..tally.sheet_size] }
  live floor = @amendments.filter_map(amendment => {
    FloorAmendment { amendment, movers: try tally.lines[amendment.position()].movers }
  })

  <SheetPaper record={record} sheet={@sheet} floor={@floor}>
    view beside(amendment) {
      if row_of(tally, amendment) is some(row) and row.line.movers is not none {
        <FloorButtons meeting_id={record.id} row={row} on.correct={on.correct(row)}/>
      }
    }
    view below(amendment) {
      row = row_of(tally, amendment) else return
      if row.line.movers is some(Movers { mover, seconder }) {
        <div class="warnings">
          <FloorWarnings
            wording={amendment.quote.insert}
            mover={mover}
            seconder={seconder}
            names={names}
          />
        </div>
      }
      if row.line.verdict is some(verdict) { <CountLine verdict={verdict}/> }
      <ResultPicker
        meeting_id={record.id}
        line={row.line}
        label={row.label}
        on.count={on.count(row)}
      />
    }
  </SheetPaper>
}

view FloorButtons(meeting_id: Text, row: Row, on.correct) {
  <div class="row together screen-only">
    <button class="link" aria-label="Correct amendment {row.label}" on.click={on.correct()}>
      "Correct"
    </button>
    <button
      class="link"
      aria-label="Remove amendment {row.label}"
      on.click={await remove(meeting_id, row)}
    >
      "Remove"
    </button>
  </div>
}

fn remove(meeting_id: Text, row: Row) {
  Quote { strike, insert, .. } = row.amendment.quote
  detail = "It puts {if insert.is_empty() { "nothing" } else { "“{insert}”" }} in place of “{strike}”. Its result goes with it, and later floor amendments move up with theirs."
  if await dialog.confirm(
    "Remove amendment {row.label}?",
    detail: detail,
    accept: "Remove it",
    is_destructive: true,
  ) {
    // allow(unchecked-edit): The question quoted this line, whatever has arrived since.
    await Server.moving.remove(meeting_id, Seen.of(row.line))
  }
}
