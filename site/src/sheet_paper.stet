// The amendment sheet, set out as the motions that councillors vote on.
import locale
import ../../share/dates { long_date }
import ../../share/floor { FloorAmendment, Movers, label_of }
import ../../share/sheet { Amendment, Sheet }
import ../../share/votes { Verdict }
import ../../src/minutes { Record }
import ./book { Paper }
import ./names { Name }
import ./redline { Appearance, Redline }

// `beside` draws whatever goes with each amendment's title, such as its result, and `below`
// whatever follows its motion.
pub view SheetPaper(
  record: Record,
  sheet: Sheet,
  floor: [FloorAmendment] = [],
  beside: view(Amendment),
  below: view(Amendment),
) {
  // A printout of the preview mustn't pass for the real thing.
  live kind = if record.sheet is none { "Amendment sheet (preview)" } else { "Amendment sheet" }

  <Paper kind={@kind} occasion={record.occasion}>
    if record.editions.get(sheet.edition - 1)?.issued_on is some(day) {
      <p class="dateline">
        "This sheet was issued on {long_date(day)}"
        if day > record.timetable.vote_on { ", " <strong>"after the day of the vote"</strong> }
        "."
      </p>
    }
    <p class="preamble">
      if sheet.edition > 1 {
        <strong>"Edition {sheet.edition}, which replaces any earlier sheet. "</strong>
      }
      "For the meeting of {long_date(record.timetable.vote_on)}. "
      if sheet.amendments.is_empty() {
        "The clerk recommends that the minutes be approved as drafted."
      } else {
        "The clerk puts forward these amendments to the draft minutes."
      }
    </p>
    for amendment in sheet.amendments {
      <Article amendment={amendment} sheet_size={sheet.amendments.size}>
        view title() { beside(amendment) }
        below(amendment)
      </Article>
    }
    if not floor.is_empty() {
      <section class="floor">
        <h2>"Moved from the floor"</h2>
        for moved in floor key moved.amendment.number {
          <Article
            amendment={moved.amendment}
            movers={moved.movers}
            sheet_size={sheet.amendments.size}
          >
            view title() { beside(moved.amendment) }
            below(moved.amendment)
          </Article>
        }
      </section>
    }
  </Paper>
}

view Article(
  amendment: Amendment,
  movers: Movers? = none,
  sheet_size: Int,
  title: view(),
  children: view(),
) {
  <div class="amendment">
    <div class="row">
      <h3>
        <span class="numeral">"{label_of(amendment.number, sheet_size)} "</span>
        "{amendment.quote.item}: {amendment.heading}"
      </h3>
      title()
    </div>
    if movers is some(Movers { mover, seconder }) {
      <p class="movers">
        "Moved by " <Name text={mover}/> ", seconded by " <Name text={seconder}/>
      </p>
    }
    <Motion amendment={amendment} sheet_size={sheet_size}/>
    children()
  </div>
}

view Motion(amendment: Amendment, sheet_size: Int) {
  live quote = amendment.quote

  <dl>
    <dt>"Strike"</dt>
    <dd class="strike">
      "“{@quote.strike}”"
      <Appearance count={amendment.appearance}/>
    </dd>
    <dt>"Insert"</dt>
    <dd class="insert">
      if @quote.insert.is_empty() { <i>"nothing"</i> } else { "“{@quote.insert}”" }
    </dd>
    <dt>"Context"</dt>
    <dd class="muted"><Redline quote={@quote}/></dd>
  </dl>
  if not amendment.rivals.is_empty() {
    rivals = locale.list(amendment.rivals.map(number => label_of(number, sheet_size)), :disjunction)
    <p class="rivals">"Cannot carry with amendment {rivals}, as they touch the same words."</p>
  }
}

pub view CountLine(verdict: Verdict) {
  if verdict.count is some(count) {
    <p class="count">
      {verdict.outcome.label}
      if verdict.is_by_casting_vote() { " on the chair’s casting vote" }
      ": {count.in_favour} for, {count.against} against, {count.abstaining} abstaining."
    </p>
  }
}
