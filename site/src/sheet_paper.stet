// The amendment sheet, set out as the motions that councillors vote on.
import locale
import ../../share/dates { long_date }
import ../../share/sheet { Amendment, Sheet }
import ../../share/votes { Verdict }
import ../../src/minutes { Record }
import ./book { Paper }
import ./redline { Redline }

// `beside` draws whatever goes with each amendment's title, such as its result, and `below` whatever follows its motion.
pub view SheetPaper(record: Record, sheet: Sheet, beside: view(Amendment), below: view(Amendment)) {
  // A printout of the preview mustn't pass for the real thing.
  live kind = if record.sheet is none { "Amendment sheet (preview)" } else { "Amendment sheet" }

  <Paper kind={@kind} occasion={record.occasion}>
    if record.editions.get(sheet.edition - 1)?.issued_on is some(day) {
      <p class="dateline">
        "This sheet was issued on {long_date(day)}"
        if day > record.timetable.vote_on { ", " <strong>"after the day of the vote"</strong> }
        "."
      </p>
    }
    <p class="preamble">
      if sheet.edition > 1 {
        <strong>"Edition {sheet.edition}, which replaces any earlier sheet. "</strong>
      }
      "For the meeting of {long_date(record.timetable.vote_on)}. "
      if sheet.amendments.is_empty() {
        "The clerk recommends that the minutes be approved as drafted."
      } else {
        "The clerk puts forward these amendments to the draft minutes, each to be voted on separately."
      }
    </p>
    for amendment in sheet.amendments {
      <div class="amendment">
        <div class="row">
          <h3>
            <span class="numeral">"{amendment.number} "</span>
            "{amendment.quote.item}: {amendment.heading}"
          </h3>
          beside(amendment)
        </div>
        <Motion amendment={amendment}/>
        below(amendment)
      </div>
    }
  </Paper>
}

view Motion(amendment: Amendment) {
  live quote = amendment.quote

  <dl>
    <dt>"Strike"</dt>
    <dd class="strike">
      "“{@quote.strike}”"
      if amendment.appearance is some(count) { <i>" ({ordinal(count)} appearance)"</i> }
    </dd>
    <dt>"Insert"</dt>
    <dd class="insert">
      if @quote.insert.is_empty() { <i>"nothing"</i> } else { "“{@quote.insert}”" }
    </dd>
    <dt>"Context"</dt>
    <dd class="muted"><Redline quote={@quote}/></dd>
  </dl>
  if not amendment.rivals.is_empty() {
    rivals = locale.list(amendment.rivals.map(number => "{number}"), :disjunction)
    <p class="rivals">"Cannot carry with amendment {rivals}, as they touch the same words."</p>
  }
}

pub view CountLine(verdict: Verdict) {
  if verdict.count is some(count) {
    <p class="count">
      {verdict.outcome.label}
      if verdict.is_by_casting_vote() { " on the chair’s casting vote" }
      ": {count.in_favour} for, {count.against} against, {count.abstaining} abstaining."
    </p>
  }
}

fn ordinal(count: Int) -> Text { "{count}{ordinal_ending(count % 100, count % 10)}" }

table ordinal_ending(last_two_digits: Int, last_digit: Int) -> Str {
  11..=13 | _ => "th"
  _       | 1 => "st"
  _       | 2 => "nd"
  _       | 3 => "rd"
  _       | _ => "th"
}

expect [1, 2, 3, 4, 12, 21].map(ordinal).join(" ") == "1st 2nd 3rd 4th 12th 21st"
