// Says how far a set of minutes has got.
import ../../share/dates { long_date, weekday_date }
import ../../src/meeting { Occasion, Phase }
import ../../src/minutes { Summary }
import ./names { Name }

pub view MeetingTitle(occasion: Occasion) {
  <Name text={occasion.body}/>
  ", {long_date(occasion.held_on)}"
}

pub view PhaseBadge(phase: Phase) {
  match phase {
    :open => <span class="badge success">"Open for corrections"</span>
    :with_the_clerk => <span class="badge">"With the clerk"</span>
    :issued => <span class="badge warning">"Going to a vote"</span>
    :awaiting_results => <span class="badge warning">"Awaiting results"</span>
    :approved => <span class="badge">"Approved"</span>
  }
}

pub fn what_next(summary: Summary) -> Text {
  vote_day = weekday_date(summary.timetable.vote_on)
  amendments = summary.amendments.with_noun("amendment", "amendments")
  match summary.phase {
    :open => "Requests are taken until {weekday_date(summary.timetable.closes_on)}, for a vote on {vote_day}."
    :with_the_clerk => "Requests have closed. The vote is set for {vote_day}."
    :issued | :awaiting_results => "The sheet for {vote_day} has {amendments}."
    :approved => "Closed to change since the meeting of {long_date(summary.timetable.vote_on)}."
  }
}
