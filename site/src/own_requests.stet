// A resident's own requests, in the margin of the minutes and on a screen of their own.
import widgets/dialog
import ../../share/dates { long_date }
import ../../src/requests
import ../../src/standing { Likeness, OwnRequest }
import ./badges { BasisBadge, OutcomeBadge }
import ./layout { WidePage }
import ./phases { MeetingTitle }
import ./redline { Redline, ShortRedline }

view MyRequests() at "/requests" in WidePage {
  live meetings = await Server.requests.mine()

  <title>"My requests"</title>
  <hgroup><h1>"My requests"</h1><p>"Only you and the clerk can see these."</p></hgroup>
  if @meetings.is_empty() {
    <div class="empty">
      <p>"You haven’t asked for any corrections."</p>
      <a href="/">"Read the latest minutes"</a>
    </div>
  }
  for meeting in @meetings {
    <section>
      <h2>
        <a href="/minutes/{meeting.meeting_id}"><MeetingTitle occasion={meeting.occasion}/></a>
      </h2>
      <div class="cards">
        for request in meeting.requests { <RequestCard request={request}/> }
      </div>
    </section>
  }
}

view RequestCard(request: OwnRequest) {
  <article class="card stack">
    <div class="row">
      <strong>{request.quote.item}</strong>
      <BasisBadge basis={request.basis}/>
      <small class="muted end">"Sent {long_date(request.sent_on)}"</small>
    </div>
    <Redline quote={request.quote}/>
    if not request.explanation.is_blank() { <p class="remark">{request.explanation}</p> }
    <Standing request={request}/>
  </article>
}

pub view MarginRequest(request: OwnRequest) {
  <div class="margin-note">
    <p class="eyebrow">"Your request"</p>
    <ShortRedline quote={request.quote}/>
    <Standing request={request}/>
  </div>
}

view Standing(request: OwnRequest) {
  match request.standing {
    :waiting => <Waiting request={request}/>
    :declined(reason) => {
      <div class="answer">
        <span class="badge">"Declined"</span>
        <p>{reason}</p>
      </div>
    }
    :on_the_sheet(amendment, outcome, likeness) => {
      <div class="answer">
        if outcome is some(voted) {
          <OutcomeBadge outcome={voted}/>
        } else {
          <span class="badge warning">"Going to a vote"</span>
        }
        <p>
          "The clerk recommended {what_was_recommended(likeness)} as "
          <a href="/minutes/{request.meeting_id}/sheet">"amendment {amendment.number}"</a>"."
          if likeness is :elsewhere { " It doesn't change the words that you chose." }
        </p>
        if likeness is not :as_asked {
          <ShortRedline quote={amendment.quote} appearance={amendment.appearance}/>
        }
      </div>
    }
  }
  for moved in request.from_the_floor {
    <div class="answer">
      <p>
        <a href="/minutes/{request.meeting_id}/sheet">"Amendment F{moved.number}"</a>
        " was moved from the floor, and carried"
        if moved.is_as_asked { " with the very wording that you asked for." } else { "." }
      </p>
      <ShortRedline quote={moved.quote}/>
    </div>
  }
}

table what_was_recommended(likeness: Likeness) -> Str {
  :as_asked  => "your wording"
  :reworded  => "a different wording"
  :elsewhere => "a change to other words"
}

view Waiting(request: OwnRequest) {
  fn withdraw() {
    if await dialog.confirm("Withdraw this request?", accept: "Withdraw it", is_destructive: true) {
      await Server.requests.withdraw(request.meeting_id, request.id)
    }
  }

  <div class="row">
    <span class="badge">"With the clerk"</span>
    <button
      class="link end"
      aria-label="Withdraw your request about “{request.quote.strike}”"
      on.click={await withdraw()}
    >
      "Withdraw"
    </button>
  </div>
}
