// A resident's own requests.
import calls
import time { Date }
import server/backend { Tx, User }
import server/private_rows { Private }
import ../share/basis { Basis }
import ../share/paragraphs { Passage }
import ../share/quoting { Quote, quote }
import ../share/sheet { Amendment }
import ../share/votes { Outcome }
import ./access
import ./calendar
import ./correction { Explanation, Request, Ruling, Wording, checked_change }
import ./meeting { Meeting, Occasion }
import ./state { State }

// This keeps one person from burying everyone else's requests.
const most_for_one_meeting = 25

pub type Standing = waiting | on_the_sheet(Amendment, Outcome?) | declined(Text)

pub data OwnRequest {
  key id: Text,
  meeting_id: Text,
  passage: Passage,
  quote: Quote,
  basis: Basis,
  explanation: Text,
  sent_on: Date,
  standing: Standing,
}

pub data MeetingRequests { key meeting_id: Text, occasion: Occasion, requests: List<OwnRequest> }

// The latest meeting comes first.
export query mine(user: User, db: State) -> List<MeetingRequests> {
  found = access.meetings_asked_about(db, user).map(meeting_id => {
    meeting = access.published(db, meeting_id)
    requests = described(db, user, meeting_id, meeting)
    MeetingRequests { meeting_id, occasion: meeting.occasion, requests }
  })

  found.sorted_by(it => it.occasion.held_on).reversed()
}

// A public screen asks for these, so a visitor gets an empty list and not a refusal.
export query mine_on(user: User?, db: State, meeting_id: Text) -> List<OwnRequest> by anyone {
  resident = user else return []
  described(db, resident, meeting_id, access.published(db, meeting_id))
}

fn described(db: State, user: User, meeting_id: Str, meeting: Meeting) -> List<OwnRequest> {
  amendments = meeting.sheet()?.amendments else []
  outcomes = meeting.approval()?.outcomes else []
  requests = access.own_requests(db, user, meeting_id).map(((id, request)) => OwnRequest {
    id,
    meeting_id,
    passage: request.change.passage,
    quote: quote(meeting.draft, request.change),
    basis: request.basis,
    explanation: request.explanation,
    sent_on: calendar.today(request.sent_at),
    standing: standing_of(
      access.own_ruling(db, user, meeting, (meeting_id, id)),
      amendments,
      outcomes,
    ),
  })

  requests.sorted_by(it => it.passage)
}

fn standing_of(ruling: Ruling?, amendments: [Amendment], outcomes: [Outcome]) -> Standing {
  match ruling {
    none => :waiting
    some(:declined(reason)) => :declined(reason)
    some(:taken_up(change)) => {
      amendment = amendments.first_where(it => it.change == change)
        else panic("taking a wording back reopens the requests that it answered")
      :on_the_sheet(amendment, outcomes.get(amendment.number - 1))
    }
  }
}

export mutation send(
  user: User,
  edit db: State,
  edit tx: Tx,
  meeting_id: Text,
  passage: Passage,
  wording: Wording,
  basis: Basis,
  explanation: Explanation,
) {
  meeting = access.in_review(db, meeting_id)
  if meeting.phase(calendar.today(tx.now)) is not :open {
    fail calls.invalid("The last day for requests on these minutes has passed.")
  }

  change = checked_change(meeting.draft, passage, wording)
  earlier = access.own_requests(db, user, meeting_id)
  if earlier.any(((_, other)) => other.change.passage.touches(passage)) {
    fail calls.invalid(
      "You've already asked about some of these words. Withdraw that request first."
    )
  }

  if earlier.size >= most_for_one_meeting {
    fail calls.invalid("You can have up to {most_for_one_meeting} requests on one set of minutes.")
  }

  request = Request { change, basis, explanation, sent_at: tx.now }
  db.requests.insert((meeting_id, tx.new_id()), Private(user.id, request))
}

export mutation withdraw(user: User, edit db: State, meeting_id: Text, id: Text) {
  _ = access.own_request(db, user, meeting_id, id)
  _ = access.in_review(db, meeting_id)
  db.requests.remove((meeting_id, id))
  db.decisions.remove((meeting_id, id))
}
