// A resident's own requests.
import calls
import server/backend { Tx, User }
import server/private_rows { Private }
import ../share/amending { Change }
import ../share/basis { Basis }
import ../share/paragraphs { Passage, words_in }
import ./access { sent_request_at }
import ./calendar
import ./correction { Explanation, Request, Wording, checked_change }
import ./standing { MeetingRequests, OwnRequest, by_meeting, described }
import ./state { Key, State }
import ./terms { inside, is_a_correction, stage_of }

// This keeps one person from burying everyone else's requests.
const most_for_one_meeting = 25

// The latest meeting comes first.
export query mine(user: User, db: State) -> List<MeetingRequests> {
  claim succeeds and every it in result { are_requests_of(it.requests, db, user.id, it.meeting_id) }
  claim succeeds and every key: Key {
    if sent_request_at(db, user.id, key) is not none {
      any it in result { it.meeting_id == key.0 }
    }
  }

  claim succeeds and result.all_distinct(it => it.meeting_id)

  by_meeting(db.meetings, access.sent_by(db, user))
}

// A public screen asks for these, so a visitor gets an empty list and not a refusal.
export query mine_on(user: User?, db: State, meeting_id: Text) -> List<OwnRequest> by anyone {
  claim succeeds == (user is none or db.meetings.row(meeting_id) is not none)
  claim if succeeds {
    if user is some(it) {
      are_requests_of(result, db, it.id, meeting_id)
    } else {
      result.is_empty()
    }
  }

  resident = user else return []
  described(access.sent_by(db, resident), meeting_id, access.published(db, meeting_id))
}

// These are all of that resident's requests on those minutes, each once, and nobody else's.
spec fn are_requests_of(found: [OwnRequest], db: State, owner: Text, meeting_id: Text) -> Bool {
  meeting = db.meetings.row(meeting_id) else return false
  are_theirs = every it in found {
    sent_request_at(db, owner, (meeting_id, it.id)) is some(sent) and it.tells(sent, meeting)
  }

  are_all = every key: Key {
    if key.0 == meeting_id and sent_request_at(db, owner, key) is not none {
      any it in found { it.id == key.1 }
    }
  }

  are_theirs and are_all and found.all_distinct(it => it.id)
}

export mutation send(
  user: User,
  edit db: State,
  edit tx: Tx,
  meeting_id: Text,
  passage: Passage,
  wording: Wording,
  basis: Basis,
  explanation: Explanation,
) {
  spec sent_before = access.sent_by(old db, user).filter(it => it.meeting_id == meeting_id)
  claim succeeds
    == (old db.meetings.row(meeting_id) is some(saved)
      and saved.stage is :in_review
      and calendar.today(old tx.now) <= saved.timetable.closes_on
      and is_a_correction(saved.draft, passage, words_in(wording))
      and sent_before.size < 25
      and every it in sent_before { not it.request.change.passage.touches(passage) })

  // One request is added, in the sender's name and as they wrote it.
  claim if succeeds {
    identical(db, State { ..old db, requests: db.requests }) and any key: Key {
      key.0 == meeting_id
        and old db.requests.row(key) is none
        and db.requests.differs_only_at(old db.requests, key)
        and db.requests.row(key) is some(row)
        and row.owner == user.id
        and inside(row) == Request {
          change: Change { passage, insert: words_in(wording) },
          basis,
          explanation,
          sent_at: old tx.now,
        }
    }
  }

  meeting = access.in_review(db, meeting_id)
  if meeting.phase(calendar.today(tx.now)) is not :open {
    fail calls.invalid("The last day for requests on these minutes has passed.")
  }

  change = checked_change(meeting.draft, passage, wording)
  earlier = access.sent_by(db, user).filter(it => it.meeting_id == meeting_id)
  if earlier.any(other => other.request.change.passage.touches(passage)) {
    fail calls.invalid(
      "You've already asked about some of these words. Withdraw that request first."
    )
  }

  if earlier.size >= most_for_one_meeting {
    fail calls.invalid("You can have up to {most_for_one_meeting} requests on one set of minutes.")
  }

  request = Request { change, basis, explanation, sent_at: tx.now }
  db.requests.insert((meeting_id, tx.new_id()), Private(user.id, request))
}

export mutation withdraw(user: User, edit db: State, meeting_id: Text, id: Text) {
  claim succeeds
    == (old db.requests.row((meeting_id, id))?.owner == some(user.id)
      and stage_of(old db, meeting_id) is some(:in_review))

  // That request goes with its ruling, and nothing else does.
  claim if succeeds {
    identical(db, State { ..old db, requests: db.requests, decisions: db.decisions })
      and db.requests.row((meeting_id, id)) is none
      and db.requests.differs_only_at(old db.requests, (meeting_id, id))
      and db.decisions.row((meeting_id, id)) is none
      and db.decisions.differs_only_at(old db.decisions, (meeting_id, id))
  }

  _ = access.own_request(db, user, meeting_id, id)
  _ = access.in_review(db, meeting_id)
  db.requests.remove((meeting_id, id))
  db.decisions.remove((meeting_id, id))
}
