// Tells a resident where their requests stand. It's given only those and the public record.
// The functions that could panic are `inline`, so that answering.stet can prove that they don't.
import time { Date }
import server/store
import ../share/amending { Change }
import ../share/basis { Basis }
import ../share/paragraphs { Passage }
import ../share/quoting { Quote, quote }
import ../share/sheet { Amendment, Sheet }
import ../share/votes { Outcome, Vote }
import ./access { SentRequest }
import ./calendar
import ./correction { Ruling }
import ./meeting { Meeting, Occasion }
import ./terms { on_sheet }

pub type Standing = waiting | on_the_sheet(Amendment, Outcome?, Likeness) | declined(Text)

// How the amendment that answers a request compares with it.
pub type Likeness = as_asked | reworded | elsewhere

// It's as asked just when it strikes the very words that they chose, and inserts what they asked
// for. It's elsewhere just when it strikes none of those words.
pub spec fn Likeness.tells(self, asked: Change, answer: Change) -> Bool {
  Passage { paragraph, start, end } = asked.passage
  (self is :as_asked) == (answer.passage == asked.passage and answer.insert == asked.insert)
    and (self is :elsewhere) == every word in start..end { not answer.passage.has(paragraph, word) }
}

// A floor amendment that carried, and touches a request's words. F1's number is 1.
pub data FromTheFloor { key number: Int, quote: Quote, is_as_asked: Bool }

pub data OwnRequest {
  key id: Text,
  meeting_id: Text,
  passage: Passage,
  quote: Quote,
  basis: Basis,
  explanation: Text,
  sent_on: Date,
  standing: Standing,
  from_the_floor: List<FromTheFloor>,
}

pub data MeetingRequests { key meeting_id: Text, occasion: Occasion, requests: List<OwnRequest> }

pub spec fn OwnRequest.tells(self, sent: SentRequest, meeting: Meeting) -> Bool {
  @id == sent.id
    and @meeting_id == sent.meeting_id
    and @passage == sent.request.change.passage
    and @quote.states(meeting.draft, sent.request.change)
    and @basis == sent.request.basis
    and @explanation == sent.request.explanation
    and @standing.tells(sent.request.change, sent.ruling, meeting)
    and are_carried_over(@from_the_floor, sent.request.change, meeting)
}

// These are all the floor amendments that carried and touch the words, and no others.
pub spec fn are_carried_over(found: [FromTheFloor], asked: Change, meeting: Meeting) -> Bool {
  are_right = every it in found {
    meeting.floor.get(it.number - 1) is some(moved)
      and moved.vote.outcome is :carried
      and moved.vote.change.passage.touches(asked.passage)
      and it.quote.states(meeting.draft, moved.vote.change)
      and it.is_as_asked == (moved.vote.change == asked)
  }

  are_right and every at, moved in meeting.floor {
    if moved.vote.outcome is :carried and moved.vote.change.passage.touches(asked.passage) {
      any it in found { it.number == at + 1 }
    }
  }
}

// A request that was taken up is shown the amendment that has its wording, and that one's result.
pub spec fn Standing.tells(self, asked: Change, ruling: Ruling?, meeting: Meeting) -> Bool {
  match self {
    :waiting => ruling is none
    :declined(reason) => ruling is some(:declined(given)) and reason == given
    :on_the_sheet(amendment, outcome, likeness) => {
      some(:taken_up(change)) = ruling else return false
      at = amendment.number - 1
      0 <= at < on_sheet(meeting.stage).size
        and on_sheet(meeting.stage)[at] == change
        and amendment.quote.states(meeting.draft, change)
        and likeness.tells(asked, change)
        and if meeting.stage is :approved(votes) {
          outcome == some(votes[at].outcome)
        } else {
          outcome is none
        }
    }
  }
}

pub inline fn by_meeting(
  meetings: store.Table<Text, Meeting>,
  all_sent: [SentRequest],
) -> List<MeetingRequests> {
  claim every it in result {
    meetings.row(it.meeting_id) is some(meeting)
      and tell_all(it.requests, all_sent, it.meeting_id, meeting)
  }

  claim every sent in all_sent {
    any it in result { it.meeting_id == sent.meeting_id }
  }

  claim result.all_distinct(it => it.meeting_id)

  found = meetings_in(all_sent).map(meeting_id => {
    meeting = meetings.get(meeting_id) else panic("a request is about published minutes")
    requests = described(all_sent, meeting_id, meeting)
    MeetingRequests { meeting_id, occasion: meeting.occasion, requests }
  })

  latest_first(found)
}

fn meetings_in(all_sent: [SentRequest]) -> List<Text> {
  claim every sent in all_sent { result.has(sent.meeting_id) }
  claim every id in result {
    any sent in all_sent { sent.meeting_id == id }
  }

  claim result.all_distinct(id => id)

  Set.of(all_sent.map(it => it.meeting_id)).keys()
}

fn latest_first(found: [MeetingRequests]) -> List<MeetingRequests> {
  claim is_permutation(result, found)

  found.sorted_by(it => it.occasion.held_on).reversed()
}

pub spec fn tell_all(
  found: [OwnRequest],
  all_sent: [SentRequest],
  meeting_id: Text,
  meeting: Meeting,
) -> Bool {
  are_right = every it in found {
    any sent in all_sent { sent.meeting_id == meeting_id and it.tells(sent, meeting) }
  }

  are_all = every sent in all_sent {
    if sent.meeting_id == meeting_id {
      any it in found { it.id == sent.id }
    }
  }

  are_right
    and are_all
    and if all_sent.all_distinct(it => (it.meeting_id, it.id)) { found.all_distinct(it => it.id) }
}

// These are in the order of the text.
pub inline fn described(
  all_sent: [SentRequest],
  meeting_id: Text,
  meeting: Meeting,
) -> List<OwnRequest> {
  claim tell_all(result, all_sent, meeting_id, meeting)

  sheet = Sheet(meeting.draft, meeting.stage.changes(), meeting.editions)
  here = all_sent.filter(it => it.meeting_id == meeting_id)
  here.map(sent => describe(sent, meeting, sheet)).sorted_by(it => it.passage)
}

inline fn describe(sent: SentRequest, meeting: Meeting, sheet: Sheet) -> OwnRequest {
  proved require sheet.states(meeting.draft, on_sheet(meeting.stage))
  claim result.tells(sent, meeting)

  SentRequest { meeting_id, id, request, ruling } = sent
  OwnRequest {
    id,
    meeting_id,
    passage: request.change.passage,
    quote: quote(meeting.draft, request.change),
    basis: request.basis,
    explanation: request.explanation,
    sent_on: calendar.today(request.sent_at),
    standing: standing_of(request.change, ruling, meeting, sheet),
    from_the_floor: carried_over(request.change, meeting),
  }
}

inline fn carried_over(asked: Change, meeting: Meeting) -> List<FromTheFloor> {
  claim are_carried_over(result, asked, meeting)

  var found = List<FromTheFloor>()
  for at, moved in meeting.floor {
    Vote { change, outcome, .. } = moved.vote
    if outcome is :carried and change.passage.touches(asked.passage) {
      found.push(FromTheFloor {
        number: at + 1,
        quote: quote(meeting.draft, change),
        is_as_asked: change == asked,
      })
    }
  }

  found
}

inline fn standing_of(asked: Change, ruling: Ruling?, meeting: Meeting, sheet: Sheet) -> Standing {
  proved require sheet.states(meeting.draft, on_sheet(meeting.stage))
  claim result.tells(asked, ruling, meeting)

  match ruling {
    none => :waiting
    some(:declined(reason)) => :declined(reason)
    some(:taken_up(change)) => {
      at = meeting.stage.changes().find(change)
        else panic("taking a wording back reopens the requests that it answered")
      outcome = if meeting.stage is :approved(votes) { some(votes[at].outcome) } else { none }
      :on_the_sheet(sheet.amendments[at], outcome, likeness_of(asked, change))
    }
  }
}

fn likeness_of(asked: Change, answer: Change) -> Likeness {
  claim result.tells(asked, answer)

  if answer == asked { return :as_asked }
  if asked.passage.touches(answer.passage) { :reworded } else { :elsewhere }
}
