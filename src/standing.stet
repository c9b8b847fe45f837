// Tells a resident where their requests stand. It's given only their papers and the public record.
// The functions that could panic are `inline`, so that answering.stet can prove that they don't.
import time { Date }
import server/store
import ../share/basis { Basis }
import ../share/paragraphs { Passage }
import ../share/quoting { Quote, quote }
import ../share/sheet { Amendment, Sheet }
import ../share/votes { Outcome }
import ./access { OwnPaper }
import ./calendar
import ./correction { Ruling }
import ./meeting { Meeting, Occasion }
import ./terms { on_sheet }

pub type Standing = waiting | on_the_sheet(Amendment, Outcome?) | declined(Text)

pub data OwnRequest {
  key id: Text,
  meeting_id: Text,
  passage: Passage,
  quote: Quote,
  basis: Basis,
  explanation: Text,
  sent_on: Date,
  standing: Standing,
}

pub data MeetingRequests { key meeting_id: Text, occasion: Occasion, requests: List<OwnRequest> }

pub spec fn OwnRequest.tells(self, paper: OwnPaper, meeting: Meeting) -> Bool {
  @id == paper.id
    and @meeting_id == paper.meeting_id
    and @passage == paper.request.change.passage
    and @quote.states(meeting.draft, paper.request.change)
    and @basis == paper.request.basis
    and @explanation == paper.request.explanation
    and @standing.tells(paper.ruling, meeting)
}

// A request that was taken up is shown the amendment that has its wording, and that one's result.
pub spec fn Standing.tells(self, ruling: Ruling?, meeting: Meeting) -> Bool {
  match self {
    :waiting => ruling is none
    :declined(reason) => ruling is some(:declined(given)) and reason == given
    :on_the_sheet(amendment, outcome) => {
      some(:taken_up(change)) = ruling else return false
      at = amendment.number - 1
      0 <= at < on_sheet(meeting.stage).size
        and on_sheet(meeting.stage)[at] == change
        and amendment.quote.states(meeting.draft, change)
        and if meeting.stage is :approved(votes) {
          outcome == some(votes[at].outcome)
        } else {
          outcome is none
        }
    }
  }
}

pub inline fn by_meeting(
  meetings: store.Table<Text, Meeting>,
  papers: [OwnPaper],
) -> List<MeetingRequests> {
  claim every it in result {
    meetings.row(it.meeting_id) is some(meeting)
      and tell_all(it.requests, papers, it.meeting_id, meeting)
  }

  claim every paper in papers {
    any it in result { it.meeting_id == paper.meeting_id }
  }

  claim result.all_distinct(it => it.meeting_id)

  found = meetings_in(papers).map(meeting_id => {
    meeting = meetings.get(meeting_id) else panic("a request is about published minutes")
    requests = described(papers, meeting_id, meeting)
    MeetingRequests { meeting_id, occasion: meeting.occasion, requests }
  })

  latest_first(found)
}

fn meetings_in(papers: [OwnPaper]) -> List<Text> {
  claim every paper in papers { result.has(paper.meeting_id) }
  claim every id in result {
    any paper in papers { paper.meeting_id == id }
  }

  claim result.all_distinct(id => id)

  Set.of(papers.map(it => it.meeting_id)).keys()
}

fn latest_first(found: [MeetingRequests]) -> List<MeetingRequests> {
  claim is_permutation(result, found)

  found.sorted_by(it => it.occasion.held_on).reversed()
}

pub spec fn tell_all(
  found: [OwnRequest],
  papers: [OwnPaper],
  meeting_id: Text,
  meeting: Meeting,
) -> Bool {
  are_right = every it in found {
    any paper in papers { paper.meeting_id == meeting_id and it.tells(paper, meeting) }
  }

  are_all = every paper in papers {
    if paper.meeting_id == meeting_id {
      any it in found { it.id == paper.id }
    }
  }

  are_right
    and are_all
    and if papers.all_distinct(it => (it.meeting_id, it.id)) { found.all_distinct(it => it.id) }
}

// These are in the order of the text.
pub inline fn described(
  papers: [OwnPaper],
  meeting_id: Text,
  meeting: Meeting,
) -> List<OwnRequest> {
  claim tell_all(result, papers, meeting_id, meeting)

  sheet = Sheet(meeting.draft, meeting.stage.changes(), meeting.editions)
  here = papers.filter(it => it.meeting_id == meeting_id)
  here.map(paper => describe(paper, meeting, sheet)).sorted_by(it => it.passage)
}

inline fn describe(paper: OwnPaper, meeting: Meeting, sheet: Sheet) -> OwnRequest {
  proved require sheet.states(meeting.draft, on_sheet(meeting.stage))
  claim result.tells(paper, meeting)

  OwnPaper { meeting_id, id, request, ruling } = paper
  OwnRequest {
    id,
    meeting_id,
    passage: request.change.passage,
    quote: quote(meeting.draft, request.change),
    basis: request.basis,
    explanation: request.explanation,
    sent_on: calendar.today(request.sent_at),
    standing: standing_of(ruling, meeting, sheet),
  }
}

inline fn standing_of(ruling: Ruling?, meeting: Meeting, sheet: Sheet) -> Standing {
  proved require sheet.states(meeting.draft, on_sheet(meeting.stage))
  claim result.tells(ruling, meeting)

  match ruling {
    none => :waiting
    some(:declined(reason)) => :declined(reason)
    some(:taken_up(change)) => {
      at = meeting.stage.changes().find(change)
        else panic("taking a wording back reopens the requests that it answered")
      outcome = if meeting.stage is :approved(votes) { some(votes[at].outcome) } else { none }
      :on_the_sheet(sheet.amendments[at], outcome)
    }
  }
}
