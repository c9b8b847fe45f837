// The draft, the clock and the calls that the scenes share. Each begins on Monday 1 March 2027.
import calls { Edit, ExportCall, Seen }
import random
import tasks
import time { Date }
import server/scenarios { Reply, TestClient, anonymous, checkpoint, move_clock, wait }
import ../share/amending { Change }
import ../share/basis { Basis }
import ../share/paragraphs { Passage }
import ../share/sheet { Sheet }
import ../share/tally { Line, Tally }
import ../share/votes { Count, Hands, Outcome }
import ./account { joined, signed_in }
import ./approval
import ./drafting
import ./meeting { Manuscript, Occasion, Timetable }
import ./minutes { Record }
import ./moving { Motion }
import ./requests
import ./review { Margin }
import ./settling
import ./sheets
import ./voting

pub fn march(day: Int) -> Date { Date.of(2027, 3, day) else panic("March has that day") }
pub fn january(day: Int) -> Date { Date.of(2027, 1, day) else panic("January has that day") }
pub fn december(day: Int) -> Date { Date.of(2026, 12, day) else panic("December has that day") }

pub fn set_clock(to: Moment) { move_clock(Duration.from_ms(to.ms() - checkpoint().at)) }
pub fn go_to(day: Date) { set_clock(day.start_of_day() + 9h) }

// The paragraphs are at positions 0 to 4, counting the headings.
const geese_text = """
  1. Attendance
  Cllr. Pike and Cllr. Moss attended.
  2. The geese
  Six geese chased the vicar across the green. Nobody was hurt.
  The council agreed to buy a fence.
  """

pub const six = Passage { paragraph: 3, start: 0, end: 1 }
pub const six_geese = Passage { paragraph: 3, start: 0, end: 2 }
pub const chased = Passage { paragraph: 3, start: 2, end: 3 }
pub const green = Passage { paragraph: 3, start: 7, end: 8 }
pub const fence = Passage { paragraph: 4, start: 6, end: 7 }

pub fn geese_minutes() -> Manuscript {
  Manuscript {
    occasion: Occasion { body: "Full Council", place: "The Corn Hall", held_on: march(1) },
    timetable: Timetable { closes_on: march(2), vote_on: march(4) },
    text: geese_text,
  }
}

pub fn december_minutes() -> Manuscript {
  var manuscript = geese_minutes()
  manuscript.occasion.held_on = december(1)
  manuscript.timetable = Timetable { closes_on: january(15), vote_on: january(20) }
  manuscript
}

// Returns the id of the published minutes.
pub fn published_by(clerk: TestClient, manuscript: Manuscript = geese_minutes()) -> Text {
  id = clerk.send(Server.drafting.add(manuscript))
  clerk.send(Server.drafting.publish(Seen.of(clerk.send(Server.drafting.one(id)))))
  id
}

pub fn asking(id: Str, passage: Passage, wording: Str, basis: Basis = :attended) -> ExportCall<()> {
  Server.requests.send(id, passage, wording, basis, "")
}

// Sends the calls together, with their tasks in varied orders. The seed holds some of them back for
// a moment, so that they arrive while another is being saved.
pub fn race(racers: [(TestClient, ExportCall<()>)], seed: Int) -> List<Reply> {
  var rng = random.new(seed)
  lags = racers.map(_ => if rng.below(2) == 0 { 0ms } else { 1ms * rng.below(4) })
  simulate(only: [], () => tasks.map_index(racers.size, at => {
    if lags[at] > 0ms { wait(lags[at]) }
    racers[at].0.post_call(racers[at].1)
  }))
}

// One set of published minutes, and the people in its scene. `residents` are by mailbox.
pub data Town { id: Text, clerk: TestClient, residents: Map<Text, TestClient> = Map() }

// These residents join, and the clerk publishes. "Ann Ash" and "ann" both have the mailbox "ann".
pub fn town_of(names: [Str], manuscript: Manuscript = geese_minutes()) -> Town {
  clerk = signed_in("admin")
  var residents = Map<Text, TestClient>()
  for name in names {
    mailbox = name.cut(' ').0.lower_ascii()
    residents[mailbox] = joined(mailbox, called: name)
  }

  Town { id: published_by(clerk, manuscript), clerk, residents }
}

pub fn Town.ann(self) -> TestClient { @residents["ann"] }
pub fn Town.bo(self) -> TestClient { @residents["bo"] }
pub fn Town.cy(self) -> TestClient { @residents["cy"] }

pub fn Town.record(self) -> Record { anonymous().send(Server.minutes.record(@id)) }
pub fn Town.sheet(self) -> Sheet { @record().sheet else panic("the scene has issued it") }
pub fn Town.margin(self) -> Margin { @clerk.send(Server.review.margin(@id)) }

pub fn Town.move_dates(self, closes_on: Date, vote_on: Date) {
  typed = Edit.of(@record().timetable, Timetable { closes_on, vote_on })
  _ = @clerk.send(Server.drafting.reschedule(@id, typed))
}

pub fn Town.requests_of(self, names: [Str]) -> List<Text> {
  memories = @margin().memories
  names.flat_map(name => memories.filter(it => it.name == name).map(it => it.id))
}

pub fn Town.recommend(self, names: [Str], passage: Passage, wording: Str) {
  @clerk.send(Server.settling.recommend(@id, @requests_of(names), passage, wording))
}

pub fn Town.decline(self, names: [Str], reason: Str) {
  @clerk.send(Server.settling.decline(@id, @requests_of(names), reason))
}

pub fn Town.issuing(self) -> ExportCall<()> {
  Server.sheets.issue(@id, Seen.of(@clerk.send(Server.sheets.preview(@id)).sheet))
}

pub fn Town.issue(self) { @clerk.send(@issuing()) }

pub fn Town.tally(self) -> Tally { @clerk.send(Server.voting.tally(@id)) }

pub fn Town.recalling(self) -> ExportCall<()> { Server.sheets.recall(@id, Seen.of(@tally())) }
pub fn Town.recall(self) { @clerk.send(@recalling()) }

// `at` is the amendment's position in the tally.
pub fn Town.marking(self, at: Int, outcome: Outcome, count: Count? = none) -> ExportCall<()> {
  Server.voting.record(@id, Seen.of(@tally().lines[at]), outcome, count)
}

pub fn Town.mark(self, at: Int, outcome: Outcome, count: Count? = none) {
  @clerk.send(@marking(at, outcome, count))
}

pub fn Town.carrying_rest(self, count: Count? = none) -> ExportCall<()> {
  Server.voting.carry_rest(@id, Seen.of(@tally()), count)
}

pub fn hands(in_favour: Hands, against: Hands, abstaining: Hands) -> Count {
  Count { in_favour, against, abstaining }
}

pub fn Town.outcomes(self) -> List<Outcome?> { @tally().lines.map(it => it.verdict?.outcome) }

pub fn motion(wording: Str, mover: Str = "Cllr. Pike", seconder: Str = "Cllr. Moss") -> Motion {
  Motion { wording, mover, seconder }
}

pub fn Town.moving(self, passage: Passage, typed: Motion) -> ExportCall<()> {
  Server.moving.add(@id, @tally().edition, passage, typed)
}

pub fn Town.move(self, passage: Passage, typed: Motion) { @clerk.send(@moving(passage, typed)) }

pub fn Town.correcting(self, at: Int, passage: Passage, typed: Motion) -> ExportCall<()> {
  Server.moving.correct(@id, Seen.of(@tally().lines[at]), passage, typed)
}

pub fn Town.removing(self, at: Int) -> ExportCall<()> {
  Server.moving.remove(@id, Seen.of(@tally().lines[at]))
}

pub fn Town.approving(self) -> ExportCall<()> { Server.approval.approve(@id, Seen.of(@tally())) }

// This first enters the results that it's given.
pub fn Town.approve(self, outcomes: List<Outcome>) {
  for at, outcome in outcomes { @mark(at, outcome) }
  @clerk.send(@approving())
}

// The replies that a visitor, Ann and Bo get from each query about these minutes.
pub fn Town.sent_to_outsiders(self) -> List<Text> {
  for_anyone = [anonymous(), @ann(), @bo()].flat_map(outsider => [
    outsider.post_call(Server.minutes.list()).body,
    outsider.post_call(Server.minutes.summary(@id)).body,
    outsider.post_call(Server.minutes.record(@id)).body,
    outsider.post_call(Server.requests.mine_on(@id)).body,
  ])

  for_anyone + [@ann(), @bo()].map(resident => resident.post_call(Server.requests.mine()).body)
}

// two_worlds can't make up these calls, so each outsider sends them in the scene.
pub fn try_entries(id: Str, outsiders: [TestClient]) {
  seen =
    Seen.of(Line { id: "1.1", change: Change { passage: six, insert: ["Nine"] }, verdict: none })
  entries = [
    Server.moving.add(id, 1, six, motion("Eight")),
    Server.moving.correct(id, seen, six, motion("Eight")),
    Server.voting.record(id, seen, :carried, hands(4, 3, 0)),
    Server.voting.carry_rest(id, Seen.of(Tally { edition: 1, lines: [seen.value] }), none),
  ]

  for outsider in outsiders {
    for entry in entries { expect outsider.post_call(entry).status() is 401 | 403 }
  }
}

pub fn try_out_dates(id: Str, outsiders: [TestClient]) {
  trying = Server.drafting.would_end_requests(id, geese_minutes().timetable)
  for outsider in outsiders { expect outsider.post_call(trying).status() is 401 | 403 }
}
