// These tests break each rule in `State.rules` on purpose. The mutations never do, so nothing else
// would notice if a rule were weakened or removed.
import time { Date }
import ../share/amending { Change, change }
import ../share/floor { FloorVote, Movers }
import ../share/paragraphs { Paragraph }
import ../share/tally { FloorEntry }
import ../share/votes { Outcome, Verdict, Vote }
import ./meeting { Occasion, SheetAct, SheetEvent, Timetable }
import ./scenes { geese_minutes }

const day = Date { year: 2027, month: 3, day: 1 }

fn published() -> Meeting {
  Meeting {
    occasion: Occasion { body: "Full Council", place: "The hall", held_on: day },
    timetable: Timetable { closes_on: day, vote_on: day },
    draft: [Paragraph { item: 1, number: 1, words: ["Six", "geese", "attended."] }],
    published_on: day,
  }
}

fn state_with(meeting: Meeting) -> State {
  var db = State {}
  db.meetings.put("march", meeting)
  db
}

fn nine() -> Change { change(0, 0, 1, "Nine") }

const anns_key: Key = ("march", "1")

fn request_by(owner: Str, wording: Str) -> Private<Request> {
  wanted = change(0, 0, 1, wording)
  Private(owner, Request {
    change: wanted,
    basis: :spoke,
    explanation: "",
    sent_at: Moment.epoch(),
  })
}

fn refusal() -> Private<Decision> { Private("ann", Decision { ruling: :declined("No.") }) }

fn asked() -> State {
  var db = state_with(published())
  db.requests.put(anns_key, request_by("ann", "Nine"))
  db
}

fn answered() -> State {
  var db = asked()
  db.decisions.put(anns_key, refusal())
  db
}

// Returns whether the rules let this user make the edit. Only "clerk" has the clerk's role.
fn is_allowed(before: State, user_id: Str, make_edit: fn(edit State)) -> Bool {
  role: Role = if user_id == "clerk" { :clerk } else { :resident }
  var after = copy before, tx = saved_state.fake_tx(user_id, day.start_of_day(), role.rank())
  make_edit(edit after)
  saved_state.run_rules(before, after, edit tx)
  tx.broken_rule is none
}

fn logged(edition: Int, act: SheetAct) -> SheetEvent { SheetEvent { edition, act, day } }

fn may_log(was: Meeting, now: Meeting, sheet_log: List<SheetEvent>) -> Bool {
  is_allowed(state_with(was), "clerk", db => db.meetings.put("march", Meeting { ..now, sheet_log }))
}

// This logs any issue or recall, so that a refusal is for the rule that's being tested.
fn may_become(was: Meeting, now: Meeting) -> Bool {
  var log = List<SheetEvent>()
  if was.stage is :issued(_) and now.stage is :in_review {
    log.push(logged(was.editions, :recalled))
  }

  if now.editions != was.editions { log.push(logged(now.editions, :issued)) }
  may_log(was, now, log)
}

test "only the clerk can set someone else's name" {
  expect is_allowed(State {}, each("ann", "clerk"), db => db.names.put("ann", "Ann"))
  expect not is_allowed(State {}, "bo", db => db.names.put("ann", "Ann"))
}

test "only the clerk does the clerk's work" {
  user = each("clerk", "ann")
  may = user == "clerk"
  typed = SavedManuscript { manuscript: geese_minutes(), saved_at: Moment.epoch() }
  expect may == is_allowed(State {}, user, db => db.meetings.put("march", published()))
  expect may == is_allowed(State {}, user, db => db.manuscripts.put("m", Private(user, typed)))

  note = Private(user, Note { passage: nine().passage, text: "Check the tape." })
  expect may == is_allowed(asked(), user, db => db.notes.put(anns_key, note))
  wording = Private(user, Recommendation { change: nine() })
  expect may == is_allowed(asked(), user, db => db.recommendations.put(anns_key, wording))
  expect may == is_allowed(asked(), user, db => db.decisions.put(anns_key, refusal()))
  expect may == is_allowed(answered(), user, db => db.decisions.remove(anns_key))
}

test "a published draft is never altered or taken down" {
  expect is_allowed(State {}, "clerk", db => db.meetings.put("march", published()))
  expect not may_become(published(), Meeting { ..published(), draft: [] })
  expect not is_allowed(state_with(published()), "clerk", db => db.meetings.remove("march"))

  var moved = published()
  moved.occasion.place = "The pub"
  expect not may_become(published(), moved)
}

test "a draft is dated as it's published, and for good" {
  misdated = Meeting { ..published(), published_on: each(day.plus_days(-1), none) }
  expect not may_become(published(), misdated) and not may_become(misdated, published())

  before = state_with(published())
  expect is_allowed(before, "clerk", db => db.meetings.put("april", published()))
  expect not is_allowed(before, "clerk", db => db.meetings.put("april", misdated))
}

test "no minutes close or are approved before publication" {
  eve = Date { year: 2027, month: 2, day: 28 }
  timetable =
    each(Timetable { closes_on: eve, vote_on: day }, Timetable { closes_on: day, vote_on: eve })
  expect not may_become(published(), Meeting { ..published(), timetable })

  undated = Meeting { ..published(), published_on: none }
  expect may_become(undated, Meeting { ..undated, timetable })
}

test "only its sender sends or withdraws a request, and nobody rewords one" {
  before = asked()
  user = each("ann", "bo", "clerk")
  may = user == "ann"
  expect may
    == is_allowed(before, user, db => db.requests.put(("march", "2"), request_by("ann", "")))
  expect may == is_allowed(before, user, db => db.requests.remove(anns_key))
  expect not is_allowed(before, user, db => db.requests.put(anns_key, request_by(user, "Ten")))
}

fn issued(changes: List<Change>) -> Meeting {
  Meeting { ..published(), stage: :issued(changes), editions: 1 }
}

test "requests and rulings change only during the review" {
  var before = answered()
  before.meetings.put("march", issued([]))
  expect not is_allowed(before, "bo", db => db.requests.put(("march", "2"), request_by("bo", "")))
  expect not is_allowed(before, "ann", db => db.requests.remove(anns_key))
  expect not is_allowed(before, "clerk", db => db.decisions.remove(anns_key))
}

test "no sheet is issued while a request is unanswered" {
  out = Meeting { ..issued([]), sheet_log: [logged(1, :issued)] }
  expect is_allowed(answered(), "clerk", db => db.meetings.put("march", out))
  expect not is_allowed(asked(), "clerk", db => db.meetings.put("march", out))
}

fn recalled() -> Meeting { Meeting { ..published(), editions: 1 } }

test "a sheet changes only with a new edition" {
  expect may_become(issued([]), recalled())
  expect may_become(recalled(), Meeting { ..issued([nine()]), editions: 2 })
  expect not may_become(recalled(), issued([nine()]))
  expect not may_become(issued([]), issued([nine()]))
  expect not may_become(issued([]), published())
}

test "each issue and recall is dated as it happens, and for good" {
  (issue, recall) = (logged(1, :issued), logged(1, :recalled))
  (late_issue, late_recall) =
    (SheetEvent { ..issue, day: day.with_day(2) }, SheetEvent { ..recall, day: day.with_day(2) })
  logs: List<List<SheetEvent>> = [
    [], [issue], [late_issue], [logged(2, :issued)], [recall], [issue, recall],
    [issue, late_recall], [late_issue, recall],
  ]

  out = Meeting { ..issued([]), sheet_log: [issue] }
  for log in logs {
    expect may_log(published(), out, log) == (log == [issue])
    expect may_log(out, recalled(), log) == (log == [issue, recall])
    expect may_log(out, approved([]), log) == (log == [issue])

    added = Meeting { ..published(), sheet_log: log }
    expect is_allowed(asked(), "clerk", db => db.meetings.put("april", added)) == log.is_empty()
  }
}

test "a new sheet is in the order of the text, and then of spelling" {
  later = each(change(0, 0, 1, "Ten"), change(0, 1, 2, "Ducks"))
  expect may_become(published(), issued([nine(), later]))
  expect not may_become(published(), issued([later, nine()]))

  // An earlier release may have issued one in another order, and its vote can still be moved.
  var moved = issued([later, nine()])
  moved.timetable.vote_on = day.with_day(2)
  expect may_become(issued([later, nine()]), moved)
}

fn approved(votes: List<Vote>) -> Meeting {
  Meeting { ..published(), stage: :approved(votes), editions: 1 }
}

test "approved minutes never change" {
  closed = approved([Vote { change: nine(), outcome: :lost }])
  var redated = copy closed
  redated.timetable.vote_on = day.with_day(2)
  for changed in [published(), recalled(), issued([nine()]), redated] {
    expect not may_become(closed, changed)
  }
}

test "the votes are on the sheet as it was issued" {
  voted = approved([Vote { change: nine(), outcome: :carried }])
  expect may_become(issued([nine()]), voted)
  for was in [published(), recalled(), issued([]), issued([change(0, 0, 1, "Ten")])] {
    expect not may_become(was, voted)
  }
}

test "amendments that touch the same words never both carry" {
  (swans, outcome) = (change(0, 0, 2, "Two swans"), each(Outcome.carried, Outcome.lost))
  voted = approved([Vote { change: nine(), outcome: :carried }, Vote { change: swans, outcome }])
  expect may_become(issued([nine(), swans]), voted) == (outcome is :lost)

  floor = [moved(swans, outcome)]
  mixed = Meeting { ..approved([Vote { change: nine(), outcome: :carried }]), floor }
  expect may_become(issued([nine()]), mixed) == (outcome is :lost)
  both_moved = Meeting { ..approved([]), floor: [moved(nine(), :carried), moved(swans, outcome)] }
  expect may_become(issued([]), both_moved) == (outcome is :lost)
}

const movers = Movers { mover: "Cllr. Pike", seconder: "Cllr. Moss" }

fn moved(wanted: Change, outcome: Outcome) -> FloorVote {
  FloorVote { vote: Vote { change: wanted, outcome }, movers }
}

test "floor amendments go on record only with approval" {
  floor: List<FloorVote> = [moved(nine(), :lost)]
  expect may_become(issued([]), Meeting { ..approved([]), floor })
  expect not may_become(issued([]), Meeting { ..each(issued([]), recalled()), floor })
  expect not may_become(approved([]), Meeting { ..approved([]), floor })
}

test "invented residents and ready-made sheets get in only before anything is published" {
  is_new = each(true, false)
  before = if is_new { State {} } else { state_with(published()) }
  invented = request_by("sample:Odile", "Nine")
  expect is_new == is_allowed(before, "clerk", db => add_sample(edit db, invented))
  ready_made = Meeting { ..each(approved([]), issued([])), editions: each(0, 1) }
  expect is_new == is_allowed(before, "clerk", db => db.meetings.put("april", ready_made))
  expect not is_allowed(before, "ann", db => db.requests.put(anns_key, invented))
  expect not is_allowed(before, "clerk", db => add_sample(edit db, request_by("ann", "")))
}

fn add_sample(edit db: State, request: Private<Request>) {
  db.meetings.put("march", published())
  db.requests.put(anns_key, request)
}

// ## The audit

// Returns the rule, if any, that would keep a server from starting on March's draft and these rows.
fn complaint(make_edit: fn(edit State)) -> Text? {
  empty = State {}
  var db = copy empty, tx = saved_state.fake_tx("ann", day.start_of_day(), Role.clerk.rank())
  db.meetings.put("march", published())
  make_edit(edit db)
  saved_state.run_rules(empty, db, edit tx)
  tx.broken_rule.map(rule => "{rule}")
}

fn wording(wanted: Change) -> Private<Recommendation> {
  Private("clerk", Recommendation { change: wanted })
}

test "every saved passage lies in its draft" {
  (it, fits) =
    each((change(0, 2, 3, ""), true), (change(0, 2, 4, ""), false), (change(1, 0, 1, ""), false))
  request = Request { change: it, basis: :spoke, explanation: "", sent_at: Moment.epoch() }
  note = Note { passage: it.passage, text: "Check the tape." }
  complaints = [
    complaint(db => db.requests.put(anns_key, Private("ann", request))),
    complaint(db => db.recommendations.put(anns_key, wording(it))),
    complaint(db => db.notes.put(anns_key, Private("clerk", note))),
    complaint(db => db.meetings.put("march", issued([it]))),
    complaint(db => db.meetings.put("march", approved([Vote { change: it, outcome: :lost }]))),
    complaint(db => db.meetings.put("march", Meeting {
      ..approved([]),
      floor: [moved(it, :lost)],
    })),
  ]

  for found in complaints {
    expect fits != (found == "every saved passage lies in its draft")
  }

  // A tally can't come with its meeting in one change, so this asks the audit itself.
  var db = state_with(issued([]))
  db.tallies.put("march", Private("clerk", SavedTally {
    floor: [FloorEntry { id: "1", change: it, movers }],
  }))

  expect audit.passages_fit(db) == fits
}

test "nothing is saved about minutes that aren't published" {
  stray = request_by("ann", "Nine")
  expect complaint(db => db.requests.put(("march", "1"), stray)) is none
  expect complaint(db => db.requests.put(("april", "1"), stray))
    == "every saved passage lies in its draft"
}

const disagreement = "the rulings, the wordings and the sheet agree"

// Ann's request has been taken up, and its wording is on the sheet, before the edit is made.
fn complaint_once_issued(make_edit: fn(edit State)) -> Text? {
  complaint(db => {
    db.requests.put(anns_key, request_by("ann", "Ten"))
    db.decisions.put(anns_key, Private("ann", Decision { ruling: :taken_up(nine()) }))
    db.recommendations.put(("march", "w"), wording(nine()))
    db.meetings.put("march", issued([nine()]))
    make_edit(edit db)
  })
}

test "a ruling belongs to its request's sender, and takes up only a recommended wording" {
  expect complaint_once_issued(_ => {}) is none
  expect complaint_once_issued(db => db.requests.remove(anns_key)) == disagreement

  for (owner, insert) in [("bo", "Nine"), ("ann", "Ten")] {
    decision = Private(owner, Decision { ruling: :taken_up(change(0, 0, 1, insert)) })
    expect complaint_once_issued(db => db.decisions.put(anns_key, decision)) == disagreement
  }
}

test "a sheet has each recommended wording, and no other" {
  ten = change(0, 0, 1, "Ten")
  for meeting in [issued([]), issued([nine(), ten]), approved([])] {
    expect complaint_once_issued(db => db.meetings.put("march", meeting)) == disagreement
  }

  expect complaint_once_issued(db => db.meetings.put("april", issued([nine()]))) == disagreement
  for extra in [wording(nine()), wording(ten)] {
    expect complaint_once_issued(db => db.recommendations.put(anns_key, extra)) == disagreement
  }
}

// ## The night of the vote

fn tallied(outcome: Outcome) -> Private<SavedTally> {
  var saved = SavedTally {}
  saved.verdicts[0] = Verdict { outcome }
  Private("clerk", saved)
}

fn on_the_day() -> State {
  var db = state_with(issued([nine()]))
  db.tallies.put("march", tallied(:lost))
  db
}

test "only the clerk changes a tally, from the day of the vote, while its sheet is out" {
  user = each("clerk", "ann")
  expect (user == "clerk")
    == is_allowed(on_the_day(), user, db => db.tallies.put("march", tallied(:carried)))
  expect not is_allowed(on_the_day(), user, db => db.tallies.remove("march"))
  expect not is_allowed(on_the_day(), user, db => db.tallies.put("april", tallied(:lost)))

  var put_off = issued([nine()])
  put_off.timetable.vote_on = day.with_day(2)
  for meeting in [published(), put_off, approved([])] {
    expect not is_allowed(state_with(meeting), user, db => db.tallies.put("march", tallied(:lost)))
  }
}

test "no tally outlasts its sheet" {
  is_removed = each(true, false)
  ending = each(Meeting { ..recalled(), sheet_log: [logged(1, :recalled)] }, approved([
    Vote { change: nine(), outcome: :lost },
  ]))

  expect is_removed == is_allowed(on_the_day(), "clerk", db => {
    db.meetings.put("march", ending)
    if is_removed { db.tallies.remove("march") }
  })
}
