// Takes generated steps on the real server and in the model, which have to accept the same calls
// and then show everyone the same things.
import calls { ExportCall, Seen }
import random
import server/scenarios { TestClient, kill, start, wait }
import ../share/amending { Change }
import ../share/floor { Movers, label_of }
import ../share/paragraphs { Passage, words_in }
import ../share/sheet { Amendment }
import ../share/tally { Line }
import ../share/votes { Outcome, Verdict }
import ./main { play }
import ./meeting { Timetable }
import ./minutes { Record }
import ./model {
  Call, Model, Motion, Request, Resident, Result, Screens, Seconder, Span, Wish, Words, draft_words,
  shown,
}
import ./moving
import ./requests
import ./review
import ./scenes { Town, geese_minutes, hands, march, race, town_of }
import ./settling
import ./voting

with scenarios

fn small_town() -> Town {
  var manuscript = geese_minutes()
  manuscript.text = "1. Geese\n{draft_words.join(" ")}"
  manuscript.timetable = Timetable { closes_on: march(2), vote_on: march(2) }
  town_of(["ann", "bo"], manuscript)
}

fn client_of(town: Town, resident: Resident) -> TestClient {
  if resident is :ann { town.ann() } else { town.bo() }
}

fn one_of<T: Copy>(edit rng: random.Rng, choices: [T]) -> T { choices[rng.below(choices.size)] }

// Returns a call that someone who is looking at the model might make. Many will be refused.
fn any_call(edit rng: random.Rng, model: Model, number: Int) -> Call {
  from = one_of(edit rng, Resident.all)
  wish = Wish { span: one_of(edit rng, Span.all), words: one_of(edit rng, Words.all) }
  ticked = model.requests.filter(it => rng.below(8) < if it.answer is :waiting { 6 } else { 1 })
  is_out = model.stage is not :in_review
  match rng.below(if is_out { 36 } else { 14 }) {
    0 if model.requests.size > 0 => :withdraw(from, one_of(edit rng, model.requests).number)
    1 if model.requests.size > 0 => :reopen(one_of(edit rng, model.requests))
    2 | 3 if model.wordings.size > 0 => {
      (made_at, wording) = one_of(edit rng, model.wordings)
      :take_back(made_at, wording, model.answered_by(wording))
    }
    0..=7 => :ask(Request { number, from, wish })
    8..=10 => :recommend(number, wish, ticked.map(it => it.number))
    11 => :decline(ticked.map(it => it.number))
    12 | 13 => :issue(model.edition + 1, model.sheet())
    14..=19 => :recall(model.edition, model.motions)
    20..=31 => any_entry(edit rng, model, number)
    else => :approve(model.edition, model.motions)
  }
}

// Returns something that a clerk might enter on the night of the vote.
fn any_entry(edit rng: random.Rng, model: Model, number: Int) -> Call {
  wish = Wish { span: one_of(edit rng, Span.all), words: one_of(edit rng, Words.all) }
  seconder =
    one_of(edit rng, [Seconder.moss, Seconder.moss, Seconder.reed, Seconder.reed, Seconder.pike])
  if model.motions.is_empty() or rng.below(4) == 0 {
    return :move(Motion { edition: model.edition, wish, moved_at: number, seconder })
  }

  motion = one_of(edit rng, model.motions)
  match rng.below(10) {
    0 => :remove(motion)
    1 => :correct(motion, wish, seconder)
    2 => :correct(motion, motion.wish, seconder)
    3 | 4 => :carry_rest(model.edition, model.motions, any_hands(edit rng))
    else => any_mark(edit rng, motion)
  }
}

fn any_mark(edit rng: random.Rng, motion: Motion) -> Call {
  if rng.below(8) == 0 { return :mark(motion, none) }
  outcome = one_of(edit rng, [Outcome.carried, Outcome.carried, Outcome.lost, Outcome.not_put])
  :mark(motion, Result { outcome, hands: any_hands(edit rng) })
}

fn any_hands(edit rng: random.Rng) -> (u8, u8)? {
  if rng.below(2) == 0 { none } else { some((u8(rng.below(3)), u8(rng.below(3)))) }
}

// Returns who makes the call, and what their page would send.
fn prepared(town: Town, call: Call) -> (TestClient, ExportCall<()>) {
  Town { id, clerk, .. } = town
  match call {
    :ask(Request { number, from, wish, .. }) => (
      client_of(town, from),
      Server.requests.send(id, passage_of(wish), wish.words.text, :spoke, "{number}"),
    )
    :withdraw(by, number) =>
      (client_of(town, by), Server.requests.withdraw(id, memory(town, number).id))
    :recommend(_, wish, requests) => {
      ids = requests.map(it => memory(town, it).id)
      (clerk, Server.settling.recommend(id, ids, passage_of(wish), wish.words.text))
    }
    :decline(requests) =>
      (clerk, Server.settling.decline(id, requests.map(it => memory(town, it).id), "No."))
    :reopen(request) => (clerk, Server.settling.reopen(id, Seen.of(memory(town, request.number))))
    :take_back(_, wish, _) => {
      found = town.margin().recommended.first_where(it => label(it.change) == wish.label())
      (clerk, Server.settling.take_back(id, Seen.of(found else panic("the margin has it"))))
    }
    :issue(_, _) => (clerk, town.issuing())
    :mark(motion, some(result)) => {
      count = result.hands.map(((ayes, noes)) => hands(ayes, noes, 1))
      (clerk, Server.voting.record(id, line_of(town, motion), result.outcome, count))
    }
    :carry_rest(_, _, counted) =>
      (clerk, town.carrying_rest(counted.map(((ayes, noes)) => hands(ayes, noes, 1))))
    :move(Motion { wish, seconder, .. }) =>
      (clerk, town.moving(passage_of(wish), typed(wish, seconder else never)))
    :correct(motion, wish, seconder) => (
      clerk,
      Server.moving.correct(id, line_of(town, motion), passage_of(wish), typed(wish, seconder)),
    )
    :remove(motion) => (clerk, Server.moving.remove(id, line_of(town, motion)))
    :mark(motion, none) => (clerk, Server.voting.clear(id, line_of(town, motion)))
    :recall(_, _) => (clerk, town.recalling())
    :approve(_, _) => (clerk, town.approving())
  }
}

// After approval the tally is empty, so this makes up what an old screen would have.
fn line_of(town: Town, motion: Motion) -> Seen<Line> {
  change = Change { passage: passage_of(motion.wish), insert: words_in(motion.wish.words.text) }
  found = town.tally().lines.first_where(it => it.change == change)
  Seen.of(found else Line { id: "1.1", change, verdict: none })
}

fn typed(wish: Wish, seconder: Seconder) -> moving.Motion {
  scenes.motion(wish.words.text, "Pike", seconder.name)
}

fn passage_of(wish: Wish) -> Passage {
  Passage { paragraph: 1, start: wish.span.start, end: wish.span.end }
}

fn memory(town: Town, number: Int) -> review.Memory {
  town.margin().memories.first_where(it => it.explanation == "{number}")
    else panic("the margin has it")
}

fn label(change: Change) -> Text {
  "{draft_words[change.passage.start..change.passage.end].join(" ")} > {change.insert.join(" ")}"
}

fn screens(town: Town) -> Screens {
  (record, margin, tally) = (town.record(), town.margin(), town.tally())
  requests = margin.memories.map(
    it => "{it.name}: {label(it.change)}: " + match it.ruling {
      none => "waiting"
      some(:declined(_)) => "declined"
      some(:taken_up(change)) => label(change)
    }
  )

  Screens {
    sheet: record.sheet.map(
      sheet => (sheet.edition, sheet.amendments.map(it => "{it.quote.strike} > {it.quote.insert}"))
    ),
    edition_days: record.editions.map(
      it => (it.issued_on.map(date => Int(date.day)), it.recalled_on.map(date => Int(date.day)))
    ),
    approved: record.approval.map(it => it.text[1].words.join(" ")),
    told: Resident.all.flat_map(resident => told(town, resident)).sorted(),
    margin: requests.sorted()
      + margin.recommended.map(it => "{label(it.change)} for {it.request_count}"),
    results: results_in(record),
    tally: List.filled_by(tally.lines.size, at => {
      Line { change, movers, verdict, .. } = tally.lines[at]
      business(tally.label_at(at), change, movers, verdict)
    }),
  }
}

fn results_in(record: Record) -> List<Text> {
  (some(sheet), some(approval)) = (record.sheet, record.approval) else return []
  all: List<(Amendment, Movers?)> = sheet.amendments.map(it => (it, none))
    + approval.floor.map(it => (it.amendment, some(it.movers)))
  all.map(((it, movers)) => {
    business(
      label_of(it.number, sheet.amendments.size),
      it.change,
      movers,
      approval.verdicts[it.number - 1],
    )
  })
}

fn business(number: Str, change: Change, movers: Movers?, verdict: Verdict?) -> Text {
  result = verdict.map(it => Result {
    outcome: it.outcome,
    hands: it.count.map(count => (u8(count.in_favour), u8(count.against))),
  })

  "{number} {label(change)} {movers?.seconder else ""}: {shown(result)}"
}

fn told(town: Town, resident: Resident) -> List<Text> {
  own = client_of(town, resident).send(Server.requests.mine()).flat_map(it => it.requests)
  own.map(it => {
    answer = match it.standing {
      :waiting => "waiting"
      :declined(_) => "declined"
      :on_the_sheet(amendment, outcome, likeness) =>
        "amendment {amendment.number}, {likeness.name}, {outcome?.name else "to come"}"
    }

    floor = it.from_the_floor.map(
      moved => ", F{moved.number} {moved.quote.strike} > {moved.quote.insert} {moved.is_as_asked}"
    )
    "{resident.name}: {it.quote.strike} > {it.quote.insert}: {answer}{floor.join("")}"
  })
}

fn take_step(town: Town, edit model: Model, call: Call) {
  (client, request) = prepared(town, call)
  status = client.post_call(request).status()
  expect status < 500
  expect (call, status == 200) == (call, model.accept(call))
  expect screens(town) == model.screens()
}

fn next_day(edit model: Model) {
  kill()
  wait(24h)
  start([])
  model.day += 1
}

test "the server agrees with the model, from publication to approval" (seed: u32) {
  set_time_limit(5m)
  play(() => {
    town = small_town()
    var rng = random.new(seed), model = Model {}
    for number in 0..45 {
      if number == 20 or number == 35 { next_day(edit model) }
      take_step(town, edit model, any_call(edit rng, model, number))
    }

    // Wherever that has left the clerk, she can finish.
    issue_the_sheet(town, edit model)
    finish(town, edit model, edit rng)
  })
}

fn issue_the_sheet(town: Town, edit model: Model) {
  waiting = model.requests.filter(it => it.answer is :waiting).map(it => it.number)
  take_step(town, edit model, :decline(waiting))
  take_step(town, edit model, :issue(model.edition + 1, model.sheet()))
}

fn finish(town: Town, edit model: Model, edit rng: random.Rng) {
  while model.motions.first_where(it => it.result is none) is some(motion) {
    take_step(town, edit model, any_mark(edit rng, motion))
  }

  take_step(town, edit model, :approve(model.edition, model.motions))
  expect town.record().approval is not none
}

test "calls that are made at once end as if they'd been made in some order" (seed: u32) {
  set_time_limit(5m)
  play(() => {
    town = small_town()
    var rng = random.new(seed), model = Model {}
    next_day(edit model)
    for round in 0..12 {
      racing = List.filled_by(3, at => any_call(edit rng, model, round * 3 + at))
      take_at_once(town, edit model, racing, rng.below(1_000_000))
    }
  })
}

test "the server agrees with the model through a busy night, with three clerks at once" (
  seed: u32,
) {
  set_time_limit(5m)
  play(() => {
    town = small_town()
    var rng = random.new(seed), model = Model {}
    for number in 0..6 {
      take_step(town, edit model, any_call(edit rng, model, number))
    }

    issue_the_sheet(town, edit model)
    next_day(edit model)
    for round in 2..12 {
      racing = List.filled_by(3, at => any_entry(edit rng, model, round * 3 + at))
      take_at_once(town, edit model, racing, rng.below(1_000_000))
    }

    finish(town, edit model, edit rng)
  })
}

fn take_at_once(town: Town, edit model: Model, racing: [Call], seed: Int) {
  racers = racing.map(call => prepared(town, call))
  statuses = race(racers, seed).map(reply => reply.status())
  expect statuses.all(status => status < 500)

  explained = explain(model, racing, statuses.map(it => it == 200), screens(town))
  expect (racing, statuses, explained) is (_, _, some(_))
  model = explained else return
}

// Returns the model after an order of the calls that gives these results, if there is one.
fn explain(before: Model, racing: [Call], accepted: [Bool], seen: Screens) -> Model? {
  for order in [[0, 1, 2], [0, 2, 1], [1, 0, 2], [1, 2, 0], [2, 0, 1], [2, 1, 0]] {
    var model = copy before
    if order.all(at => model.accept(racing[at]) == accepted[at]) and model.screens() == seen {
      return model
    }
  }

  none
}
