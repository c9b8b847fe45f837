// Takes generated steps on the real server and in the model, which have to accept the same calls
// and then show everyone the same things.
import calls { ExportCall, Seen }
import random
import tasks
import server/scenarios { TestClient, kill, start, wait }
import ../share/amending { Change }
import ../share/paragraphs { Passage, words_in }
import ../share/tally { Line }
import ../share/votes { Outcome }
import ./account { joined, signed_in }
import ./main { play }
import ./meeting { Timetable }
import ./model { Call, Letter, Model, Motion, Resident, Screens, Span, Wish, Words, draft_words }
import ./requests
import ./review
import ./scenes { Town, geese_minutes, march, published_by, race }
import ./settling
import ./voting

with scenarios

fn small_town() -> Town {
  var manuscript = geese_minutes()
  manuscript.text = "1. Geese\n{draft_words.join(" ")}"
  manuscript.timetable = Timetable { closes_on: march(2), vote_on: march(2) }
  (clerk, ann, bo) = (signed_in("admin"), joined("ann"), joined("bo"))
  Town { id: published_by(clerk, manuscript), clerk, ann, bo, cy: bo }
}

fn client_of(town: Town, resident: Resident) -> TestClient {
  if resident is :ann { town.ann } else { town.bo }
}

fn one_of<T: Copy>(edit rng: random.Rng, choices: [T]) -> T { choices[rng.below(choices.size)] }

// Returns a call that someone who is looking at the model might make. Many will be refused.
fn any_call(edit rng: random.Rng, model: Model, number: Int) -> Call {
  from = one_of(edit rng, Resident.all)
  wish = Wish { span: one_of(edit rng, Span.all), words: one_of(edit rng, Words.all) }
  ticked = model.letters.filter(it => rng.below(8) < if it.answer is :waiting { 6 } else { 1 })
  is_out = model.stage is not :in_review
  match rng.below(if is_out { 32 } else { 14 }) {
    0 if model.letters.size > 0 => :withdraw(from, one_of(edit rng, model.letters).number)
    1 if model.letters.size > 0 => :reopen(one_of(edit rng, model.letters))
    2 | 3 if model.wordings.size > 0 => {
      (made_at, wording) = one_of(edit rng, model.wordings)
      :take_back(made_at, wording, model.answered_by(wording))
    }
    0..=7 => :ask(Letter { number, from, wish })
    8..=10 => :recommend(number, wish, ticked.map(it => it.number))
    11 => :decline(ticked.map(it => it.number))
    12 | 13 => :issue(model.edition + 1, model.sheet())
    14..=19 => :recall(model.edition, model.motions)
    20..=27 if model.motions.size > 0 => any_mark(edit rng, one_of(edit rng, model.motions))
    else => :approve(model.edition, model.motions)
  }
}

fn any_mark(edit rng: random.Rng, motion: Motion) -> Call {
  :mark(motion, if rng.below(8) == 0 { none } else { one_of(edit rng, Outcome.all) })
}

// Returns who makes the call, and what their page would send.
fn prepared(town: Town, call: Call) -> (TestClient, ExportCall<()>) {
  Town { id, clerk, .. } = town
  match call {
    :ask(Letter { number, from, wish, .. }) => (
      client_of(town, from),
      Server.requests.send(id, passage_of(wish), wish.words.text, :spoke, "{number}"),
    )
    :withdraw(by, number) =>
      (client_of(town, by), Server.requests.withdraw(id, memory(town, number).id))
    :recommend(_, wish, letters) => {
      ids = letters.map(it => memory(town, it).id)
      (clerk, Server.settling.recommend(id, ids, passage_of(wish), wish.words.text))
    }
    :decline(letters) =>
      (clerk, Server.settling.decline(id, letters.map(it => memory(town, it).id), "No."))
    :reopen(letter) => (clerk, Server.settling.reopen(id, Seen.of(memory(town, letter.number))))
    :take_back(_, wish, _) => {
      shown = town.margin().recommended.first_where(it => label(it.change) == wish.label())
      (clerk, Server.settling.take_back(id, Seen.of(shown else panic("the margin has it"))))
    }
    :issue(_, _) => (clerk, town.issuing())
    :mark(motion, some(outcome)) =>
      (clerk, Server.voting.record(id, line_of(town, motion), outcome, none))
    :mark(motion, none) => (clerk, Server.voting.clear(id, line_of(town, motion)))
    :recall(_, _) => (clerk, town.recalling())
    :approve(_, _) => (clerk, town.approving())
  }
}

// After approval the tally is empty, so this makes up what an old screen would have.
fn line_of(town: Town, motion: Motion) -> Seen<Line> {
  change = Change { passage: passage_of(motion.wish), insert: words_in(motion.wish.words.text) }
  shown = town.tally().lines.first_where(it => it.change == change)
  Seen.of(shown else Line { id: "1.1", change, verdict: none })
}

fn passage_of(wish: Wish) -> Passage {
  Passage { paragraph: 1, start: wish.span.start, end: wish.span.end }
}

fn memory(town: Town, number: Int) -> review.Memory {
  town.margin().memories.first_where(it => it.explanation == "{number}")
    else panic("the margin has it")
}

fn label(change: Change) -> Text {
  "{draft_words[change.passage.start..change.passage.end].join(" ")} > {change.insert.join(" ")}"
}

fn screens(town: Town) -> Screens {
  (record, margin) = (town.record(), town.margin())
  letters = margin.memories.map(
    it => "{it.name}: {label(it.change)}: " + match it.ruling {
      none => "waiting"
      some(:declined(_)) => "declined"
      some(:taken_up(change)) => label(change)
    }
  )

  Screens {
    sheet: record.sheet.map(
      sheet => (sheet.edition, sheet.amendments.map(it => "{it.quote.strike} > {it.quote.insert}"))
    ),
    edition_days: record.editions.map(
      it => (it.issued_on.map(date => Int(date.day)), it.recalled_on.map(date => Int(date.day)))
    ),
    approved: record.approval.map(it => it.text[1].words.join(" ")),
    told: Resident.all.flat_map(resident => told(town, resident)).sorted(),
    margin: letters.sorted()
      + margin.recommended.map(it => "{label(it.change)} for {it.request_count}"),
    tally: town.tally().lines
      .map(it => "{label(it.change)}: {it.verdict?.outcome.name else "to come"}"),
  }
}

fn told(town: Town, resident: Resident) -> List<Text> {
  own = client_of(town, resident).send(Server.requests.mine()).flat_map(it => it.requests)
  own.map(
    it => "{resident.name}: {it.quote.strike} > {it.quote.insert}: " + match it.standing {
      :waiting => "waiting"
      :declined(_) => "declined"
      :on_the_sheet(amendment, outcome) =>
        "amendment {amendment.number}, {outcome?.name else "to come"}"
    }
  )
}

fn take_step(town: Town, edit model: Model, call: Call) {
  (client, request) = prepared(town, call)
  status = client.post_call(request).status()
  expect status < 500
  expect (call, status == 200) == (call, model.accept(call))
  expect screens(town) == model.screens()
}

fn next_day(edit model: Model) {
  kill()
  wait(24h)
  start([])
  model.day += 1
}

test "the server agrees with the model, from publication to approval" (seed: u32) {
  set_time_limit(5m)
  play(() => {
    town = small_town()
    var rng = random.new(seed), model = Model {}
    for number in 0..45 {
      if number == 20 or number == 35 { next_day(edit model) }
      take_step(town, edit model, any_call(edit rng, model, number))
    }

    // Wherever that has left the clerk, she can finish.
    waiting = model.letters.filter(it => it.answer is :waiting).map(it => it.number)
    take_step(town, edit model, :decline(waiting))
    take_step(town, edit model, :issue(model.edition + 1, model.sheet()))
    while model.stage is :issued {
      call = if model.motions.first_where(it => it.outcome is none) is some(motion) {
        any_mark(edit rng, motion)
      } else {
        Call.approve(model.edition, model.motions)
      }

      take_step(town, edit model, call)
    }

    expect town.record().approval is not none
  })
}

test "calls that are made at once end as if they'd been made in some order" (seed: u32) {
  set_time_limit(5m)
  play(() => {
    town = small_town()
    var rng = random.new(seed), model = Model {}
    next_day(edit model)
    for round in 0..12 {
      racing = List.filled_by(3, at => any_call(edit rng, model, round * 3 + at))
      racers = racing.map(call => prepared(town, call))
      statuses = race(racers, rng.below(1_000_000)).map(reply => reply.status())
      expect statuses.all(status => status < 500)

      explained = explain(model, racing, statuses.map(it => it == 200), screens(town))
      expect (racing, statuses, explained) is (_, _, some(_))
      model = explained else return
    }
  })
}

// Returns the model after an order of the calls that gives these results, if there is one.
fn explain(before: Model, racing: [Call], accepted: [Bool], shown: Screens) -> Model? {
  for order in [[0, 1, 2], [0, 2, 1], [1, 0, 2], [1, 2, 0], [2, 0, 1], [2, 1, 0]] {
    var model = copy before
    if order.all(at => model.accept(racing[at]) == accepted[at]) and model.screens() == shown {
      return model
    }
  }

  none
}
