// A plain model of one set of minutes, written from NOTES.md. It calls none of the server's code.
import ../share/votes { Outcome }

pub const draft_words: List<Text> = ["Six", "geese", "fled."]

// With so few choices, generated steps often agree, overlap or change nothing.
pub type Resident = ann | bo

pub table Span | start: Size | end: Size {
  six          | 0           | 1
  six_geese    | 0           | 2
  geese        | 1           | 2
  fled         | 2           | 3
}

pub table Words | text: Str {
  struck        | ""
  nine          | "Nine grey"
  six           | "Six"
}

pub data Wish { span: Span, words: Words }

pub fn Wish.strike(self) -> Text { draft_words[@span.start..@span.end].join(" ") }
pub fn Wish.label(self) -> Text { "{@strike()} > {@words.text}" }

fn Wish.overlaps(self, other: Wish) -> Bool {
  @span.start < other.span.end and other.span.start < @span.end
}

pub type Answer = waiting | declined | taken_up(Wish)

// A request and a recommended wording are each known by the number of the step that made them.
pub data Request { number: Int, from: Resident, wish: Wish, answer: Answer = :waiting }

// A call has what its sender saw, which may be out of date by the time that it arrives.
pub type Call =
  | ask(Request)
  | withdraw(by: Resident, request: Int)
  | recommend(number: Int, wish: Wish, requests: List<Int>)
  | decline(requests: List<Int>)
  | reopen(Request)
  | take_back(number: Int, wish: Wish, answered: Int)
  | issue(edition: Int, sheet: List<Wish>)
  | mark(Motion, Result?)
  | carry_rest(edition: Int, motions: List<Motion>, hands: (u8, u8)?)
  | move(Motion)
  | correct(Motion, Wish, Seconder)
  | remove(Motion)
  | recall(edition: Int, motions: List<Motion>)
  | approve(edition: Int, motions: List<Motion>)

// The votes for and against, if they were counted.
pub data Result { outcome: Outcome, hands: (u8, u8)? }

fn Result.is_possible(self) -> Bool {
  (ayes, noes) = @hands else return true
  if @outcome is :not_put or (ayes, noes) == (0, 0) { return false }
  ayes == noes or (ayes > noes) == (@outcome is :carried)
}

pub fn shown(result: Result?) -> Text {
  Result { outcome, hands } = result else return "to come"
  if hands is some((ayes, noes)) { "{outcome.name} {ayes} to {noes}" } else { outcome.name }
}

// Pike moves every floor amendment.
pub type Seconder = moss | reed | pike

// An amendment that's before the council. One from the floor is known by the step that moved it.
pub data Motion {
  edition: Int,
  wish: Wish,
  moved_at: Int? = none,
  seconder: Seconder? = none,
  result: Result? = none,
}

fn Motion.has_carried(self) -> Bool { @result?.outcome is some(:carried) }

pub type Stage = in_review | issued | approved

pub data Model {
  day: Int = 1,  // Requests close on day 2, and the vote is on day 2 as well.
  requests: List<Request> = [],
  wordings: List<(Int, Wish)> = [],
  edition: Int = 0,
  edition_days: List<(Int?, Int?)> = [],  // when each was issued, and recalled
  stage: Stage = :in_review,
  motions: List<Motion> = [],
}

pub fn Model.sheet(self) -> List<Wish> {
  @wordings.map(it => it.1).sorted_by(it => (Int(it.span), Int(it.words)))
}

pub fn Model.answered_by(self, wish: Wish) -> Int {
  @requests.count(it => it.answer == :taken_up(wish))
}

fn Model.are_waiting(self, numbers: [Int]) -> Bool {
  numbers.all(number => @requests.any(it => it.number == number and it.answer is :waiting))
}

fn Model.allows(self, call: Call) -> Bool {
  is_entry = call is :mark(_, _) | :move(_) | :correct(_, _, _) | :remove(_) | :approve(_, _)
    or call is :carry_rest(_, _, _)
  needed: Stage = if is_entry or call is :recall(_, _) { :issued } else { :in_review }
  @stage == needed and (@day >= 2 or not is_entry) and match call {
    :ask(Request { from, wish, .. }) => @day <= 2
      and wish.strike() != wish.words.text
      and not @requests.any(it => it.from == from and it.wish.overlaps(wish))
    :withdraw(by, number) => @requests.any(it => it.number == number and it.from == by)
    :recommend(_, wish, requests) => wish.strike() != wish.words.text and @are_waiting(requests)
    :decline(requests) => not requests.is_empty() and @are_waiting(requests)
    :reopen(request) => @requests.has(request)
    :take_back(number, wish, answered) =>
      @wordings.has((number, wish)) and @answered_by(wish) == answered
    :issue(edition, sheet) => edition == @edition + 1
      and sheet == @sheet()
      and @requests.all(it => it.answer is not :waiting)
    :mark(motion, none) => @motions.has(motion)
    :mark(motion, some(result)) => @motions.has(motion)
      and result.is_possible()
      and (result.outcome is not :carried
        or @carried().all(it => it == motion.wish or not it.overlaps(motion.wish)))
    :carry_rest(edition, motions, hands) => edition == @edition
      and motions == @motions
      and motions.any(it => it.result is none)
      and @could_carry_one_by_one(Result { outcome: :carried, hands })
    :move(motion) =>
      motion.edition == @edition and @is_new(motion.wish) and motion.seconder != :pike
    :correct(motion, wish, seconder) => motion.moved_at is not none
      and seconder is not :pike
      and if wish == motion.wish {
        @motions.any(it => Motion { ..it, result: motion.result } == motion)
      } else {
        @motions.has(motion) and @is_new(wish)
      }
    :remove(motion) => motion.moved_at is not none and @motions.has(motion)
    :recall(edition, motions) => edition == @edition and motions == @motions
    :approve(edition, motions) =>
      edition == @edition and motions == @motions and motions.all(it => it.result is not none)
  }
}

// Carrying the rest saves the clerk from marking each of them, and allows nothing more.
fn Model.could_carry_one_by_one(self, result: Result) -> Bool {
  var trial = copy self
  @motions.all(it => it.result is not none or trial.accept(:mark(it, result)))
}

fn Model.is_new(self, wish: Wish) -> Bool {
  wish.strike() != wish.words.text and @motions.all(it => it.wish != wish)
}

fn Model.floor(self) -> List<Motion> { @motions.filter(it => it.moved_at is not none) }

// Each amendment with its number, seconder and result.
fn Model.business(self) -> List<Text> {
  var lines = List<Text>()
  for at, motion in @motions {
    number = if @floor().find(motion) is some(place) { "F{place + 1}" } else { "{at + 1}" }
    lines.push(
      "{number} {motion.wish.label()} {motion.seconder?.name else ""}: {shown(motion.result)}"
    )
  }

  lines
}

// These are in the order of the text.
fn Model.carried(self) -> List<Wish> {
  wishes = @motions.filter(it => it.has_carried()).map(it => it.wish)
  wishes.sorted_by(it => it.span.start)
}

// Returns false, and changes nothing, if the call is refused.
pub fn Model.accept(edit self, call: Call) -> Bool {
  if not @allows(call) { return false }
  match call {
    :ask(request) => @requests.push(request)
    :withdraw(_, number) => @requests.retain(it => it.number != number)
    :recommend(number, wish, requests) => {
      if not @sheet().has(wish) { @wordings.push((number, wish)) }
      @answer(it => requests.has(it.number), :taken_up(wish))
    }
    :decline(requests) => @answer(it => requests.has(it.number), :declined)
    :reopen(request) => @answer(it => it == request, :waiting)
    :take_back(_, wish, _) => {
      @wordings.retain(it => it.1 != wish)
      @answer(it => it.answer == :taken_up(wish), :waiting)
    }
    :issue(edition, _) => {
      (@stage, @edition) = (:issued, edition)
      @edition_days.push((@day, none))
      @motions = @sheet().map(wish => Motion { edition, wish })
    }
    :mark(motion, result) => @motions[@motions.find(motion) else never].result = result
    :carry_rest(_, _, hands) => {
      for edit motion in @motions {
        if motion.result is none { motion.result = Result { outcome: :carried, hands } }
      }
    }
    :move(motion) => @motions.push(motion)
    :correct(motion, wish, seconder) => {
      edit it = @motions[@motions.find_where(other => other.moved_at == motion.moved_at) else never]
      if wish != it.wish { it.result = none }
      (it.wish, it.seconder) = (wish, seconder)
    }
    :remove(motion) => @motions.retain(it => it != motion)
    :recall(edition, _) => {
      (@stage, @motions) = (:in_review, [])
      @edition_days[edition - 1].1 = @day
    }
    :approve(_, _) => @stage = :approved
  }

  true
}

fn Model.answer(edit self, is_meant: fn(Request) -> Bool, answer: Answer) {
  for edit request in @requests {
    if is_meant(request) { request.answer = answer }
  }
}

// What everyone can read. `told` is the residents' own pages, and the last two are the clerk's.
pub data Screens {
  sheet: (Int, List<Text>)?,
  edition_days: List<(Int?, Int?)>,
  approved: Text?,
  results: List<Text>,
  told: List<Text>,
  margin: List<Text>,
  tally: List<Text>,
}

pub fn Model.screens(self) -> Screens {
  requests = @requests.map(
    it => "{it.from.name}: {it.wish.label()}: " + match it.answer {
      :waiting => "waiting"
      :declined => "declined"
      :taken_up(wish) => wish.label()
    }
  )

  Screens {
    sheet: if @stage is :in_review { none } else { (@edition, @sheet().map(it => it.label())) },
    edition_days: @edition_days,
    approved: @approved_text(),
    results: if @stage is :approved { @business() } else { [] },
    told: @requests
      .map(it => "{it.from.name}: {it.wish.label()}: {@told(it)}{@told_of_floor(it.wish)}")
      .sorted(),
    margin: requests.sorted() + @sheet().map(it => "{it.label()} for {@answered_by(it)}"),
    tally: if @stage is :issued { @business() } else { [] },
  }
}

fn Model.told(self, request: Request) -> Text {
  if @stage is :in_review { return "waiting" }
  :taken_up(wish) = request.answer else return "declined"
  at = @sheet().find(wish) else never
  outcome = if @stage is :approved { @motions[at].result?.outcome } else { none }
  var likeness = "elsewhere"
  if wish.overlaps(request.wish) { likeness = "reworded" }
  if wish == request.wish { likeness = "as_asked" }
  "amendment {at + 1}, {likeness}, {outcome?.name else "to come"}"
}

fn Model.told_of_floor(self, wish: Wish) -> Text {
  var told = ""
  for at, motion in @floor() {
    if @stage is :approved and motion.has_carried() and motion.wish.overlaps(wish) {
      told += ", F{at + 1} {motion.wish.label()} {motion.wish == wish}"
    }
  }

  told
}

fn Model.approved_text(self) -> Text? {
  if @stage is not :approved { return none }
  var words = copy draft_words
  for wish in @carried().reversed() {
    words.remove_range(wish.span.start, wish.span.end)
    if wish.words is not :struck { words.insert(wish.span.start, wish.words.text) }
  }

  words.join(" ")
}
