// A plain model of one set of minutes, written from NOTES.md. It calls none of the server's code.
import ../share/votes { Outcome }

pub const draft_words: List<Text> = ["Six", "geese", "fled."]

// With so few choices, generated steps often agree, overlap or change nothing.
pub type Resident = ann | bo

pub table Span | start: Size | end: Size {
  six          | 0           | 1
  six_geese    | 0           | 2
  geese        | 1           | 2
  fled         | 2           | 3
}

pub table Words | text: Str {
  struck        | ""
  nine          | "Nine grey"
  six           | "Six"
}

pub data Wish { span: Span, words: Words }

pub fn Wish.strike(self) -> Text { draft_words[@span.start..@span.end].join(" ") }
pub fn Wish.label(self) -> Text { "{@strike()} > {@words.text}" }

fn Wish.overlaps(self, other: Wish) -> Bool {
  @span.start < other.span.end and other.span.start < @span.end
}

pub type Answer = waiting | declined | taken_up(Wish)

// A letter and a recommended wording are each known by the number of the step that made them.
pub data Letter { number: Int, from: Resident, wish: Wish, answer: Answer = :waiting }

// A call has what its sender saw, which may be out of date by the time that it arrives.
pub type Call =
  | ask(Letter)
  | withdraw(by: Resident, letter: Int)
  | recommend(number: Int, wish: Wish, letters: List<Int>)
  | decline(letters: List<Int>)
  | reopen(Letter)
  | take_back(number: Int, wish: Wish, answered: Int)
  | issue(edition: Int, sheet: List<Wish>)
  | mark(Motion, Outcome?)
  | recall(edition: Int, motions: List<Motion>)
  | approve(edition: Int, motions: List<Motion>)

// An amendment that's before the council.
pub data Motion { edition: Int, wish: Wish, outcome: Outcome? = none }

pub fn Motion.label(self) -> Text { "{@wish.label()}: {@outcome?.name else "to come"}" }

pub type Stage = in_review | issued | approved

pub data Model {
  day: Int = 1,  // Requests close on day 2, and the vote is on day 2 as well.
  letters: List<Letter> = [],
  wordings: List<(Int, Wish)> = [],
  edition: Int = 0,
  edition_days: List<(Int?, Int?)> = [],  // when each was issued, and recalled
  stage: Stage = :in_review,
  motions: List<Motion> = [],
}

pub fn Model.sheet(self) -> List<Wish> {
  @wordings.map(it => it.1).sorted_by(it => (Int(it.span), Int(it.words)))
}

pub fn Model.answered_by(self, wish: Wish) -> Int {
  @letters.count(it => it.answer == :taken_up(wish))
}

fn Model.are_waiting(self, numbers: [Int]) -> Bool {
  numbers.all(number => @letters.any(it => it.number == number and it.answer is :waiting))
}

fn Model.allows(self, call: Call) -> Bool {
  needed: Stage = if call is :mark(_, _) | :recall(_, _) | :approve(_, _) {
    :issued
  } else {
    :in_review
  }

  @stage == needed and match call {
    :ask(Letter { from, wish, .. }) => @day <= 2
      and wish.strike() != wish.words.text
      and not @letters.any(it => it.from == from and it.wish.overlaps(wish))
    :withdraw(by, number) => @letters.any(it => it.number == number and it.from == by)
    :recommend(_, wish, letters) => wish.strike() != wish.words.text and @are_waiting(letters)
    :decline(letters) => not letters.is_empty() and @are_waiting(letters)
    :reopen(letter) => @letters.has(letter)
    :take_back(number, wish, answered) =>
      @wordings.has((number, wish)) and @answered_by(wish) == answered
    :issue(edition, sheet) => edition == @edition + 1
      and sheet == @sheet()
      and @letters.all(it => it.answer is not :waiting)
    :mark(motion, outcome) => @day >= 2
      and @motions.has(motion)
      and (outcome is not some(:carried)
        or @carried().all(it => it == motion.wish or not it.overlaps(motion.wish)))
    :recall(edition, motions) => edition == @edition and motions == @motions
    :approve(edition, motions) => edition == @edition
      and motions == @motions
      and @day >= 2
      and motions.all(it => it.outcome is not none)
  }
}

// These are in the order of the text.
fn Model.carried(self) -> List<Wish> {
  wishes = @motions.filter(it => it.outcome is some(:carried)).map(it => it.wish)
  wishes.sorted_by(it => it.span.start)
}

// Returns false, and changes nothing, if the call is refused.
pub fn Model.accept(edit self, call: Call) -> Bool {
  if not @allows(call) { return false }
  match call {
    :ask(letter) => @letters.push(letter)
    :withdraw(_, number) => @letters.retain(it => it.number != number)
    :recommend(number, wish, letters) => {
      if not @sheet().has(wish) { @wordings.push((number, wish)) }
      @answer(it => letters.has(it.number), :taken_up(wish))
    }
    :decline(letters) => @answer(it => letters.has(it.number), :declined)
    :reopen(letter) => @answer(it => it == letter, :waiting)
    :take_back(_, wish, _) => {
      @wordings.retain(it => it.1 != wish)
      @answer(it => it.answer == :taken_up(wish), :waiting)
    }
    :issue(edition, _) => {
      (@stage, @edition) = (:issued, edition)
      @edition_days.push((@day, none))
      @motions = @sheet().map(wish => Motion { edition, wish })
    }
    :mark(motion, outcome) => @motions[@motions.find(motion) else never].outcome = outcome
    :recall(edition, _) => {
      (@stage, @motions) = (:in_review, [])
      @edition_days[edition - 1].1 = @day
    }
    :approve(_, _) => @stage = :approved
  }

  true
}

fn Model.answer(edit self, is_meant: fn(Letter) -> Bool, answer: Answer) {
  for edit letter in @letters {
    if is_meant(letter) { letter.answer = answer }
  }
}

// What everyone can read. `told` is the residents' own pages, and the last two are the clerk's.
pub data Screens {
  sheet: (Int, List<Text>)?,
  edition_days: List<(Int?, Int?)>,
  approved: Text?,
  told: List<Text>,
  margin: List<Text>,
  tally: List<Text>,
}

pub fn Model.screens(self) -> Screens {
  letters = @letters.map(
    it => "{it.from.name}: {it.wish.label()}: " + match it.answer {
      :waiting => "waiting"
      :declined => "declined"
      :taken_up(wish) => wish.label()
    }
  )

  Screens {
    sheet: if @stage is :in_review { none } else { (@edition, @sheet().map(it => it.label())) },
    edition_days: @edition_days,
    approved: @approved_text(),
    told: @letters.map(it => "{it.from.name}: {it.wish.label()}: {@told(it.answer)}").sorted(),
    margin: letters.sorted() + @sheet().map(it => "{it.label()} for {@answered_by(it)}"),
    tally: if @stage is :issued { @motions.map(it => it.label()) } else { [] },
  }
}

fn Model.told(self, answer: Answer) -> Text {
  if @stage is :in_review { return "waiting" }
  :taken_up(wish) = answer else return "declined"
  at = @sheet().find(wish) else never
  outcome = if @stage is :approved { @motions[at].outcome } else { none }
  "amendment {at + 1}, {outcome?.name else "to come"}"
}

fn Model.approved_text(self) -> Text? {
  if @stage is not :approved { return none }
  var words = copy draft_words
  for wish in @carried().reversed() {
    words.remove_range(wish.span.start, wish.span.end)
    if wish.words is not :struck { words.insert(wish.span.start, wish.words.text) }
  }

  words.join(" ")
}
