// A plain model of one set of minutes, written from NOTES.md. It calls none of the server's code.
import ../share/votes { Outcome }

pub const draft_words: List<Text> = ["Six", "geese", "fled."]

// With so few choices, generated steps often agree, overlap or change nothing.
pub type Resident = ann | bo

pub table Span | start: Size | end: Size {
  six          | 0           | 1
  six_geese    | 0           | 2
  geese        | 1           | 2
  fled         | 2           | 3
}

pub table Words | text: Str {
  struck        | ""
  nine          | "Nine grey"
  six           | "Six"
}

pub data Wish { span: Span, words: Words }

pub fn Wish.strike(self) -> Text { draft_words[@span.start..@span.end].join(" ") }
pub fn Wish.label(self) -> Text { "{@strike()} > {@words.text}" }

fn Wish.overlaps(self, other: Wish) -> Bool {
  @span.start < other.span.end and other.span.start < @span.end
}

pub type Answer = waiting | declined | taken_up(Wish)

// A letter and a recommended wording are each known by the number of the step that made them.
pub data Letter { number: Int, from: Resident, wish: Wish, answer: Answer = :waiting }

// A call has what its sender saw, which may be out of date by the time that it arrives.
pub type Call =
  | ask(Letter)
  | withdraw(by: Resident, letter: Int)
  | recommend(number: Int, wish: Wish, letters: List<Int>)
  | decline(letters: List<Int>)
  | reopen(Letter)
  | take_back(number: Int, wish: Wish, answered: Int)
  | issue(edition: Int, sheet: List<Wish>)
  | recall(edition: Int)
  | approve(edition: Int, outcomes: List<Outcome>)

pub type Stage = in_review | issued | approved(List<Outcome>)

pub data Model {
  day: Int = 1,  // Requests close on day 2, and the vote is on day 2 as well.
  letters: List<Letter> = [],
  wordings: List<(Int, Wish)> = [],
  edition: Int = 0,
  edition_days: List<(Int?, Int?)> = [],  // when each was issued, and recalled
  stage: Stage = :in_review,
}

pub fn Model.sheet(self) -> List<Wish> {
  @wordings.map(it => it.1).sorted_by(it => (Int(it.span), Int(it.words)))
}

pub fn Model.answered_by(self, wish: Wish) -> Int {
  @letters.count(it => it.answer == :taken_up(wish))
}

fn Model.are_waiting(self, numbers: [Int]) -> Bool {
  numbers.all(number => @letters.any(it => it.number == number and it.answer is :waiting))
}

fn Model.allows(self, call: Call) -> Bool {
  needed: Stage = if call is :recall(_) | :approve(_, _) { :issued } else { :in_review }
  @stage == needed and match call {
    :ask(Letter { from, wish, .. }) => @day <= 2
      and wish.strike() != wish.words.text
      and not @letters.any(it => it.from == from and it.wish.overlaps(wish))
    :withdraw(by, number) => @letters.any(it => it.number == number and it.from == by)
    :recommend(_, wish, letters) => wish.strike() != wish.words.text and @are_waiting(letters)
    :decline(letters) => not letters.is_empty() and @are_waiting(letters)
    :reopen(letter) => @letters.has(letter)
    :take_back(number, wish, answered) =>
      @wordings.has((number, wish)) and @answered_by(wish) == answered
    :issue(edition, sheet) => edition == @edition + 1
      and sheet == @sheet()
      and @letters.all(it => it.answer is not :waiting)
    :recall(edition) => edition == @edition
    :approve(edition, outcomes) => edition == @edition and @day >= 2 and @can_result_in(outcomes)
  }
}

fn Model.can_result_in(self, outcomes: [Outcome]) -> Bool {
  if outcomes.size != @wordings.size { return false }
  carried = @carried(outcomes)
  carried.all(wish => carried.count(it => it.overlaps(wish)) == 1)
}

fn Model.carried(self, outcomes: [Outcome]) -> List<Wish> {
  var found = List<Wish>()
  for at, wish in @sheet() {
    if outcomes[at] is :carried { found.push(wish) }
  }

  found
}

// Returns false, and changes nothing, if the call is refused.
pub fn Model.accept(edit self, call: Call) -> Bool {
  if not @allows(call) { return false }
  match call {
    :ask(letter) => @letters.push(letter)
    :withdraw(_, number) => @letters.retain(it => it.number != number)
    :recommend(number, wish, letters) => {
      if not @sheet().has(wish) { @wordings.push((number, wish)) }
      @answer(it => letters.has(it.number), :taken_up(wish))
    }
    :decline(letters) => @answer(it => letters.has(it.number), :declined)
    :reopen(letter) => @answer(it => it == letter, :waiting)
    :take_back(_, wish, _) => {
      @wordings.retain(it => it.1 != wish)
      @answer(it => it.answer == :taken_up(wish), :waiting)
    }
    :issue(edition, _) => {
      (@stage, @edition) = (:issued, edition)
      @edition_days.push((@day, none))
    }
    :recall(edition) => {
      @stage = :in_review
      @edition_days[edition - 1].1 = @day
    }
    :approve(_, outcomes) => @stage = :approved(outcomes)
  }

  true
}

fn Model.answer(edit self, is_meant: fn(Letter) -> Bool, answer: Answer) {
  for edit letter in @letters {
    if is_meant(letter) { letter.answer = answer }
  }
}

// What everyone can read. `told` is the residents' own pages, and `margin` is the clerk's.
pub data Screens {
  sheet: (Int, List<Text>)?,
  edition_days: List<(Int?, Int?)>,
  approved: Text?,
  told: List<Text>,
  margin: List<Text>,
}

pub fn Model.screens(self) -> Screens {
  letters = @letters.map(
    it => "{it.from.name}: {it.wish.label()}: " + match it.answer {
      :waiting => "waiting"
      :declined => "declined"
      :taken_up(wish) => wish.label()
    }
  )

  Screens {
    sheet: if @stage is :in_review { none } else { (@edition, @sheet().map(it => it.label())) },
    edition_days: @edition_days,
    approved: @approved_text(),
    told: @letters.map(it => "{it.from.name}: {it.wish.label()}: {@told(it.answer)}").sorted(),
    margin: letters.sorted() + @sheet().map(it => "{it.label()} for {@answered_by(it)}"),
  }
}

fn Model.told(self, answer: Answer) -> Text {
  if @stage is :in_review { return "waiting" }
  :taken_up(wish) = answer else return "declined"
  at = @sheet().find(wish) else never
  "amendment {at + 1}, {if @stage is :approved(outcomes) { outcomes[at].name } else { "to come" }}"
}

fn Model.approved_text(self) -> Text? {
  :approved(outcomes) = @stage else return none
  var words = copy draft_words
  for wish in @carried(outcomes).reversed() {
    words.remove_range(wish.span.start, wish.span.end)
    if wish.words is not :struck { words.insert(wish.span.start, wish.words.text) }
  }

  words.join(" ")
}
