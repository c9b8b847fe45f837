// The public record of one meeting.
import time { Date }
import ../share/amending { Change, amend }
import ../share/floor { FloorAmendment, FloorVote }
import ../share/paragraphs { Paragraph }
import ../share/sheet { Amendment, Sheet }
import ../share/votes { Verdict, Vote, carried }
import ./terms { on_sheet }

pub type Name = Text
  where not it.is_blank() and it.char_count() <= 100, "Enter a name of up to 100 characters."

// Which meeting it was. `body` is the council or one of its committees.
pub data Occasion { body: Name, place: Name, held_on: Date }

// `closes_on` is the last day for requests, and `vote_on` is the day of the next meeting.
pub data Timetable { closes_on: Date, vote_on: Date }

pub type MinutesText = Text
  where it.char_count() <= 100_000, "Keep the minutes to 100,000 characters."

// Minutes as the clerk types them, before they're published.
pub data Manuscript { occasion: Occasion, timetable: Timetable, text: MinutesText }
pub data SavedManuscript { manuscript: Manuscript, saved_at: Moment }

// An issued sheet's changes are in the order that they're numbered.
pub type Stage = in_review | issued(List<Change>) | approved(List<Vote>)

// What's on the sheet, if there is one.
pub fn Stage.changes(self) -> List<Change> {
  claim result == on_sheet(self)

  match self {
    :in_review => []
    :issued(changes) => changes
    :approved(votes) => votes.map(vote => vote.change)
  }
}

pub type SheetAct = issued | recalled
pub data SheetEvent { edition: Int, act: SheetAct, day: Date }

// `editions` is a count here, and a list in the `Record` that the page is sent. One is saved and
// the other sent under that name, so both keep it.
pub data Meeting {
  occasion: Occasion,
  timetable: Timetable,
  draft: List<Paragraph>,
  stage: Stage = :in_review,
  editions: Int = 0,                 // how many sheets have been issued
  published_on: Date? = none,        // none if that was before such days were kept
  sheet_log: List<SheetEvent> = [],  // each issue and recall since then, oldest first
  floor: List<FloorVote> = [],       // empty until approval
}

pub fn Meeting.sheet(self) -> Sheet? {
  if @stage is :in_review { return none }
  Sheet(@draft, @stage.changes(), @editions)
}

// Notes what has happened to the latest edition.
pub fn Meeting.log(edit self, act: SheetAct, day: Date) {
  @sheet_log.push(SheetEvent { edition: @editions, act, day })
}

// A day is none if it hasn't come, or was before such days were kept.
pub data Edition { key number: Int, issued_on: Date?, recalled_on: Date? }

pub fn Meeting.list_editions(self) -> List<Edition> {
  var listed = List<Edition>()
  for at in 0..@editions {
    number = at + 1
    listed.push(Edition {
      number,
      issued_on: @day_of(number, :issued),
      recalled_on: @day_of(number, :recalled),
    })
  }

  listed
}

pub fn Meeting.day_of(self, edition: Int, act: SheetAct) -> Date? {
  claim if result is some(day) {
    @sheet_log.has(SheetEvent { edition, act, day })
  } else {
    every it in @sheet_log { it.edition != edition or it.act != act }
  }

  @sheet_log.first_where(it => it.edition == edition and it.act == act)?.day
}

// Every vote on record: the sheet's, and then the floor's.
pub fn Meeting.votes(self) -> List<Vote> {
  claim if @stage is :approved(votes) {
    result == votes + @floor.map(it => it.vote)
  } else {
    result.is_empty()
  }

  :approved(votes) = @stage else return []
  votes + @floor.map(it => it.vote)
}

// `verdicts` are the sheet's in its order, and then the floor's.
pub data Approval { verdicts: List<Verdict>, floor: List<FloorAmendment>, text: List<Paragraph> }

// The approved text isn't saved, so it can't come to differ from the draft and the votes.
pub fn Meeting.approval(self) -> Approval? {
  :approved(sheet) = @stage else return none
  votes = @votes()
  changes = votes.map(vote => vote.change)
  Approval {
    verdicts: votes.map(vote => vote.verdict()),
    floor: List.filled_by(@floor.size, at => FloorAmendment {
      amendment: Amendment(@draft, changes, sheet.size + at),
      movers: @floor[at].movers,
    }),
    text: amend(@draft, carried(votes)),
  }
}

// This is the stage as the calendar divides it. A review is open until its last day has passed, and
// from the day of the vote a sheet is only waiting for its results.
pub type Phase = open | with_the_clerk | issued | awaiting_results | approved

pub fn Meeting.phase(self, today: Date) -> Phase {
  match @stage {
    :in_review => if today <= @timetable.closes_on { :open } else { :with_the_clerk }
    :issued(_) => if today < @timetable.vote_on { :issued } else { :awaiting_results }
    :approved(_) => :approved
  }
}
