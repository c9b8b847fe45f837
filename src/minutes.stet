// What anyone may read. These queries use no table but `meetings`.
import time { Date }
import server/backend { Now, User }
import ../share/amending { amend }
import ../share/paragraphs { Paragraph }
import ../share/sheet { Sheet }
import ../share/votes { carried }
import ./access
import ./calendar
import ./meeting { Approval, Edition, Meeting, Occasion, Phase, Timetable }
import ./state { State }

pub data Summary {
  key id: Text,
  occasion: Occasion,
  timetable: Timetable,
  phase: Phase,
  amendments: Int,
  carried: Int,
}

pub fn Summary.new(id: Str, meeting: Meeting, now: Moment) -> Summary {
  (amendments, carried_count) = match meeting.stage {
    :in_review => (0, 0)
    :issued(changes) => (changes.size, 0)
    :approved(_) => {
      votes = meeting.votes()
      (votes.size, carried(votes).size)
    }
  }

  Summary {
    id,
    occasion: meeting.occasion,
    timetable: meeting.timetable,
    phase: meeting.phase(calendar.today(now)),
    amendments,
    carried: carried_count,
  }
}

// The latest meeting comes first.
export query list(_user: User?, db: State, now: Now) -> List<Summary> by anyone {
  summaries = db.meetings.all().map(row => row.read(it => Summary(row.key(), it, now)))
  summaries.sorted_by(it => it.occasion.held_on).reversed()
}

export query summary(_user: User?, db: State, now: Now, id: Text) -> Summary by anyone {
  Summary(id, access.published(db, id), now)
}

pub data Record {
  id: Text,
  occasion: Occasion,
  timetable: Timetable,
  published_on: Date?,
  draft: List<Paragraph>,
  sheet: Sheet?,
  editions: List<Edition>,
  approval: Approval?,
}

export query record(_user: User?, db: State, id: Text) -> Record by anyone {
  // Published minutes are never refused, and their draft and dates are sent as they were saved.
  claim succeeds == (db.meetings.row(id) is not none)
  claim if succeeds and db.meetings.row(id) is some(saved) {
    result.draft == saved.draft
      and result.occasion == saved.occasion
      and result.timetable == saved.timetable
      and result.published_on == saved.published_on
  }

  // What the public is sent as approved minutes is the draft plus the amendments that carried.
  claim if succeeds and db.meetings.row(id) is some(saved) {
    match saved.stage {
      :approved(_) =>
        result.approval is some(it) and it.text == amend(saved.draft, carried(saved.votes()))
      else => result.approval is none
    }
  }

  // The sheet states the changes that were issued. Once they're voted on, it states the ones that
  // the approved text was made from, and each has its own result.
  claim if succeeds and db.meetings.row(id) is some(saved) {
    match saved.stage {
      :in_review => result.sheet is none
      :issued(changes) => result.sheet is some(sheet) and sheet.states(saved.draft, changes)
      :approved(votes) => result.sheet is some(sheet)
        and sheet.states(saved.draft, votes.map(vote => vote.change))
        and result.approval is some(it)
        and it.verdicts == saved.votes().map(vote => vote.verdict())
    }
  }

  // So does the part for the floor, whose rivals may be on the sheet or from the floor.
  claim if succeeds and db.meetings.row(id) is some(saved) and saved.stage is :approved(votes) {
    result.approval is some(it)
      and it.floor.size == saved.floor.size
      and every at, moved in it.floor {
        moved.movers == saved.floor[at].movers
          and moved.amendment.states(
            saved.draft,
            saved.votes().map(vote => vote.change),
            votes.size + at,
          )
      }
  }

  // At any stage, every edition is listed, oldest first, with the days that were logged for it.
  claim if succeeds and db.meetings.row(id) is some(saved) {
    result.editions.size == max(saved.editions, 0) and every at, edition in result.editions {
      edition.number == at + 1
        and edition.issued_on == saved.day_of(edition.number, :issued)
        and edition.recalled_on == saved.day_of(edition.number, :recalled)
    }
  }

  meeting = access.published(db, id)
  Meeting { occasion, timetable, published_on, draft, .. } = meeting
  Record {
    id,
    occasion,
    timetable,
    published_on,
    draft,
    sheet: meeting.sheet(),
    editions: meeting.list_editions(),
    approval: meeting.approval(),
  }
}
