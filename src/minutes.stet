// What anyone may read. These queries use no table but `meetings`.
import server/backend { Now, User }
import ../share/paragraphs { Paragraph }
import ../share/sheet { Sheet }
import ./access
import ./calendar
import ./meeting { Meeting, Occasion, Phase, Timetable }
import ./state { State }

pub data Summary { key id: Text, occasion: Occasion, timetable: Timetable, phase: Phase }

pub fn Summary.new(id: Str, meeting: Meeting, now: Moment) -> Summary {
  phase = meeting.phase(calendar.today(now))
  Summary { id, occasion: meeting.occasion, timetable: meeting.timetable, phase }
}

// The latest meeting comes first.
export query list(_user: User?, db: State, now: Now) -> List<Summary> by anyone {
  summaries = db.meetings.all().map(row => Summary(row.key(), row.value(), now))
  summaries.sorted_by(it => it.occasion.held_on).reversed()
}

export query summary(_user: User?, db: State, now: Now, id: Text) -> Summary by anyone {
  Summary(id, access.published(db, id), now)
}

pub data Record {
  id: Text,
  occasion: Occasion,
  timetable: Timetable,
  draft: List<Paragraph>,
  sheet: Sheet?,
}

export query record(_user: User?, db: State, id: Text) -> Record by anyone {
  meeting = access.published(db, id)
  Meeting { occasion, timetable, draft, .. } = meeting
  Record { id, occasion, timetable, draft, sheet: meeting.sheet() }
}
