// What anyone may read. These queries use no table but `meetings`.
import server/backend { User }
import ../share/paragraphs { Paragraph }
import ./access
import ./meeting { Meeting, Occasion, Timetable }
import ./state { State }

pub data Summary { key id: Text, occasion: Occasion, timetable: Timetable }

pub fn Summary.new(id: Str, meeting: Meeting) -> Summary {
  Summary { id, occasion: meeting.occasion, timetable: meeting.timetable }
}

// The latest meeting comes first.
export query list(_user: User?, db: State) -> List<Summary> by anyone {
  summaries = db.meetings.all().map(row => Summary(row.key(), row.value()))
  summaries.sorted_by(it => it.occasion.held_on).reversed()
}

export query summary(_user: User?, db: State, id: Text) -> Summary by anyone {
  Summary(id, access.published(db, id))
}

pub data Record { id: Text, occasion: Occasion, timetable: Timetable, draft: List<Paragraph> }

export query record(_user: User?, db: State, id: Text) -> Record by anyone {
  Meeting { occasion, timetable, draft } = access.published(db, id)
  Record { id, occasion, timetable, draft }
}
