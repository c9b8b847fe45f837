// What anyone may read. These queries use no table but `meetings`.
import server/backend { User }
import ./meeting { Meeting, Occasion, Timetable }
import ./state { State }

pub data Summary { key id: Text, occasion: Occasion, timetable: Timetable }

pub fn Summary.new(id: Str, meeting: Meeting) -> Summary {
  Summary { id, occasion: meeting.occasion, timetable: meeting.timetable }
}

// The latest meeting comes first.
export query list(_user: User?, db: State) -> List<Summary> by anyone {
  summaries = db.meetings.all().map(row => Summary(row.key(), row.value()))
  summaries.sorted_by(it => it.occasion.held_on).reversed()
}
