import server/scenarios { anonymous }
import ./account { signed_in }
import ./main { play }
import ./scenes { geese_minutes, march, published_by }
import ./minutes

with scenarios

test "minutes are private until they're published, and can't be edited afterward" {
  play(() => {
    clerk = signed_in("admin")
    id = clerk.send(Server.drafting.add(geese_minutes()))
    expect anonymous().send(Server.minutes.list()).is_empty()

    seen = Seen.of(clerk.send(Server.drafting.one(id)))
    clerk.send(Server.drafting.publish(seen))
    expect anonymous().send(Server.minutes.list()).map(it => it.id) == [id]
    expect clerk.send(Server.drafting.list()).is_empty()

    rewrite = Edit.of(geese_minutes(), Manuscript { ..geese_minutes(), text: "1. Nothing" })
    gone = "Those minutes have been published or discarded."
    expect clerk.send(Server.drafting.save(id, rewrite)) fails e and e.message == gone
    expect clerk.send(Server.drafting.publish(seen)) fails e and e.message == gone
    expect clerk.send(Server.drafting.discard(seen)) fails e and e.message == gone
  })
}

test "the clerk can't publish words that she hasn't seen" {
  play(() => {
    clerk = signed_in("admin")
    id = clerk.send(Server.drafting.add(geese_minutes()))
    seen = Seen.of(clerk.send(Server.drafting.one(id)))
    rewrite = Edit.of(geese_minutes(), Manuscript { ..geese_minutes(), text: "1. Nothing" })
    _ = clerk.send(Server.drafting.save(id, rewrite))
    expect clerk.send(Server.drafting.publish(seen)) fails e and e.code == "changed_elsewhere"
  })
}

fn dated(held_on: Date, closes_on: Date, vote_on: Date) -> Manuscript {
  var manuscript = geese_minutes()
  manuscript.occasion.held_on = held_on
  manuscript.timetable = Timetable { closes_on, vote_on }
  manuscript
}

test "minutes with impossible dates or no heading aren't published" {
  play(() => {
    clerk = signed_in("admin")
    yesterday = Date { year: 2027, month: 2, day: 28 }
    mistakes: List<(Manuscript, Text)> = [
      (dated(march(2), march(3), march(4)), "hasn't been held yet"),
      (dated(yesterday, yesterday, march(4)), "has already passed"),
      (dated(march(1), yesterday, march(4)), "can't be before the meeting"),
      (dated(march(1), march(5), march(4)), "The vote can't be before"),
      (Manuscript { ..geese_minutes(), text: "Geese." }, "Begin with a numbered heading"),
    ]

    for (manuscript, reason) in mistakes {
      expect published_by(clerk, manuscript) fails e and e.message.contains(reason)
    }

    expect anonymous().send(Server.minutes.list()).is_empty()
  })
}
