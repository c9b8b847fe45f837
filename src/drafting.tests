import test_tabs { css, open_tab }
import server/scenarios { anonymous }
import ./account { signed_in }
import ./main { play }
import ./minutes
import ./scenes { geese_minutes, march, published_by }

with scenarios

test "minutes are private until they're published, and can't be edited afterward" {
  play(() => {
    clerk = signed_in("admin")
    id = clerk.send(Server.drafting.add(geese_minutes()))
    expect anonymous().send(Server.minutes.list()).is_empty()

    seen = Seen.of(clerk.send(Server.drafting.one(id)))
    clerk.send(Server.drafting.publish(seen))
    expect anonymous().send(Server.minutes.list()).map(it => it.id) == [id]
    expect clerk.send(Server.drafting.list()).is_empty()

    rewrite = Edit.of(geese_minutes(), Manuscript { ..geese_minutes(), text: "1. Nothing" })
    gone = "Those minutes have been published or discarded."
    expect clerk.send(Server.drafting.save(id, rewrite)) fails e and e.message == gone
    expect clerk.send(Server.drafting.publish(seen)) fails e and e.message == gone
    expect clerk.send(Server.drafting.discard(seen)) fails e and e.message == gone
  })
}

test "the clerk can't publish words that she hasn't seen" {
  play(() => {
    clerk = signed_in("admin")
    id = clerk.send(Server.drafting.add(geese_minutes()))
    seen = Seen.of(clerk.send(Server.drafting.one(id)))
    rewrite = Edit.of(geese_minutes(), Manuscript { ..geese_minutes(), text: "1. Nothing" })
    _ = clerk.send(Server.drafting.save(id, rewrite))
    expect clerk.send(Server.drafting.publish(seen)) fails e and e.code == "changed_elsewhere"
  })
}

fn dated(held_on: Date, closes_on: Date, vote_on: Date) -> Manuscript {
  var manuscript = geese_minutes()
  manuscript.occasion.held_on = held_on
  manuscript.timetable = Timetable { closes_on, vote_on }
  manuscript
}

test "minutes with impossible dates or no heading aren't published" {
  play(() => {
    clerk = signed_in("admin")
    yesterday = Date { year: 2027, month: 2, day: 28 }
    mistakes: List<(Manuscript, Text)> = [
      (dated(march(2), march(3), march(4)), "hasn't been held yet"),
      (dated(yesterday, yesterday, march(4)), "has already passed"),
      (dated(march(1), yesterday, march(4)), "can't be before the meeting"),
      (dated(march(1), march(5), march(4)), "The vote can't be before"),
      (Manuscript { ..geese_minutes(), text: "Geese." }, "Begin with a numbered heading"),
    ]

    for (manuscript, reason) in mistakes {
      expect published_by(clerk, manuscript) fails e and e.message.contains(reason)
    }

    expect anonymous().send(Server.minutes.list()).is_empty()
  })
}

test "the clerk types minutes, mends their numbering and publishes them" with test_tabs {
  play(() => {
    tab = signed_in("admin").open_tab("/desk")
    tab.click("New minutes")
    tab.type("Council or committee", "Pond Committee")
    tab.type("Place", "The boathouse")
    tab.type("Held on", "2027-02-23")
    tab.type("Last day for requests", "2027-03-05")
    tab.type("Day of the vote", "2027-03-09")
    tab.type("The minutes", "The pond is wet.")
    tab.click("Save and read over")
    expect tab.is_visible("Begin with a numbered heading, such as “1. Attendance”.")
    expect tab.is_visible(
      "Requests will be taken until Friday 5 March, for a vote on Tuesday 9 March."
    )

    tab.click("Edit")
    tab.type("The minutes", "7. The pond\nThe pond is wet.")
    tab.click("Save and read over")
    tab.click("Publish the draft")
    tab.click("Publish")

    visitor = open_tab(tab.address(), browser: "visitor")
    expect visitor.texts(css(".entry")) == ["7 The pond", "7.1 The pond is wet."]
    expect visitor.has_text(css(".title-block"), "Pond Committee, Tuesday 23 February 2027")
  })
}

test "the clerk finds unpublished minutes on her desk, and discards them" with test_tabs {
  play(() => {
    clerk = signed_in("admin")
    _ = clerk.send(Server.drafting.add(geese_minutes()))
    tab = clerk.open_tab("/desk")
    tab.click("Full Council, 1 March 2027")
    tab.click("Discard")
    tab.click("Discard them")
    expect tab.is_visible("No minutes are waiting to be published.")
  })
}
