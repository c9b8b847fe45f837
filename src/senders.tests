// The clerk can tell who sent each request, and nobody else can.
import test_tabs { css, open_tab }
import server/scenarios { becomes_true }
import ./main { play }
import ./people
import ./scenes { asking, six }
import ./settling
import ./towns { namesakes_town }

with scenarios, test_tabs

test "the clerk can tell two senders with one name apart" {
  play(() => {
    (town, namesake) = namesakes_town()
    namesake.send(asking(town.id, six, "Nine", :spoke))
    tab = town.clerk.open_tab("/minutes/{town.id}/review")
    expect tab.texts(css(".memory :is(strong, .address, ins)")) == [
      "Ann Ash", "ann@example.com", "Five",
      "Ann Ash", "other@example.com", "Nine",
      "Bo Birch", "bo@example.com", "met",
    ]
  })
}

test "every request is shown with its sender's address, whatever has become of either" {
  set_time_limit(120s)
  fate = each("waiting", "declined", "taken up", "issued", "disabled")
  play(() => {
    (town, namesake) = namesakes_town()
    namesake.send(asking(town.id, six, "Nine", :spoke))
    everyone = ["Ann Ash", "Bo Birch"]
    if fate == "declined" { town.decline(everyone, "No.") }
    if fate is "taken up" | "issued" { town.recommend(everyone, six, "Some") }
    if fate == "issued" { town.issue() }
    if fate == "disabled" {
      for person in town.clerk.send(Server.people.list()).filter(it => it.may_change) {
        town.clerk.send(Server.people.set_disabled(person.id, true))
      }
    }

    expected: List<Text> = [
      "ann@example.com", "Five", "other@example.com", "Nine", "bo@example.com", "met",
    ]
    tab = town.clerk.open_tab("/minutes/{town.id}/review")
    expect tab.texts(css(".memory :is(.address, ins)")) == expected
    tab.click(css(".margin-note button"))
    expect tab.texts(css(".memory-card :is(.address, ins)")) == expected
  })
}

test "no address is in anything that a visitor or another resident is sent" {
  set_time_limit(120s)
  play(() => {
    (town, namesake) = namesakes_town()
    town.recommend(["Ann Ash", "Bo Birch"], six, "Five")
    namesake.send(asking(town.id, six, "Nine"))
    waiting = town.margin().memories.filter(it => it.ruling is none).map(it => it.id)
    town.clerk.send(Server.settling.decline(town.id, waiting, "No."))
    town.issue()

    for tab in [open_tab("/", browser: "visitor"), town.bo().open_tab("/requests")] {
      for paper in ["", "/sheet", "/approved", "/review", "/issue", "/votes"] {
        tab.visit("/minutes/{town.id}{paper}")
      }

      received = tab.received_text()
      expect received.contains("Five")
      expect not received.contains("ann@example.com") and not received.contains("other@example.com")
    }
  })
}

test "a request that arrives while the clerk is reading comes with its address" {
  play(() => {
    (town, namesake) = namesakes_town()
    tab = town.clerk.open_tab("/minutes/{town.id}/review")
    namesake.send(asking(town.id, six, "Nine"))
    expect becomes_true(3s, () => tab.count(css(".memory")) == 3)
    expect tab.is_visible("other@example.com")
  })
}
