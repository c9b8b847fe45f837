// The clerk can tell who sent each request, and nobody else can.
import test_tabs { BrowserTab, css, open_tab }
import server/scenarios { TestClient, becomes_true }
import ../share/paragraphs { Passage }
import ./account { joined }
import ./main { play }
import ./people
import ./scenes { Town, asking, chased, six, town_of }
import ./settling

with scenarios, test_tabs

// Ann Ash and Bo Birch have a request each. Another Ann Ash has joined, and has none yet.
fn namesakes_town() -> (Town, TestClient) {
  town = town_of(["Ann Ash", "Bo Birch"])
  town.ann().send(asking(town.id, six, "Five", :spoke))
  town.bo().send(asking(town.id, chased, "met"))
  (town, joined("other", called: "Ann Ash"))
}

test "the clerk can tell two senders with one name apart" {
  play(() => {
    (town, namesake) = namesakes_town()
    namesake.send(asking(town.id, six, "Nine", :spoke))
    tab = town.clerk.open_tab("/minutes/{town.id}/review")
    expect tab.texts(css(".memory :is(strong, .address, ins)")) == [
      "Ann Ash", "ann@example.com", "Five",
      "Ann Ash", "other@example.com", "Nine",
      "Bo Birch", "bo@example.com", "met",
    ]
  })
}

test "every request is shown with its sender's address, whatever has become of either" {
  set_time_limit(120s)
  fate = each("waiting", "declined", "taken up", "issued", "disabled")
  play(() => {
    (town, namesake) = namesakes_town()
    namesake.send(asking(town.id, six, "Nine", :spoke))
    everyone = ["Ann Ash", "Bo Birch"]
    if fate == "declined" { town.decline(everyone, "No.") }
    if fate is "taken up" | "issued" { town.recommend(everyone, six, "Some") }
    if fate == "issued" { town.issue() }
    if fate == "disabled" {
      for person in town.clerk.send(Server.people.list()).filter(it => it.may_change) {
        town.clerk.send(Server.people.set_disabled(person.id, true))
      }
    }

    expected: List<Text> = [
      "ann@example.com", "Five", "other@example.com", "Nine", "bo@example.com", "met",
    ]
    tab = town.clerk.open_tab("/minutes/{town.id}/review")
    expect tab.texts(css(".memory :is(.address, ins)")) == expected
    tab.click(css(".margin-note button"))
    expect tab.texts(css(".memory-card :is(.address, ins)")) == expected
  })
}

test "no address is in anything that a visitor or another resident is sent" {
  set_time_limit(120s)
  play(() => {
    (town, namesake) = namesakes_town()
    town.recommend(["Ann Ash", "Bo Birch"], six, "Five")
    namesake.send(asking(town.id, six, "Nine"))
    waiting = town.margin().memories.filter(it => it.ruling is none).map(it => it.id)
    town.clerk.send(Server.settling.decline(town.id, waiting, "No."))
    town.issue()

    for tab in [open_tab("/", browser: "visitor"), town.bo().open_tab("/requests")] {
      for paper in ["", "/sheet", "/approved", "/review", "/issue", "/votes"] {
        tab.visit("/minutes/{town.id}{paper}")
      }

      received = tab.received_text()
      expect received.contains("Five")
      expect not received.contains("ann@example.com") and not received.contains("other@example.com")
    }
  })
}

test "a request that arrives while the clerk is reading comes with its address" {
  play(() => {
    (town, namesake) = namesakes_town()
    tab = town.clerk.open_tab("/minutes/{town.id}/review")
    namesake.send(asking(town.id, six, "Nine"))
    expect becomes_true(3s, () => tab.count(css(".memory")) == 3)
    expect tab.is_visible("other@example.com")
  })
}

// ## Names in a reason for declining

const reason = "Mrs Ash wrote in to say five."

test "the clerk is warned that a reason would tell Bo about Ann, and can send it anyway" {
  play(() => {
    (town, _) = namesakes_town()
    tab = town.clerk.open_tab("/minutes/{town.id}/review")
    tab.click("Settle the next passage")
    tab.click("Decline")
    tab.type("Your reason", reason)
    warning = "will be read by another resident, and it seems to name Ann Ash, who sent a request."
    expect tab.texts(css(".alert.warning")) == ["This reason {warning}"]

    tab.click("Decline 2 requests")
    tab.click("Preview the sheet")
    expect tab.texts(css(".alert.warning")) == ["Your reason “{reason}” (Item 2.1) {warning}"]
    tab.click("Issue the sheet")
    tab.click("Issue it")
    expect town.bo().open_tab("/requests").is_visible(reason)
  })
}

test "a reason warns of each requester that it names, unless it answers only their own requests" {
  set_time_limit(5m)

  // The requests are Ann's, Ann's again, Bo's and, if she has written in, the other Ann's.
  (ticked, has_namesake, text, named) = each(
    ("1", false, reason, ""),
    ("12", false, reason, ""),
    ("3", false, reason, "Ann Ash"),
    ("13", false, reason, "Ann Ash"),
    ("1", true, reason, "Ann Ash"),
    ("14", true, reason, "Ann Ash"),
    ("12", false, "ANN and Mr Birch differ.", "Bo Birch"),
    ("3", false, "ANN and Mr Birch differ.", "Ann Ash"),
    ("123", false, "ANN and Mr Birch differ.", "Ann Ash and Bo Birch"),
    ("123", false, "The tape says six.", ""),
  )

  play(() => {
    (town, namesake) = namesakes_town()
    town.ann().send(asking(town.id, Passage { paragraph: 3, start: 1, end: 2 }, "swans", :spoke))
    if has_namesake { namesake.send(asking(town.id, six, "Nine", :secondhand)) }
    tab = town.clerk.open_tab("/minutes/{town.id}/review")
    tab.click("Settle the next passage")
    for card in 1..=tab.count(css(".memory-card")) {
      if not ticked.contains("{card}") { tab.click(css(".memory-card:nth-child({card}) input")) }
    }

    tab.click("Decline")
    tab.type("Your reason", text)
    expected: List<Text> = if named == "" { [] } else { ["{named}, who sent a request."] }
    expect warned_of(tab) == expected
    tab.click(css("dialog .primary"))
    tab.visit("/minutes/{town.id}/issue")
    expect warned_of(tab) == expected
  })
}

fn warned_of(tab: BrowserTab) -> List<Text> {
  tab.texts(css(".alert.warning")).map(it => Text(it.cut_text("seems to name ").1 else it))
}
