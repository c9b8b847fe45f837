import test_tabs { css, open_tab }
import server/scenarios { anonymous, becomes_true }
import ../share/paragraphs { Passage }
import ./account { joined }
import ./main { play }
import ./minutes
import ./page_steps { on_paper }
import ./requests
import ./scenes { asking, chased, fence, race, six }
import ./settling
import ./towns { disputing_town, settled_town }

with scenarios

test "no sheet is issued while a request is unanswered, or if it has changed since it was read" {
  play(() => {
    town = disputing_town()
    town.recommend(["ann", "bo"], six, "Nine")
    expect town.issue() fails e and e.message.contains("Every request needs an answer")

    issuing = town.issuing()
    town.recommend(["cy"], fence, "gate.")
    expect town.clerk.send(issuing) fails e and e.code == "changed_elsewhere"
    expect town.record().sheet is none
  })
}

test "while the sheet is out, no request or ruling changes" {
  play(() => {
    town = settled_town()
    town.issue()
    margin = town.margin()
    attempts = [
      asking(town.id, chased, "met"),
      Server.settling.recommend(town.id, [], chased, "met"),
      Server.settling.decline(town.id, town.requests_of(["ann"]), "No."),
      Server.settling.reopen(town.id, Seen.of(margin.memories[0])),
      Server.settling.take_back(town.id, Seen.of(margin.recommended[0])),
      town.issuing(),
    ]

    refusal = "The amendment sheet for these minutes has already been issued."
    for attempt in attempts {
      expect town.clerk.send(attempt) fails e and e.message == refusal
    }

    withdrawal = Server.requests.withdraw(town.id, town.requests_of(["ann"])[0])
    expect town.ann().send(withdrawal) fails e and e.message == refusal
  })
}

test "a recalled sheet comes back as a new edition, which a late recall can't take down" {
  play(() => {
    town = settled_town()
    town.issue()
    recalling = town.recalling()
    town.clerk.send(recalling)
    expect town.record().sheet is none
    expect town.ann().send(Server.requests.mine_on(town.id))[0].standing is :waiting
    expect anonymous().send(Server.minutes.summary(town.id)).phase is :open

    town.issue()
    expect town.clerk.send(recalling) fails e and e.code == "changed_elsewhere"
    expect town.sheet().edition == 2
  })
}

test "when a request races the sheet, exactly one of them goes through" (seed: u32) {
  play(() => {
    town = settled_town()
    racers = [(copy town.clerk, town.issuing()), (town.cy(), asking(town.id, chased, "met"))]
    replies = race(racers, seed)
    expect replies.map(reply => reply.status()).sorted() == [200, 400]
    is_issued = replies[0].status() == 200
    expect (town.record().sheet is not none) == is_issued
    expect town.requests_of(["cy"]).size == if is_issued { 1 } else { 2 }
  })
}

// ## Through the page

test "a councillor reads the item, the words to strike and the words to insert" with test_tabs {
  play(() => {
    town = settled_town()
    town.recommend([], Passage { paragraph: 3, start: 6, end: 7 }, "")
    town.issue()
    tab = open_tab("/minutes/{town.id}/sheet")
    expect tab.texts(css(".amendment h3")) == [
      "1 Item 2.1: The geese",
      "2 Item 2.1: The geese",
      "3 Item 2.1: The geese",
      "4 Item 2.2: The geese",
    ]
    expect tab.texts(css(".strike"))
      == ["“Six”", "“Six geese”", "“the” (2nd appearance)", "“fence.”"]
    expect tab.texts(css(".insert")) == ["“Nine”", "“Two swans”", "nothing", "“stout gate.”"]
    expect tab.texts(css(".rivals"))
      == [2, 1].map(rival => "Cannot carry with amendment {rival}, as they touch the same words.")
  })
}

test "the clerk issues the sheet, a resident gets their answer, and she recalls it" with test_tabs {
  play(() => {
    town = disputing_town()
    town.decline(["ann", "bo"], "The tape says six.")
    (tab, bo) = (town.clerk.open_tab("/minutes/{town.id}/issue"), town.bo().open_tab("/requests"))
    expect tab.is_disabled("Issue the sheet")
      and tab.has_text(css(".toolbar"), "Settle 1 more request ")
    town.recommend(["cy"], fence, "gate.")
    tab.reload()
    expect bo.texts(css(".card .badge")) == ["With the clerk"]

    tab.click("Issue the sheet")
    expect tab.has_text(css("dialog"), "until Tuesday 2 March, and this ends them early.")
    tab.click("Issue it")
    expect becomes_true(
      5s,
      () => bo.texts(css(".answer > *")) == ["Declined", "The tape says six."],
    )

    tab.click("Recall the sheet")
    tab.click("Recall it")
    tab.click("Preview the sheet")
    expect tab.has_text(css(".preamble"), "Edition 2, which replaces any earlier sheet.")
  })
}

test "a resident sees how the clerk reworded their request, and can't choose more words"
    with test_tabs {
  play(() => {
    town = settled_town()
    town.issue()
    tab = town.cy().open_tab("/minutes/{town.id}")
    expect tab.texts(css(".answer > *")) == [
      "Going to a vote",
      "The clerk recommended a different wording as amendment 3.",
      "fence. stout gate.",
    ]
    tab.click(on_paper("vicar"))
    expect not tab.is_visible("Propose a correction")
  })
}

test "the clerk is warned of a name on the sheet, even if its owner wrote in afterward"
    with test_tabs {
  play(() => {
    town = settled_town()
    town.recommend([], chased, "chased Di and")
    joined("di").send(asking(town.id, chased, "chased me and"))
    town.decline(["di"], "It's on the sheet already.")
    tab = town.clerk.open_tab("/minutes/{town.id}/issue")
    expect tab.texts(css(".alert.warning"))
      == ["Amendment 3 will be public, and it seems to name di, who sent a request."]
    tab.set_printing(true)
    expect not tab.is_visible(css(".alert.warning"))
  })
}
