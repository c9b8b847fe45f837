import test_tabs { BrowserTab, css, open_tab }
import server/scenarios { anonymous, becomes_true }
import ../share/paragraphs { Passage }
import ./main { play }
import ./minutes
import ./requests
import ./scenes { Town, asking, chased, fence, go_to, hands, march, race, six }
import ./settling
import ./towns { disputing_town, settled_town }

with scenarios

test "no sheet is issued while a request is unanswered, or if it has changed since it was read" {
  play(() => {
    town = disputing_town()
    town.recommend(["ann", "bo"], six, "Nine")
    expect town.issue() fails e and e.message.contains("Every request needs an answer")

    issuing = town.issuing()
    town.recommend(["cy"], fence, "gate.")
    expect town.clerk.send(issuing) fails e and e.code == "changed_elsewhere"
    expect town.record().sheet is none
  })
}

test "while the sheet is out, no request or ruling changes" {
  play(() => {
    town = settled_town()
    town.issue()
    margin = town.margin()
    attempts = [
      asking(town.id, chased, "met"),
      Server.settling.recommend(town.id, [], chased, "met"),
      Server.settling.decline(town.id, town.requests_of(["ann"]), "No."),
      Server.settling.reopen(town.id, Seen.of(margin.memories[0])),
      Server.settling.take_back(town.id, Seen.of(margin.recommended[0])),
      town.issuing(),
    ]

    refusal = "The amendment sheet for these minutes has already been issued."
    for attempt in attempts {
      expect town.clerk.send(attempt) fails e and e.message == refusal
    }

    withdrawal = Server.requests.withdraw(town.id, town.requests_of(["ann"])[0])
    expect town.ann().send(withdrawal) fails e and e.message == refusal
  })
}

test "a recalled sheet comes back as a new edition, which a late recall can't take down" {
  play(() => {
    town = settled_town()
    town.issue()
    recalling = town.recalling()
    town.clerk.send(recalling)
    expect town.record().sheet is none
    expect town.ann().send(Server.requests.mine_on(town.id))[0].standing is :waiting
    expect anonymous().send(Server.minutes.summary(town.id)).phase is :open

    town.issue()
    expect town.clerk.send(recalling) fails e and e.code == "changed_elsewhere"
    expect town.sheet().edition == 2
  })
}

test "when a request races the sheet, exactly one of them goes through" (seed: u32) {
  play(() => {
    town = settled_town()
    racers = [(copy town.clerk, town.issuing()), (town.cy(), asking(town.id, chased, "met"))]
    replies = race(racers, seed)
    expect replies.map(reply => reply.status()).sorted() == [200, 400]
    is_issued = replies[0].status() == 200
    expect (town.record().sheet is not none) == is_issued
    expect town.requests_of(["cy"]).size == if is_issued { 1 } else { 2 }
  })
}

// ## Through the page

test "a councillor reads the item, the words to strike and the words to insert" with test_tabs {
  play(() => {
    town = settled_town()
    town.recommend([], Passage { paragraph: 3, start: 6, end: 7 }, "")
    town.issue()
    tab = open_tab("/minutes/{town.id}/sheet")
    expect tab.texts(css(".amendment h3")) == [
      "1 Item 2.1: The geese",
      "2 Item 2.1: The geese",
      "3 Item 2.1: The geese",
      "4 Item 2.2: The geese",
    ]
    expect tab.texts(css(".strike"))
      == ["“Six”", "“Six geese”", "“the” (2nd appearance)", "“fence.”"]
    expect tab.texts(css(".insert")) == ["“Nine”", "“Two swans”", "nothing", "“stout gate.”"]
    expect tab.texts(css(".rivals"))
      == [2, 1].map(rival => "Cannot carry with amendment {rival}, as they touch the same words.")
  })
}

test "the clerk issues the sheet, a resident gets their answer, and she recalls it" with test_tabs {
  play(() => {
    town = disputing_town()
    town.decline(["ann", "bo"], "The tape says six.")
    (tab, bo) = (town.clerk.open_tab("/minutes/{town.id}/issue"), town.bo().open_tab("/requests"))
    expect tab.is_disabled("Issue the sheet")
      and tab.has_text(css(".toolbar"), "Settle 1 more request ")
    town.recommend(["cy"], fence, "gate.")
    tab.reload()
    expect bo.texts(css(".card .badge")) == ["With the clerk"]

    tab.click("Issue the sheet")
    expect tab.has_text(css("dialog"), "until Tuesday 2 March, and this ends them early.")
    tab.click("Issue it")
    expect becomes_true(
      5s,
      () => bo.texts(css(".answer > *")) == ["Declined", "The tape says six."],
    )

    tab.click("Recall the sheet")
    tab.click("Recall it")
    tab.click("Preview the sheet")
    expect tab.has_text(css(".preamble"), "Edition 2, which replaces any earlier sheet.")
  })
}

// ## What the sheet says above its amendments

const puts_forward = "The clerk puts forward these amendments to the draft minutes."

// It's read on the screen, and then as it's printed.
fn expect_preamble(tab: BrowserTab, sentence: Str) {
  for is_printing in [false, true] {
    tab.set_printing(is_printing)
    expect tab.texts(css(".preamble")) == ["For the meeting of 4 March 2027. {sentence}"]
    expect not tab.screen().contains("separately")
  }

  tab.set_printing(false)
}

fn town_with_two_amendments() -> Town {
  town = disputing_town()
  town.recommend(["ann", "bo"], six, "Nine")
  town.recommend(["cy"], fence, "gate.")
  town
}

test "the sheet doesn't say that amendments which were carried together were taken separately"
    with test_tabs {
  set_time_limit(120s)
  play(() => {
    town = town_with_two_amendments()
    town.issue()
    go_to(march(4))
    town.clerk.send(town.carrying_rest(hands(6, 0, 1)))
    town.approve([])

    tab = open_tab("/minutes/{town.id}/sheet", browser: "visitor")
    expect_preamble(tab, puts_forward)
    expect tab.texts(css(".editions li")) == ["Edition 1, issued on 1 March 2027"]
    expect tab.texts(css(".amendment .count"))
      == List.filled(2, Text("Carried: 6 for, 0 against, 1 abstaining."))
  })
}

test "a sheet says the same from its preview to its approval, however the council votes"
    with test_tabs {
  set_time_limit(120s)
  voting = each("one by one", "one and then the rest", "all together", "on nothing")
  play(() => {
    town = if voting == "on nothing" { disputing_town() } else { town_with_two_amendments() }
    var sentence = Text(puts_forward)
    if voting == "on nothing" {
      town.decline(["ann", "bo", "cy"], "The tape agrees with the draft.")
      sentence = "The clerk recommends that the minutes be approved as drafted."
    }

    clerk = town.clerk.open_tab("/minutes/{town.id}/issue")
    expect_preamble(clerk, sentence)
    town.issue()
    visitor = open_tab("/minutes/{town.id}/sheet", browser: "visitor")
    expect_preamble(visitor, sentence)

    go_to(march(4))
    scenarios.wait(2s)  // A query that open pages follow may have a `now` that's a second old.
    if voting is "one by one" | "one and then the rest" { town.mark(0, :lost) }
    if voting == "one by one" { town.mark(1, :carried) }
    if voting is "one and then the rest" | "all together" { town.clerk.send(town.carrying_rest()) }
    clerk.visit("/minutes/{town.id}/votes")
    expect_preamble(clerk, sentence)
    town.approve([])
    visitor.reload()
    expect_preamble(visitor, sentence)
  })
}
