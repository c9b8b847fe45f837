import calls { Edit }
import test_tabs { css, open_tab }
import server/scenarios { kill, start, wait }
import ../share/votes { Outcome }
import ./drafting
import ./main { play }
import ./meeting { Timetable }
import ./page_steps { votes_tab }
import ./requests
import ./scenes { Town, asking, chased, march, race }
import ./settling
import ./towns { disputing_town, settled_town, voting_town }

with scenarios

fn approved_text(town: Town) -> List<Text>? {
  (try town.record().approval).text[3..].map(paragraph => paragraph.words.join(" "))
}

test "the approved minutes are the draft plus just what carried, even after a crash" {
  (first, second, opening) = each(
    (Outcome.carried, Outcome.lost, "Nine geese"),
    (Outcome.not_put, Outcome.carried, "Two swans"),
    (Outcome.lost, Outcome.not_put, "Six geese"),
  )

  play(() => {
    town = voting_town()
    draft = town.record().draft
    town.approve([first, second, :carried])
    kill()
    start([])
    expect approved_text(town)?.join(" ")
      == "{opening} chased the vicar across the green. Nobody was hurt. The council agreed to buy a stout gate."
    expect town.record().draft == draft
  })
}

test "a resident can't hide a mark in a wording that turns the rest of the paragraph round" {
  play(() => {
    town = disputing_town()
    town.decline(["ann", "bo", "cy"], "No.")
    town.cy().send(asking(town.id, chased, "met\u{202e}"))
    asked = town.margin().memories.first_where(it => it.ruling is none) else panic("Cy has asked")
    wording = asked.change.insert.join(" ")
    town.clerk.send(Server.settling.recommend(town.id, [asked.id], chased, wording))
    town.issue()
    wait(72h)
    town.approve([:carried])
    expect approved_text(town)?.first()
      == "Six geese met the vicar across the green. Nobody was hurt."
  })
}

test "rivals can't both carry, and each amendment needs one result" {
  play(() => {
    town = voting_town()
    expect town.approve([:carried, :carried, :lost]) fails e
      and e.message
        == "Amendment 1 has carried and touches the same words, so this one can't carry."
    for count in [0, 2] {
      expect town.approve(List.filled(count, Outcome.lost)) fails e
        and e.message == "Record one result for each amendment."
    }

    // The tally that she sends is only compared, so she can't slip a result into it.
    var padded = town.tally()
    padded.lines[2].verdict = padded.lines[0].verdict
    for lines in [padded.lines, padded.lines[..2], padded.lines + [padded.lines[0]]] {
      approving = Server.approval.approve(town.id, Seen.of(Tally { ..padded, lines }))
      expect town.clerk.send(approving) fails e and e.code == "changed_elsewhere"
    }

    expect approved_text(town) is none
  })
}

test "votes aren't recorded before their day, or on a sheet that has been recalled or replaced" {
  play(() => {
    town = settled_town()
    town.issue()
    (marking, approving) = (town.marking(0, :carried), town.approving())
    wait(62h)
    for call in [marking, approving] {
      expect town.clerk.send(call) fails e and e.message.contains("hasn't come")
    }

    wait(1h)
    town.recall()
    for call in [marking, approving] {
      expect town.clerk.send(call) fails e and e.message.contains("No amendment sheet is out")
    }

    town.issue()
    expect town.clerk.send(marking) fails e and e.message.contains("its sheet replaced")
    expect town.clerk.send(approving) fails e and e.code == "changed_elsewhere"
    town.approve([:carried, :lost, :lost])
  })
}

test "approved minutes are closed to change" {
  play(() => {
    town = voting_town()
    marking = town.marking(2, :carried)
    town.approve([:carried, :lost, :lost])
    attempts = [
      marking,
      town.approving(),
      town.issuing(),
      town.recalling(),
      Server.settling.recommend(town.id, [], chased, "met"),
      asking(town.id, chased, "met"),
    ]

    refusal = "These minutes have been approved, and are closed to change."
    for attempt in attempts {
      expect town.clerk.send(attempt) fails e and e.message == refusal
    }

    dates = Edit.of(town.record().timetable, Timetable { closes_on: march(8), vote_on: march(9) })
    expect town.clerk.send(Server.drafting.reschedule(town.id, dates)) fails e
      and e.message == refusal
    withdrawal = Server.requests.withdraw(town.id, town.requests_of(["ann"])[0])
    expect town.ann().send(withdrawal) fails e and e.message == refusal
  })
}

test "when rival results are recorded at the same moment, only one stands" (seed: u32) {
  play(() => {
    town = voting_town()
    rivals = [town.marking(0, :carried), town.marking(1, :carried)]
    replies = race(rivals.map(call => (town.clerk, call)), seed)
    expect replies.map(reply => reply.status()).sorted() == [200, 400]
    expect town.outcomes()[..2].map(it => it is some(:carried))
      == replies.map(reply => reply.status() == 200)
  })
}

// ## Through the page

test "the clerk records the votes, and everyone can read what came of them" with test_tabs {
  play(() => {
    town = voting_town()
    tab = votes_tab(town)
    tab.click("Lost: amendment 3")
    tab.click("Carried: amendment 2")
    tab.click("Carried: amendment 1")
    expect tab.screen().contains("Amendment 2 has carried and touches the same words")
    expect tab.is_disabled("Approve the minutes")
    expect tab.has_text(css(".toolbar"), "Results saved: 2 of 3.")

    expected: List<Text> = [
      "1.1 Cllr. Pike and Cllr. Moss attended.",
      "2.1 Two swans chased the vicar across the green. Nobody was hurt.",
      "2.2 The council agreed to buy a fence.",
    ]
    expect tab.texts(css("p.entry")) == expected
    tab.click("Not put: amendment 1")
    tab.click("Approve the minutes")
    expect tab.has_text(css("dialog"), "Amendments carried: 2.")
    tab.click("Approve and close")

    visitor = open_tab(tab.address(), browser: "visitor")
    expect visitor.texts(css("p.entry")) == expected
    expect visitor.is_visible("Approved on 4 March 2027 with 1 amendment, and closed to change.")
    visitor.click("Show what was amended")
    expect visitor.texts(css(".margin p")) == ["Amendment 2", "Six geese Two swans"]
    visitor.click("Amendment sheet")
    expect visitor.texts(css(".amendment .badge")) == ["Not put", "Carried", "Lost"]

    for (resident, outcome) in [
      (town.ann(), "Not put"), (town.bo(), "Carried"), (town.cy(), "Lost"),
    ] {
      expect resident.open_tab("/requests").texts(css(".card .badge")) == [outcome]
    }
  })
}

test "minutes with no amendments are approved as drafted" with test_tabs {
  play(() => {
    town = disputing_town()
    town.decline(["ann", "bo", "cy"], "No.")
    town.issue()
    wait(72h)
    tab = votes_tab(town)
    tab.click("Approve the minutes")
    tab.click("Approve and close")
    expect tab.is_visible("Approved on 4 March 2027 as drafted, and closed to change.")
    expect town.record().approval?.text == town.record().draft
  })
}

test "results that were entered for one edition aren't carried over to the next" with test_tabs {
  play(() => {
    town = voting_town()
    tab = votes_tab(town)
    tab.click("Carried: amendment 3")
    tab.hide()
    town.recall()
    town.recommend([], chased, "met")
    town.issue()
    tab.show()
    wait(5s)
    expect tab.has_text(css(".toolbar"), "Results saved: 0 of 4.")
  })
}
