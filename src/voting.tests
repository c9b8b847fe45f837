import test_tabs { BrowserTab, css, open_tab }
import server/scenarios { becomes_true, kill, start }
import ./main { play }
import ./page_steps { enter_count, votes_tab }
import ./people { invited }
import ./scenes { hands }
import ./towns { agreeable_town, voting_town }

with scenarios

test "a result is saved at once, outlasts a restart, and can be changed or cleared" {
  play(() => {
    town = voting_town()
    town.mark(0, :carried)
    town.mark(2, :lost)
    kill()
    start([])
    expect town.outcomes() == [:carried, none, :lost]

    town.mark(2, :not_put)
    town.clerk.send(Server.voting.clear(town.id, Seen.of(town.tally().lines[0])))
    town.mark(1, :carried)
    expect town.outcomes() == [none, :carried, :not_put]
  })
}

test "a late entry, approval or recall doesn't undo a result that its sender hasn't seen" {
  play(() => {
    town = voting_town()
    for at in 0..3 { town.mark(at, :lost) }
    late = [town.marking(2, :not_put), town.approving(), town.recalling()]
    town.mark(2, :carried)
    for call in late {
      expect town.clerk.send(call) fails e and e.code == "changed_elsewhere"
    }

    expect town.outcomes() == [:lost, :lost, :carried]
  })
}

test "a result that contradicts its count is refused, and leaves what was saved" {
  play(() => {
    town = voting_town()
    town.mark(2, :carried, hands(1, 0, 6))
    saved = town.tally()
    for (outcome, count, message) in [
      (Outcome.carried, hands(3, 4, 0), "With fewer votes for than against, it was lost."),
      (Outcome.lost, hands(4, 3, 0), "With more votes for than against, it carried."),
      (Outcome.carried, hands(0, 0, 7), "A count needs at least one vote for or against."),
      (Outcome.lost, hands(0, 0, 0), "A count needs at least one vote for or against."),
      (Outcome.not_put, hands(1, 2, 0), "An amendment that wasn't put has no count."),
    ] {
      expect town.mark(2, outcome, count) fails e and e.message == message
    }

    expect town.tally() == saved
    town.mark(2, :lost, hands(3, 3, 1))
    expect town.tally().lines[2].verdict == Verdict { outcome: :lost, count: hands(3, 3, 1) }
  })
}

test "the server takes only whole numbers from 0 to 99, whatever the page sends" {
  (ayes, noes, status) =
    each(("99", "0", 200), ("100", "0", 400), ("2", "-1", 400), ("2.5", "0", 400))
  play(() => {
    town = voting_town()
    seen = `{"id":"1.1","change":{"passage":{"paragraph":3,"start":0,"end":1},"insert":["Nine"]}}`
    count = "\{\"in_favour\":{ayes},\"against\":{noes},\"abstaining\":0}"
    body =
      "\{\"meeting_id\":\"{town.id}\",\"seen\":{seen},\"outcome\":\"carried\",\"count\":{count}}"
    expect town.clerk.post("/_calls/voting/record", body).status() == status
    expect (town.outcomes()[0] is not none) == (status == 200)
  })
}

// ## Through the page

test "the clerk enters counts, and the sheet gives them after approval" with test_tabs {
  play(() => {
    town = voting_town()
    tab = votes_tab(town)
    enter_count(tab, "1", "lost", ("3", "3", "1"))
    enter_count(tab, "2", "not_put", ("", "", ""))
    enter_count(tab, "3", "carried", ("1", "0", "6"))
    expected: List<Text> = [
      "Lost: 3 for, 3 against, 1 abstaining.",
      "Carried: 1 for, 0 against, 6 abstaining.",
    ]
    expect tab.texts(css(".count")) == expected

    town.approve([])
    expect open_tab("/minutes/{town.id}/sheet", browser: "visitor").texts(css(".count")) == expected
  })
}

test "the form says what's wrong with a count, and saves nothing" with test_tabs {
  play(() => {
    town = voting_town()
    town.mark(2, :carried, hands(5, 2, 0))
    (saved, tab) = (town.tally(), votes_tab(town))
    for (numbers, message) in [
      (("100", "0", "0"), "Enter a whole number from 0 to 99."),
      (("2", "-1", "0"), "Enter a whole number from 0 to 99."),
      (("2", "1", ""), "Give all three numbers, or leave them all blank."),
      (("3", "4", "0"), "With fewer votes for than against, it was lost."),
    ] {
      enter_count(tab, "3", "carried", numbers)
      expect tab.has_text(css("dialog"), message)
      tab.click("Cancel")
    }

    expect town.tally() == saved
    tab.click("Count the votes on amendment 3")
    expect ["For", "Against", "Abstaining"].map(it => tab.value(it)) == ["5", "2", "0"]
    expect tab.is_checked(css("dialog input[value=carried]"))
  })
}

test "pressing another result keeps the count only if that still fits" with test_tabs {
  play(() => {
    town = voting_town()
    town.mark(0, :lost, hands(3, 3, 1))
    town.mark(2, :carried, hands(4, 3, 0))
    tab = votes_tab(town)
    tab.click("Carried: amendment 1")
    tab.click("Lost: amendment 3")
    expect town.outcomes() == [:carried, none, :lost]
    expect tab.texts(css(".count"))
      == ["Carried on the chair’s casting vote: 3 for, 3 against, 1 abstaining."]
  })
}

test "approval is refused if a count changes while the clerk is being asked" with test_tabs {
  play(() => {
    town = voting_town()
    for at in 0..3 { town.mark(at, :lost, hands(2, 5, 0)) }
    tab = votes_tab(town)
    tab.click("Approve the minutes")
    town.mark(1, :lost, hands(2, 4, 1))
    expect becomes_true(3s, () => tab.screen().contains("2 for, 4 against"))
    tab.click("Approve and close")
    expect town.record().approval is none

    tab.click("Approve the minutes")
    tab.click("Approve and close")
    expect town.record().approval?.verdicts[1].count == hands(2, 4, 1)
  })
}

test "another clerk sees each result, and how the minutes would read" with test_tabs {
  play(() => {
    town = voting_town()
    address = "/minutes/{town.id}/votes"
    (tab, other) = (town.clerk.open_tab(address), invited("di", :clerk).0.open_tab(address))
    tab.click("Carried: amendment 3")
    expect becomes_true(3s, () => other.has_text(css(".toolbar"), "Results saved: 1 of 3."))
    expect other.texts(css("[aria-pressed=true]")) == ["Carried"]
    expect other.texts(css("p.entry"))[2] == "2.2 The council agreed to buy a stout gate."

    tab.click("Clear the result of amendment 3")
    expect becomes_true(3s, () => other.has_text(css(".toolbar"), "Results saved: 0 of 3."))
    expect other.texts(css("p.entry"))[2] == "2.2 The council agreed to buy a fence."
    expect town.ann().open_tab(address).is_visible("Only the clerk records the votes.")
  })
}

test "the clerk can leave results that she has entered, and they're there when she comes back"
    with test_tabs {
  play(() => {
    town = voting_town()
    tab = votes_tab(town)
    tab.click("Lost: amendment 3")
    tab.click("Amendment sheet")
    expect tab.browser_messages().is_empty()
    tab.click("Votes")
    expect tab.has_text(css(".toolbar"), "Results saved: 1 of 3.")
  })
}

test "the clerk is told how many results a recall will lose" with test_tabs {
  play(() => {
    town = voting_town()
    town.mark(0, :lost)
    town.mark(2, :carried)
    tab = town.clerk.open_tab("/minutes/{town.id}/sheet")
    tab.click("Recall the sheet")
    expect tab.has_text(css("dialog"), "2 results and 0 floor amendments will be lost.")
    tab.click("Recall it")
    town.issue()
    expect town.outcomes() == [none, none, none]
  })
}

// The height on the page of each match's middle.
fn heights(tab: BrowserTab, button: Str) -> List<F64> {
  tab.bounding_boxes(css(".amendment button", text: button))
    .map(it => (it.y + it.height / 2.0).round())
}

test "Count stays with Clear, and Correct with Remove, however narrow the screen" with test_tabs {
  set_time_limit(120s)
  play(() => {
    tab = votes_tab(agreeable_town())
    for width in [360, 375, 390, 414, 440, 480, 768, 1280] {
      tab.resize(width, 740)
      expect heights(tab, "Count").size == 4 and heights(tab, "Correct").size == 1
      expect (width, heights(tab, "Count")) == (width, heights(tab, "Clear"))
      expect (width, heights(tab, "Correct")) == (width, heights(tab, "Remove"))
      expect not tab.overflows_horizontally(css("html, .amendment"))
    }
  })
}
