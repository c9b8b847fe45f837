import test_tabs { css }
import server/scenarios { becomes_true, kill, start }
import ./main { play }
import ./people { invited }
import ./scenes { voting_town }

with scenarios

test "a result is saved at once, outlasts a restart, and can be changed or cleared" {
  play(() => {
    town = voting_town()
    town.mark(0, :carried)
    town.mark(2, :lost)
    kill()
    start([])
    expect town.outcomes() == [:carried, none, :lost]

    town.mark(2, :not_put)
    town.clerk.send(Server.voting.clear(town.id, Seen.of(town.tally().lines[0])))
    town.mark(1, :carried)
    expect town.outcomes() == [none, :carried, :not_put]
  })
}

test "a late entry, approval or recall doesn't undo a result that its sender hasn't seen" {
  play(() => {
    town = voting_town()
    for at in 0..3 { town.mark(at, :lost) }
    late = [town.marking(2, :not_put), town.approving(), town.recalling()]
    town.mark(2, :carried)
    for call in late {
      expect town.clerk.send(call) fails e and e.code == "changed_elsewhere"
    }

    expect town.outcomes() == [:lost, :lost, :carried]
  })
}

// ## Through the page

test "another clerk sees each result, and how the minutes would read" with test_tabs {
  play(() => {
    town = voting_town()
    address = "/minutes/{town.id}/votes"
    (tab, other) = (town.clerk.open_tab(address), invited("di", :clerk).0.open_tab(address))
    tab.click("Carried: amendment 3")
    expect becomes_true(3s, () => other.has_text(css(".toolbar"), "Results saved: 1 of 3."))
    expect other.texts(css("[aria-pressed=true]")) == ["Carried"]
    expect other.texts(css("p.entry"))[2] == "2.2 The council agreed to buy a stout gate."

    tab.click("Clear the result of amendment 3")
    expect becomes_true(3s, () => other.has_text(css(".toolbar"), "Results saved: 0 of 3."))
    expect other.texts(css("p.entry"))[2] == "2.2 The council agreed to buy a fence."
    expect town.ann.open_tab(address).is_visible("Only the clerk records the votes.")
  })
}

test "the clerk is told how many results a recall will lose" with test_tabs {
  play(() => {
    town = voting_town()
    town.mark(0, :lost)
    town.mark(2, :carried)
    tab = town.clerk.open_tab("/minutes/{town.id}/sheet")
    tab.click("Recall the sheet")
    expect tab.has_text(css("dialog"), "2 results")
    tab.click("Recall it")
    town.issue()
    expect town.outcomes() == [none, none, none]
  })
}
