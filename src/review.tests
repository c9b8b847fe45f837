import test_tabs { css }
import server/scenarios { wait }
import ./main { play }
import ./scenes { asking, chased }
import ./towns { disputing_town }

with scenarios, test_tabs

test "the margin gathers the memories of a sentence, nearest witness first" {
  play(() => {
    town = disputing_town()
    town.cy().send(asking(town.id, chased, "followed", :secondhand))
    tab = town.clerk.open_tab("/minutes/{town.id}/review")
    expect tab.texts(css(".margin .eyebrow")) == ["3 memories", "One memory"]
    expect tab.texts(css(".margin strong")) == ["bo", "ann", "cy", "cy"]
    expect tab.texts(css(".margin .basis")) == ["Spoke", "Attended", "Secondhand", "Secondhand"]
    expect tab.texts(css(".margin ins")) == ["Two swans", "Nine", "followed", "gate."]
    expect tab.texts(css(".noted .entry-number")) == ["2.1", "2.2"]
  })
}

test "the clerk takes up one memory and declines the other, and can undo both" {
  play(() => {
    town = disputing_town()
    tab = town.clerk.open_tab("/minutes/{town.id}/review")
    tab.click("Settle “Six geese chased…”")
    tab.click("Use ann’s wording")
    expect tab.value("Words to insert") == "Nine"
    tab.click("bo")
    tab.click("Recommend for 1 request")

    tab.click("Decline")
    tab.click("bo")
    tab.click("Decline 1 request")
    expect tab.is_visible("Give a reason, in up to 1,000 characters.")
    tab.type("Your reason", "They were geese.")
    tab.click("Decline 1 request")
    expect tab.texts(css(".margin .badge")) == ["Declined", "Taken up"]
    expect tab.texts(css(".recommended .redline")) == ["Six Nine"]
    expect tab.texts(css(".tally p")) == ["2 of 3 requests settled", "1 amendment recommended"]

    tab.click("Open “Six geese chased…”")
    expect tab.is_visible("Answers 1 request")
    tab.click("Reopen bo’s request")
    tab.click("Take back")
    tab.click("Close")
    expect tab.texts(css(".tally p")) == ["0 of 3 requests settled", "0 amendments recommended"]
  })
}

test "a request that arrives while the clerk is writing isn't answered unread" {
  play(() => {
    town = disputing_town()
    tab = town.clerk.open_tab("/minutes/{town.id}/review")
    tab.click("Settle the next passage")
    tab.type("Words to insert", "Several birds")
    town.cy().send(asking(town.id, chased, "followed"))
    wait(2s)
    tab.click("Recommend for 2 requests")
    waiting = town.margin().memories.filter(it => it.ruling is none)
    expect waiting.map(it => it.change.insert.join(" ")) == ["followed", "gate."]

    tab.click("Use cy’s wording")
    expect tab.value("Words to insert") == "followed"
  })
}
