import test_tabs { css }
import time { Date }
import server/scenarios { anonymous, kill, start, wait }
import ./account { joined, signed_in }
import ./main { play }
import ./page_steps { on_paper }
import ./scenes { asking, chased, fence, published_by, six, six_geese }
import ./towns { disputing_town, settled_town }

with scenarios

test "a resident sees their own requests in the order of the text, and nobody else's" {
  play(() => {
    (id, ann, bo) = (published_by(signed_in("admin")), joined("ann"), joined("bo"))
    ann.send(asking(id, fence, "gate."))
    bo.send(asking(id, six, "Nine"))
    ann.send(asking(id, chased, " walked\n with "))

    quotes = ann.send(Server.requests.mine())[0].requests.map(it => it.quote)
    expect quotes.map(it => "{it.item}: {it.strike} > {it.insert}")
      == ["Item 2.1: chased > walked with", "Item 2.2: fence. > gate."]
    expect bo.send(Server.requests.mine_on(id)).map(it => it.quote.insert) == ["Nine"]
    expect anonymous().send(Server.requests.mine_on(id)).is_empty()
  })
}

test "only its sender can withdraw a request" {
  play(() => {
    (clerk, ann) = (signed_in("admin"), joined("ann"))
    id = published_by(clerk)
    ann.send(asking(id, six, "Nine"))
    withdrawal = Server.requests.withdraw(id, ann.send(Server.requests.mine_on(id))[0].id)
    for other in [joined("bo"), clerk] {
      expect other.send(withdrawal) fails e and e.kind is :not_found
    }

    ann.send(withdrawal)
    expect ann.send(Server.requests.mine()).is_empty()
  })
}

test "a request has to change words that are in the draft, and that its sender hasn't asked about" {
  play(() => {
    (id, ann) = (published_by(signed_in("admin")), joined("ann"))
    for outside in [Passage { ..fence, end: 8 }, Passage { ..fence, paragraph: 5 }] {
      expect ann.send(asking(id, outside, "x")) fails e
        and e.message.contains("aren't in the draft")
    }

    expect ann.send(asking(id, six_geese, " Six  geese")) fails e
      and e.message.contains("already says")
    expect ann.send(asking("nowhere", six, "Nine")) fails e and e.kind is :not_found
    expect anonymous().send(asking(id, six, "Nine")) fails e and e.kind is :signed_out

    ann.send(asking(id, six, "Nine"))
    expect ann.send(asking(id, six_geese, "Swans")) fails e and e.message.contains("already asked")
  })
}

test "a resident can have 25 requests on one set of minutes, and no more" {
  play(() => {
    var manuscript = scenes.geese_minutes()
    manuscript.text = "1. {"honk ".repeat(26)}"
    (id, ann) = (published_by(signed_in("admin"), manuscript), joined("ann"))
    for at in 0..25 {
      ann.send(asking(id, Passage { paragraph: 0, start: at, end: at + 1 }, ""))
    }

    last = asking(id, Passage { paragraph: 0, start: 25, end: 26 }, "")
    expect ann.send(last) fails e and e.message.contains("up to 25 requests")
    joined("bo").send(last)
  })
}

test "requests are taken to the end of their last day" {
  play(() => {
    (id, ann) = (published_by(signed_in("admin")), joined("ann"))
    wait(38h + 50m)
    ann.send(asking(id, six, "Nine"))
    wait(10m)
    expect ann.send(asking(id, fence, "gate.")) fails e and e.message.contains("has passed")
  })
}

test "a request is saved once, even if it's sent again after the server is killed" {
  play(() => {
    (id, ann) = (published_by(signed_in("admin")), joined("ann"))
    same_call = ann.with_header("idempotency-key", "first")
    same_call.send(asking(id, six, "Nine"))
    kill()
    start([])
    same_call.send(asking(id, six, "Nine"))
    expect ann.send(Server.requests.mine_on(id)).size == 1
  })
}

// ## Through the page

test "a resident clicks on words, proposes others, and withdraws the request" with test_tabs {
  play(() => {
    tab = joined("ann").open_tab("/minutes/{published_by(signed_in("admin"))}")
    tab.click(on_paper("chased"))
    tab.click(on_paper("vicar"))
    tab.click("Propose a correction")
    expect tab.value("Your wording") == "chased the vicar"
    tab.click("I heard it secondhand")
    tab.click("Send to the clerk")
    expect tab.is_visible("That's what the draft already says. Change the wording.")

    tab.type("Your wording", "fled")
    tab.type("Anything else the clerk should know (optional)", "My aunt saw it.")
    tab.click("Send to the clerk")
    expect tab.texts(css(".margin del")) == ["chased the vicar"]
    expect tab.texts(css(".margin ins")) == ["fled"]
    expect tab.texts(css(".word.marked")) == ["chased", "the", "vicar"]

    tab.click("My requests")
    expect tab.texts(css(".redline")) == ["Six geese chased the vicar fled across the green."]
    expect tab.is_visible("Secondhand") and tab.is_visible("My aunt saw it.")
    expect tab.is_visible("Sent 1 March 2027")
    tab.click("Withdraw your request about “chased the vicar”")
    tab.click("Withdraw it")
    expect tab.is_visible("You haven’t asked for any corrections.")
  })
}

test "a resident who is still writing when the sheet is issued is told, and keeps their words"
    with test_tabs {
  play(() => {
    town = settled_town()
    tab = town.cy().open_tab("/minutes/{town.id}")
    tab.click(on_paper("vicar"))
    tab.click("Propose a correction")
    tab.type("Your wording", "bishop")
    tab.click("I attended")
    town.issue()
    wait(3s)
    tab.click("Send to the clerk")
    expect tab.is_visible("The amendment sheet for these minutes has already been issued.")
    expect tab.value("Your wording") == "bishop"
  })
}

test "a resident isn't offered the clerk's screens, and can't open them by address" with test_tabs {
  play(() => {
    town = disputing_town()
    tab = town.ann().open_tab("/minutes/{town.id}/sheet")
    expect tab.texts(css("nav a")) == ["Minutes", "My requests", "Draft minutes", "Amendment sheet"]
    for address in ["/desk", "/minutes/{town.id}/review", "/minutes/{town.id}/issue"] {
      tab.visit(address)
      expect tab.is_visible("You don't have permission to do that.")
      expect tab.count(css(".paper, .card")) == 0
    }
  })
}

test "a resident's requests are listed under their own meetings, latest first" with test_tabs {
  play(() => {
    (clerk, ann) = (signed_in("admin"), joined("ann"))
    var earlier = scenes.geese_minutes()
    earlier.occasion.held_on = Date { year: 2027, month: 2, day: 9 }
    ann.send(asking(published_by(clerk), fence, "gate."))
    ann.send(asking(published_by(clerk, earlier), six, "Nine"))

    tab = ann.open_tab("/requests")
    expect tab.texts(css("h2, ins"))
      == ["Full Council, 1 March 2027", "gate.", "Full Council, 9 February 2027", "Nine"]
  })
}
