// Work that hasn't been sent yet mustn't be lost to a slip of the hand.
import test_tabs { css, open_tab }
import server/scenarios
import ./main { play }
import ./scenes { disputing_town, voting_town, word }

with scenarios, test_tabs

test "the clerk's reason is still there after she looks at the other tab" {
  play(() => {
    town = disputing_town()
    tab = town.clerk.open_tab("/minutes/{town.id}/review")
    tab.click("Settle the next passage")
    tab.click("Decline")
    tab.type("Your reason", "The tape says six.")
    tab.click(each("Recommend a wording", "Use ann’s wording"))
    tab.click("Decline")
    expect tab.value("Your reason") == "The tape says six."
  })
}

test "the clerk is asked before she leaves results that she has entered" {
  play(() => {
    town = voting_town()
    tab = town.clerk.open_tab("/minutes/{town.id}/votes")
    tab.click("Lost: amendment 3")
    tab.click("Amendment sheet")
    expect tab.browser_messages() == ["Leave, and lose the results that you’ve entered?"]
    expect tab.has_text(css(".toolbar"), "Results entered: 1 of 3.")
  })
}

test "someone who clicks back into the window with their code can still enter it" {
  play(() => {
    tab = open_tab("/")
    tab.click("Sign in or join")
    tab.click("Create an account")
    tab.type("Email", "ann@example.com")
    tab.type("Name", "ann")
    tab.type("Password", "a-password")
    tab.click("Join")
    tab.point_at(css("dialog"), -50.0, 50.0)
    tab.pointer_down()
    tab.pointer_up()
    expect tab.is_visible("Code")
  })
}
