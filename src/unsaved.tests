// Work that hasn't been sent yet mustn't be lost to a slip of the hand.
import test_tabs { BrowserTab, css, open_tab }
import server/scenarios
import ./main { play }
import ./page_steps { on_paper, votes_tab }
import ./towns { disputing_town, voting_town }

with scenarios, test_tabs

test "the clerk's reason is still there after she looks at the other tab" {
  play(() => {
    town = disputing_town()
    tab = town.clerk.open_tab("/minutes/{town.id}/review")
    tab.click("Settle the next passage")
    tab.click("Decline")
    tab.type("Your reason", "The tape says six.")
    tab.click(each("Recommend a wording", "Use ann’s wording"))
    tab.click("Decline")
    expect tab.value("Your reason") == "The tape says six."
  })
}

test "the clerk can leave results that she has entered, and they're there when she comes back" {
  play(() => {
    town = voting_town()
    tab = votes_tab(town)
    tab.click("Lost: amendment 3")
    tab.click("Amendment sheet")
    expect tab.browser_messages().is_empty()
    tab.click("Votes")
    expect tab.has_text(css(".toolbar"), "Results saved: 1 of 3.")
  })
}

test "someone who clicks back into the window with their code can still enter it" {
  play(() => {
    tab = open_tab("/")
    tab.click("Sign in or join")
    tab.click("Create an account")
    tab.type("Email", "ann@example.com")
    tab.type("Name", "ann")
    tab.type("Password", "a-password")
    tab.click("Join")
    tab.point_at(css("dialog"), -50.0, 50.0)
    tab.pointer_down()
    tab.pointer_up()
    expect tab.is_visible("Code")
  })
}

// Opens the dialog that has this field.
fn tab_with(field: Str) -> BrowserTab {
  town = disputing_town()
  if field is "Your wording" | "Anything else the clerk should know (optional)" {
    tab = town.ann().open_tab("/minutes/{town.id}")
    tab.click(on_paper("vicar"))
    tab.click("Propose a correction")
    return tab
  }

  tab = town.clerk.open_tab("/minutes/{town.id}/review")
  tab.click("Settle the next passage")
  if field == "Your reason" { tab.click("Decline") }
  tab
}

test "a dialog closes on something typed only if its writer agrees" {
  set_time_limit(120s)
  field = each(
    "Your wording",
    "Anything else the clerk should know (optional)",
    "Words to insert",
    "Your reason",
    "Private note",
  )

  play(() => {
    tab = tab_with(field)
    tab.type(field, "It was a swan.")
    tab.press("escape")
    expect tab.is_visible("Discard what you’ve typed?")
    tab.click("Keep writing")
    expect tab.value(field) == "It was a swan."

    tab.press("escape")
    tab.click("Discard it")
    expect tab.count(css("dialog")) == 0
  })
}

test "a dialog with nothing typed in it closes at once" {
  field = each("Your wording", "Words to insert")
  play(() => {
    tab = tab_with(field)
    tab.press("escape")
    expect tab.count(css("dialog")) == 0
  })
}

test "settling the last request leaves what's typed in the dialog's other forms" {
  field = each("Words to insert", "Private note")
  play(() => {
    tab = tab_with(field)
    tab.type(field, "It was a swan.")
    tab.click("Decline")
    tab.type("Your reason", "No.")
    tab.click("Decline 2 requests")
    tab.click("Recommend a wording")
    expect tab.value(field) == "It was a swan."
  })
}
