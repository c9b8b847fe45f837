// What's typed in a dialog mustn't be lost to a slip of the hand.
import test_tabs { BrowserTab, css, open_tab }
import server/scenarios { wait }
import ../share/paragraphs { Passage }
import ./main { play }
import ./page_steps { on_paper, votes_tab }
import ./scenes { asking }
import ./towns { disputing_town, town_on }

with scenarios, test_tabs

test "the clerk's reason is still there after she looks at the other tab" {
  play(() => {
    town = disputing_town()
    tab = town.clerk.open_tab("/minutes/{town.id}/review")
    tab.click("Settle the next passage")
    tab.click("Decline")
    tab.type("Your reason", "The tape says six.")
    tab.click(each("Recommend a wording", "Use ann’s wording"))
    tab.click("Decline")
    expect tab.value("Your reason") == "The tape says six."
  })
}

test "someone who clicks back into the window with their code can still enter it" {
  play(() => {
    tab = open_tab("/")
    tab.click("Sign in or join")
    tab.click("Create an account")
    tab.type("Email", "ann@example.com")
    tab.type("Name", "ann")
    tab.type("Password", "a-password")
    tab.click("Join")
    tab.point_at(css("dialog"), -50.0, 50.0)
    tab.pointer_down()
    tab.pointer_up()
    expect tab.is_visible("Code")
  })
}

// Opens the dialog that has this field.
fn tab_with(field: Str) -> BrowserTab {
  town = disputing_town()
  if field is "Your wording" | "Anything else the clerk should know (optional)" {
    tab = town.ann().open_tab("/minutes/{town.id}")
    tab.click(on_paper("vicar"))
    tab.click("Propose a correction")
    return tab
  }

  tab = town.clerk.open_tab("/minutes/{town.id}/review")
  tab.click("Settle the next passage")
  if field == "Your reason" { tab.click("Decline") }
  tab
}

test "a dialog closes on something typed only if its writer agrees" {
  set_time_limit(120s)
  field = each(
    "Your wording",
    "Anything else the clerk should know (optional)",
    "Words to insert",
    "Your reason",
    "Private note",
  )

  play(() => {
    tab = tab_with(field)
    tab.type(field, "It was a swan.")
    tab.press("escape")
    expect tab.is_visible("Discard what you’ve typed?")
    tab.click("Keep writing")
    expect tab.value(field) == "It was a swan."

    tab.press("escape")
    tab.click("Discard it")
    expect tab.count(css("dialog")) == 0
  })
}

test "Settle's Close button asks as Escape does" {
  play(() => {
    tab = tab_with("Private note")
    tab.type("Private note", "It was a swan.")
    tab.click("Close")
    tab.click("Keep writing")
    expect tab.value("Private note") == "It was a swan."

    tab.click("Close")
    tab.click("Discard it")
    expect tab.count(css("dialog")) == 0
  })
}

test "a dialog with nothing typed in it closes at once" {
  field = each("Your wording", "Words to insert")
  play(() => {
    tab = tab_with(field)
    tab.press("escape")
    expect tab.count(css("dialog")) == 0
  })
}

test "a floor amendment or a count that has been typed is only discarded if the clerk agrees" {
  (opener, field) = each(
    ("Add from the floor", "Moved by"),
    ("Count the votes on amendment 1", "For"),
    ("Carry the rest", "For"),
  )
  play(() => {
    tab = votes_tab(town_on(20))
    tab.click(opener)
    tab.press("escape")
    expect tab.count(css("dialog")) == 0

    tab.click(opener)
    tab.type(field, "7")
    tab.press("escape")
    tab.click("Keep writing")
    expect tab.value(field) == "7"
  })
}

test "Cancel drops a request with no question, and leaves its words chosen" {
  play(() => {
    tab = tab_with("Your wording")
    tab.type("Your wording", "verger")
    tab.click("Cancel")
    expect tab.count(css("dialog")) == 0 and tab.texts(css(".chosen")) == ["vicar"]
    tab.click("Propose a correction")
    expect tab.value("Your wording") == "vicar"
  })
}

test "Cancel drops a floor amendment or a count with no question, and saves nothing" {
  (opener, field) =
    each(("Add from the floor", "Words to insert"), ("Count the votes on amendment 1", "For"))
  play(() => {
    town = town_on(20)
    (saved, tab) = (town.tally(), votes_tab(town))
    tab.click(opener)
    tab.type(field, "7")
    tab.click("Cancel")
    expect tab.count(css("dialog")) == 0 and town.tally() == saved
  })
}

test "settling the last request leaves what's typed in the dialog's other forms" {
  field = each("Words to insert", "Private note")
  play(() => {
    tab = tab_with(field)
    tab.type(field, "It was a swan.")
    tab.click("Decline")
    tab.type("Your reason", "No.")
    tab.click("Decline 2 requests")
    tab.click("Recommend a wording")
    expect tab.value(field) == "It was a swan."
  })
}

test "a reason that was begun for one sentence doesn't turn up in the next one's form" {
  play(() => {
    town = disputing_town()
    town.cy().send(asking(town.id, Passage { paragraph: 3, start: 8, end: 9 }, "Everybody"))
    tab = town.clerk.open_tab("/minutes/{town.id}/review")
    tab.click("Settle “Six geese chased…”")
    tab.click("Decline")
    tab.type("Your reason", "Dear Ann,")
    wait(2s)
    tab.reload()
    tab.click("Settle “Nobody was hurt.…”")
    tab.click("Decline")
    expect tab.value("Your reason") == ""
  })
}
