// Floor amendments as the pages show them.
import test_tabs { BrowserTab, css, open_tab }
import server/scenarios { becomes_true }
import ../share/paragraphs { Passage }
import ./main { play }
import ./page_steps { choose, type_motion, votes_tab }
import ./people { invited }
import ./scenes { chased, go_to, march, motion, six, town_of }
import ./towns { approved_town, f1, f2, floor_of, moved_town, town_on, voting_town }

with scenarios, test_tabs

// Each amendment's number, followed by what it says of any rivals.
fn rivalries(tab: BrowserTab) -> Text {
  said = tab.texts(css(".numeral, .rivals")).join(" ")
  said.replace("Cannot carry with amendment ", "(").replace(", as they touch the same words.", ")")
}

test "the clerk takes two amendments from the floor on a phone, and approves the minutes" {
  set_time_limit(120s)
  play(() => {
    town = town_on(20)
    tab = votes_tab(town)
    tab.resize(360, 740)
    type_motion(tab, ["Six", "geese"], "Two swans", "Cllr. Pike", "Cllr. Moss")
    expect not tab.overflows_horizontally(css("dialog"))
    tab.click("Save the amendment")
    type_motion(tab, ["chased"], "followed", "Cllr. Moss", "Cllr. Pike")
    tab.click("Save the amendment")
    expect rivalries(tab) == "1 (F1) 2 F1 (1) F2"
    expect not tab.overflows_horizontally(css("html"))

    for press in ["Lost: amendment 1", "Carried: amendment 2", "Carried: amendment F1"] {
      tab.click(press)
    }

    expect tab.is_disabled("Approve the minutes")
    tab.click("Carried: amendment F2")
    expect tab.texts(css("p.entry"))[1] == "2.1 Two swans followed the vicar across the green."
    tab.click("Approve the minutes")
    expect tab.has_text(css("dialog"), "Amendments carried: 2, F1, F2.")
    tab.click("Approve and close")
    expect tab.address() == "/minutes/{town.id}/approved"
  })
}

test "the clerk corrects a name, then the words, and then removes an amendment" {
  play(() => {
    town = moved_town()
    tab = votes_tab(town)
    tab.click("Carried: amendment F2")
    tab.click("Correct amendment F2")
    tab.type("Seconded by", "Cllr. Reed")
    tab.click("Save the amendment")
    expect tab.texts(css(".movers"))[1] == "Moved by Cllr. Moss, seconded by Cllr. Reed"
    expect floor_of(town)[1] == "F2 followed: carried"

    tab.click("Correct amendment F2")
    choose(tab, ["geese", "chased"])
    tab.type("Words to insert", "ducks followed")
    expect tab.has_text(css("dialog"), "will clear its result")
    tab.click("Save the amendment")
    expect floor_of(town)[1] == "F2 ducks followed: to come"
    expect rivalries(tab) == "1 (F1) 2 F1 (1 or F2) F2 (F1)"

    town.move(chased, motion("met"))
    tab.reload()
    tab.click("Carried: amendment F2")
    tab.click("Remove amendment F1")
    tab.click("Remove it")
    tab.click("Lost: amendment F2")
    tab.click("Not put: amendment F1")
    expect floor_of(town) == ["F1 ducks followed: not_put", "F2 met: lost"]
  })
}

test "the question before a removal quotes the amendment, which stays if the clerk cancels" {
  play(() => {
    town = voting_town()
    town.move(Passage { paragraph: 3, start: 8, end: 11 }, motion(""))
    tab = votes_tab(town)
    tab.click("Remove amendment F1")
    expect tab.is_visible("Remove amendment F1?")
    expect tab.is_visible(
      "It puts nothing in place of “Nobody was hurt.”. Its result goes with it, and later floor amendments move up with theirs."
    )
    tab.click("Cancel")
    expect floor_of(town) == ["F1 : to come"]
  })
}

test "a press that was meant for a removed amendment doesn't land on the one that moved up" {
  has_caught_up = each(false, true)
  play(() => {
    town = moved_town()
    town.mark(f2, :carried)
    tab = invited("di", :clerk).0.open_tab("/minutes/{town.id}/votes")
    expect tab.texts(css(".floor .insert")) == ["“Two swans”", "“followed”"]
    if not has_caught_up { tab.set_network(:offline) }
    town.clerk.send(town.removing(f1))
    scenarios.wait(3s)
    expect tab.count(css(".floor .insert")) == if has_caught_up { 1 } else { 2 }
    tab.click("Lost: amendment F1")
    tab.set_network(:ok)
    scenarios.wait(10s)
    expect floor_of(town) == ["F1 followed: carried"]
    expect tab.has_text(css("#notices"), if has_caught_up { "changed" } else { "has been removed" })
  })
}

test "a count or a removal that was begun on one amendment stays with it" {
  (opener, finisher) = each(
    ("Count the votes on amendment F1", "Save the result"),
    ("Remove amendment F1", "Remove it"),
  )
  play(() => {
    town = moved_town()
    town.mark(f1, :lost)
    tab = votes_tab(town)
    tab.click(opener)
    town.clerk.send(town.removing(f1))
    expect becomes_true(3s, () => tab.count(css(".floor .insert")) == 1)
    tab.click(finisher)
    expect floor_of(town) == ["F1 followed: to come"]
  })
}

test "a form that was opened before another clerk's correction doesn't undo it, and says why" {
  (opener, finisher) = each(
    ("Count the votes on amendment F2", "Save the result"),
    ("Correct amendment F2", "Save the amendment"),
  )
  play(() => {
    town = moved_town()
    town.mark(f2, :carried)
    tab = votes_tab(town)
    tab.click(opener)
    town.clerk.send(town.correcting(f2, chased, motion("met")))
    expect becomes_true(3s, () => tab.texts(css(".floor .insert")).has("“met”"))
    for _ in 0..2 { tab.click(finisher) }
    expect tab.has_text(css("dialog"), "Cancel, and look at it again.")
    expect floor_of(town)[1] == "F2 met: to come"
  })
}

test "the clerk is told how many results and floor amendments a recall will lose" {
  play(() => {
    town = moved_town()
    town.mark(1, :carried)
    tab = town.clerk.open_tab("/minutes/{town.id}/sheet")
    expect not tab.is_visible("Moved from the floor")
    tab.click("Recall the sheet")
    expect tab.has_text(css("dialog"), "1 result and 2 floor amendments will be lost.")
    tab.click("Recall it")
    town.issue()
    tab.visit("/minutes/{town.id}/votes")
    expect tab.has_text(css(".toolbar"), "Results saved: 0 of 2.")
  })
}

test "when the vote is put off, the clerk's screen says what's kept, and takes no entry" {
  play(() => {
    town = moved_town()
    town.mark(1, :carried)
    tab = votes_tab(town)
    tab.click("Change dates")
    tab.type("Day of the vote", "2027-01-27")
    tab.click("Save")
    expect tab.texts(css(".empty")) == [
      "You can record the votes from Wednesday 27 January. Your 1 result and 2 floor amendments are kept until then.",
    ]
    expect not tab.is_visible("Add from the floor")
  })
}

// ## After approval

test "the sheet's page gives each count and the amendments from the floor, on paper too" {
  play(() => {
    tab = open_tab("/minutes/{approved_town().id}/sheet")
    for is_printing in [false, true] {
      tab.set_printing(is_printing)
      expect tab.is_visible("Moved from the floor")
      expect tab.texts(css(".floor :is(h3, .badge, .movers, .strike, .insert, .rivals, .count)"))
        == [
          "F1 Item 2.1: The geese",
          "Carried",
          "Moved by Cllr. Pike, seconded by Cllr. Moss",
          "“Six geese”",
          "“Two swans”",
          "Cannot carry with amendment 1, as they touch the same words.",
          "Carried: 4 for, 3 against, 0 abstaining.",
          "F2 Item 2.1: The geese",
          "Carried",
          "Moved by Cllr. Moss, seconded by Cllr. Pike",
          "“chased”",
          "“followed”",
          "Carried on the chair’s casting vote: 3 for, 3 against, 1 abstaining.",
        ]
      expect tab.texts(css(".paper > .amendment :is(.numeral, .badge, .count)"))
        == ["1", "Lost", "Lost: 2 for, 5 against, 0 abstaining.", "2", "Carried"]
    }

    expect not ["Ash", "Birch", "Cole"].any(name => tab.received_text().contains(name))
  })
}

test "a heading can be amended from the floor, and a whole paragraph struck out" {
  play(() => {
    town = town_of([])
    town.recommend([], six, "Nine")
    town.issue()
    go_to(march(4))
    town.move(Passage { paragraph: 2, start: 1, end: 2 }, motion("swans"))
    town.move(Passage { paragraph: 1, start: 0, end: 6 }, motion(""))
    town.approve([:carried, :carried, :carried])

    tab = open_tab("/minutes/{town.id}/approved")
    expect tab.texts(css(".entry")) == [
      "1 Attendance",
      "1.1 [Struck out]",
      "2 The swans",
      "2.1 Nine geese chased the vicar across the green. Nobody was hurt.",
      "2.2 The council agreed to buy a fence.",
    ]
    tab.click("Amendment sheet")
    expect tab.texts(css(".floor :is(h3, .insert)"))
      == ["F1 Item 2, heading: The geese", "“swans”", "F2 Item 1.1: Attendance", "nothing"]
  })
}

test "the approved minutes, their margin and the list of meetings include the floor" {
  play(() => {
    _ = approved_town()
    tab = open_tab("/")
    expect tab.texts(css("tbody td")).last() == "3 of 4"
    tab.click("Full Council")
    expect tab.texts(css("p.entry"))[1..] == [
      "2.1 Two swans followed the vicar across the green.",
      "2.2 The council agreed to buy a gate.",
    ]
    expect tab.is_visible("Approved on 20 January 2027 with 3 amendments, and closed to change.")
    tab.click("Show what was amended")
    expect tab.texts(css(".margin p")) == [
      "Amendment F1",
      "Six geese Two swans",
      "Amendment F2",
      "chased followed",
      "Amendment 2",
      "fence. gate.",
    ]
  })
}
