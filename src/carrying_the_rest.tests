// Carrying the rest of the amendments in one vote.
import calls { Seen }
import test_tabs { BrowserTab, css, open_tab }
import server/scenarios { anonymous, kill, start, wait }
import ../share/paragraphs { Passage }
import ../share/tally { Tally }
import ../share/votes { Count, Outcome, Verdict }
import ./main { play }
import ./page_steps { enter_count, type_count, votes_tab }
import ./people { invited }
import ./scenes { Town, go_to, green, hands, january, motion, race, six_geese }
import ./towns { agreeable_town, asking_town }
import ./voting

with scenarios

const agreed = Passage { paragraph: 4, start: 2, end: 3 }

fn verdicts(town: Town) -> List<Verdict?> { town.tally().lines.map(it => it.verdict) }
fn carried(count: Count? = none) -> Verdict? { Verdict { outcome: :carried, count } }

test "the rest are carried with one count, and the results that were saved stay" {
  play(() => {
    town = agreeable_town()
    town.mark(1, :lost, hands(2, 5, 0))
    town.mark(2, :carried, hands(4, 3, 0))
    town.move(agreed, motion("resolved"))
    town.mark(3, :not_put)
    was = verdicts(town)
    town.clerk.send(town.carrying_rest(hands(6, 0, 1)))
    kill()
    start([])
    expect verdicts(town)
      == [carried(hands(6, 0, 1)), was[1], was[2], was[3], carried(hands(6, 0, 1))]
    expect town.record().approval is none
    expect town.clerk.send(town.carrying_rest()) fails e
      and e.message == "No amendment lacks a result."
  })
}

test "the rest aren't carried if two of them are rivals, or one's rival has carried" {
  loser = each(Outcome.lost, Outcome.not_put)
  play(() => {
    town = agreeable_town()
    town.move(six_geese, motion("Two swans"))
    expect town.clerk.send(town.carrying_rest()) fails e
      and e.message
        == "Amendments 1 and F2 touch the same words, so they can't both carry. Record their results first."
    expect town.outcomes() == [none, none, none, none, none]

    town.mark(4, :carried)
    expect town.clerk.send(town.carrying_rest()) fails e
      and e.message
        == "Amendment F2 has carried and touches the same words as 1, so 1 can't carry. Record its result first."
    expect town.outcomes() == [none, none, none, none, :carried]

    town.mark(0, loser)
    town.clerk.send(town.carrying_rest())
    expect town.outcomes() == [loser, :carried, :carried, :carried, :carried]
  })
}

test "the tally that the clerk sends is only compared, so it can't hide a result or an amendment" {
  play(() => {
    town = agreeable_town()
    early = town.tally()
    town.mark(1, :lost)
    saved = town.tally()
    for lines in [early.lines, saved.lines[..3], saved.lines + [saved.lines[0]]] {
      carrying = Server.voting.carry_rest(town.id, Seen.of(Tally { ..saved, lines }), none)
      expect town.clerk.send(carrying) fails e and e.code == "changed_elsewhere"
    }

    expect town.tally() == saved
  })
}

test "only the clerk carries the rest, and only while results can be entered" {
  play(() => {
    town = agreeable_town()
    carrying = town.carrying_rest()
    expect town.ann().post_call(carrying).status() == 403
    expect anonymous().post_call(carrying).status() == 401

    town.move_dates(january(18), january(27))
    go_to(january(21))
    expect town.clerk.send(carrying) fails e and e.message.contains("hasn't come")
    expect town.outcomes() == [none, none, none, none]

    go_to(january(27))
    town.recall()
    expect town.clerk.send(carrying) fails e and e.message.contains("No amendment sheet is out")
    town.issue()
    expect town.clerk.send(carrying) fails e and e.code == "changed_elsewhere"
    town.approve([:lost, :lost, :lost])
    expect town.clerk.send(carrying) fails e and e.message.contains("closed to change")
  })
}

test "when a result is entered just as the rest are carried, only one of the two is saved" (
  seed: u32,
) {
  play(() => {
    town = agreeable_town()
    racers = [town.carrying_rest(), town.marking(1, :lost)].map(call => (town.clerk, call))
    accepted = race(racers, seed).map(reply => reply.status() == 200)
    expect accepted[0] != accepted[1]
    expect town.outcomes()
      == if accepted[0] {
        [:carried, :carried, :carried, :carried]
      } else {
        [none, :lost, none, none]
      }
  })
}

// ## Through the page

// Opens the question, and returns the numbers that it lists.
fn ask(tab: BrowserTab) -> Text {
  tab.click("Carry the rest")
  tab.texts(css("dialog .excerpt"))[0].replace("Amendments to be recorded as carried: ", "")
}

test "the clerk is asked, carries the rest, and can then change each by itself" with test_tabs {
  set_time_limit(120s)
  play(() => {
    town = agreeable_town()
    (tab, sent_before) = (votes_tab(town), town.sent_to_outsiders())
    expect ask(tab) == "1, 2, 3, F1."
    tab.type("For", "7")
    tab.click("Cancel")
    expect town.outcomes() == [none, none, none, none]

    expect ask(tab) == "1, 2, 3, F1."
    tab.click("Record as carried")
    expect verdicts(town) == [carried(), carried(), carried(), carried()]
    expect tab.is_disabled("Carry the rest")
    expect tab.texts(css("p.entry"))[1..] == [
      "2.1 Nine geese followed the vicar across the common.",
      "2.2 The council agreed to buy a gate.",
    ]
    expect town.record().approval is none and town.sent_to_outsiders() == sent_before

    tab.click("Lost: amendment 3")
    tab.click("Clear the result of amendment F1")
    expect town.outcomes() == [:carried, :carried, :lost, none]
    expect ask(tab) == "F1."
    type_count(tab, ("7", "0", "0"))
    tab.click("Record as carried")
    expect verdicts(town)
      == [carried(), carried(), Verdict { outcome: :lost }, carried(hands(7, 0, 0))]
  })
}

test "the clerk debates two, carries the rest and approves, on a phone" with test_tabs {
  set_time_limit(120s)
  width = each(360, 390)
  play(() => {
    town = agreeable_town()
    tab = votes_tab(town)
    tab.resize(width, 740)
    enter_count(tab, "2", "lost", ("2", "5", "0"))
    tab.click("Not put: amendment 3")
    expect ask(tab) == "1, F1."
    expect not tab.overflows_horizontally(css("html, dialog"))
    type_count(tab, ("6", "0", "1"))
    tab.click("Record as carried")
    kill()
    start([])
    tab.reload()
    expect verdicts(town) == [
      carried(hands(6, 0, 1)),
      Verdict { outcome: :lost, count: hands(2, 5, 0) },
      Verdict { outcome: :not_put },
      carried(hands(6, 0, 1)),
    ]

    expect not tab.overflows_horizontally(css("html"))
    tab.click("Approve the minutes")
    expect not tab.overflows_horizontally(css("html, dialog"))
    tab.click("Approve and close")
    expect tab.texts(css("p.entry"))[1..] == [
      "2.1 Nine geese chased the vicar across the common.",
      "2.2 The council agreed to buy a fence.",
    ]

    visitor = open_tab("/", browser: "visitor")
    expect visitor.texts(css("tbody td")).last() == "2 of 4"
    visitor.visit("/minutes/{town.id}/sheet")
    expect visitor.texts(css(".count")) == [
      "Carried: 6 for, 0 against, 1 abstaining.",
      "Lost: 2 for, 5 against, 0 abstaining.",
      "Carried: 6 for, 0 against, 1 abstaining.",
    ]
    expect town.ann().open_tab("/requests").texts(css(".answer > *"))
      == ["Carried", "The clerk recommended your wording as amendment 1."]
  })
}

test "the count for the rest has to fit an amendment that carried" with test_tabs {
  set_time_limit(120s)
  play(() => {
    town = agreeable_town()
    tab = votes_tab(town)
    tab.click("Carry the rest")
    for (numbers, message) in [
      (("3", "4", "0"), "With fewer votes for than against, it was lost."),
      (("0", "0", "7"), "A count needs at least one vote for or against."),
      (("100", "0", "0"), "Enter a whole number from 0 to 99."),
      (("7", "", ""), "Give all three numbers, or leave them all blank."),
    ] {
      type_count(tab, numbers)
      tab.click("Record as carried")
      expect tab.has_text(css("dialog"), message)
      expect town.outcomes() == [none, none, none, none]
    }

    type_count(tab, ("3", "3", "1"))
    tab.click("Record as carried")
    tie: Text = "Carried on the chair’s casting vote: 3 for, 3 against, 1 abstaining."
    expect tab.texts(css(".count")) == List.filled(4, tie)
  })
}

type Meddling = result | count | removal | addition | wording | name

test "the rest aren't carried if anything has changed since the question opened" with test_tabs {
  set_time_limit(120s)
  (meddling, listed_next) = each(
    (Meddling.result, "1, 3, F1."),
    (Meddling.count, "1, 2, F1."),
    (Meddling.removal, "1, 2, 3."),
    (Meddling.addition, "1, 2, 3, F1, F2."),
    (Meddling.wording, "1, 2, 3, F1."),
    (Meddling.name, "1, 2, 3, F1."),
  )

  play(() => {
    town = agreeable_town()
    if meddling is :count { town.mark(2, :lost, hands(2, 5, 0)) }
    tab = votes_tab(town)
    listed = ask(tab)
    invited("di", :clerk).0.send(match meddling {
      :result => town.marking(1, :lost)
      :count => town.marking(2, :lost, hands(2, 4, 1))
      :removal => town.removing(3)
      :addition => town.moving(agreed, motion("resolved"))
      :wording => town.correcting(3, green, motion("heath."))
      :name => town.correcting(3, green, motion("common.", seconder: "Cllr. Reed"))
    })

    // By now the screen behind the question has caught up, but the question stays as it was.
    saved = town.tally()
    wait(3s)
    for _ in 0..2 { tab.click("Record as carried") }
    expect tab.has_text(css("dialog"), listed) and tab.has_text(css("dialog"), "look again")
    expect town.tally() == saved

    tab.click("Cancel")
    expect ask(tab) == listed_next
    tab.click("Record as carried")
    expect tab.is_disabled("Carry the rest")
  })
}

test "the question names rivals among the rest, and waits for their results" with test_tabs {
  play(() => {
    town = agreeable_town()
    town.move(six_geese, motion("Two swans"))
    tab = votes_tab(town)
    tab.click("Carry the rest")
    expect tab.has_text(css("dialog"), "Amendments 1 and F2 touch the same words")
    expect tab.is_disabled("Record as carried")

    tab.click("Cancel")
    tab.click("Lost: amendment F2")
    expect ask(tab) == "1, 2, 3, F1."
    tab.click("Record as carried")
    expect town.outcomes() == [:carried, :carried, :carried, :carried, :lost]
  })
}

test "there's no rest to carry on an empty sheet" with test_tabs {
  play(() => {
    town = asking_town()
    town.decline(["Ann Ash", "Bo Birch", "Cy Cole"], "No.")
    town.issue()
    go_to(january(20))
    expect votes_tab(town).is_disabled("Carry the rest")
  })
}
