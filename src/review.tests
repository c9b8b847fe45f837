import test_tabs { css }
import server/scenarios { wait }
import ./main { play }
import ./page_steps { on_paper }
import ./scenes { asking, chased }
import ./towns { disputing_town }

with scenarios, test_tabs

test "the margin gathers the memories of a sentence, nearest witness first" {
  play(() => {
    town = disputing_town()
    town.cy().send(asking(town.id, chased, "followed", :secondhand))
    tab = town.clerk.open_tab("/minutes/{town.id}/review")
    expect tab.texts(css(".margin .eyebrow")) == ["3 memories", "One memory"]
    expect tab.texts(css(".margin strong")) == ["bo", "ann", "cy", "cy"]
    expect tab.texts(css(".margin .basis")) == ["Spoke", "Attended", "Secondhand", "Secondhand"]
    expect tab.texts(css(".margin ins")) == ["Two swans", "Nine", "followed", "gate."]
    expect tab.texts(css(".noted .entry-number")) == ["2.1", "2.2"]
  })
}

test "the clerk takes up one memory and declines the other, and can undo both" {
  play(() => {
    town = disputing_town()
    tab = town.clerk.open_tab("/minutes/{town.id}/review")
    tab.click("Settle “Six geese chased…”")
    tab.click("Use ann’s wording")
    expect tab.value("Words to insert") == "Nine"
    tab.click("bo")
    tab.click("Recommend for 1 request")

    tab.click("Decline")
    tab.click("bo")
    tab.click("Decline 1 request")
    expect tab.is_visible("Give a reason, in up to 1,000 characters.")
    tab.type("Your reason", "They were geese.")
    tab.click("Decline 1 request")
    expect tab.texts(css(".margin .badge")) == ["Declined", "Taken up"]
    expect tab.texts(css(".recommended .redline")) == ["Six Nine"]
    expect tab.texts(css(".tally p")) == ["2 of 3 requests settled", "1 amendment recommended"]

    tab.click("Open “Six geese chased…”")
    expect tab.is_visible("Answers 1 request")
    tab.click("Reopen bo’s request")
    tab.click("Take back")
    tab.click("Close")
    expect tab.texts(css(".tally p")) == ["0 of 3 requests settled", "0 amendments recommended"]
  })
}

test "a request that arrives while the clerk is writing isn't answered unread" {
  play(() => {
    town = disputing_town()
    tab = town.clerk.open_tab("/minutes/{town.id}/review")
    tab.click("Settle the next passage")
    tab.type("Words to insert", "Several birds")
    town.cy().send(asking(town.id, chased, "followed"))
    wait(2s)
    tab.click("Recommend for 2 requests")
    waiting = town.margin().memories.filter(it => it.ruling is none)
    expect waiting.map(it => it.change.insert.join(" ")) == ["followed", "gate."]

    tab.click("Use cy’s wording")
    expect tab.value("Words to insert") == "followed"
  })
}

test "the clerk annotates and corrects other words, and is warned if she names a resident" {
  play(() => {
    town = disputing_town()
    tab = town.clerk.open_tab("/minutes/{town.id}/review")
    tab.click(on_paper("Moss"))
    tab.click("Correct or annotate")
    tab.type("Private note", "Check the register.")
    tab.click("Add note")

    warning = "This wording will be public, and it seems to name ann, who sent a request."
    tab.type("Words to insert", "Ann")
    expect tab.is_visible(warning)
    tab.type("Words to insert", "Mosse")
    expect not tab.is_visible(warning)
    tab.click("Recommend as your own correction")
    expect tab.texts(css(".recommended .redline")) == ["Moss Mosse"]
    expect tab.texts(css(".jotting")) == ["Check the register."]

    tab.click("Open “Cllr. Pike and…”")
    tab.click("Delete the note")
    tab.click("Delete it")
    expect tab.count(css(".jotting")) == 0
  })
}

test "the clerk's own correction in a disputed sentence is to the word that she chose" {
  play(() => {
    town = disputing_town()
    tab = town.clerk.open_tab("/minutes/{town.id}/review")
    tab.click(on_paper("vicar"))
    tab.click("Correct or annotate")
    tab.type("Words to insert", "bishop")
    tab.click(css("dialog .primary"))
    expect tab.texts(css(".margin .recommended .redline")) == ["vicar bishop"]
    expect town.margin().memories.all(it => it.ruling is none)
  })
}

test "whichever words she chooses are the ones to strike, with just their own requests ticked" {
  set_time_limit(120s)
  play(() => {
    town = disputing_town()
    town.cy().send(asking(town.id, chased, "followed"))
    tab = town.clerk.open_tab("/minutes/{town.id}/review")
    words = town.record().draft[3].words
    for start in 0..4 {
      for last in start..4 {
        tab.click(css(".paper [aria-label='Item 2.1'] .word:nth-child({2 * start + 1})"))
        for _ in start..last { tab.press_in("Item 2.1", "shift+right") }
        tab.click("Correct or annotate")
        expect tab.texts(css("dialog .word.chosen")) == words[start..last + 1]
        for memory in town.margin().memories.filter(it => it.change.passage.paragraph == 3) {
          asked = memory.change.passage
          expect tab.is_checked(memory.name) == (asked.start <= last and start < asked.end)
        }

        tab.click("Close")
      }
    }
  })
}

test "a reason that was begun for one sentence doesn't turn up in the next one's form" {
  play(() => {
    town = disputing_town()
    town.cy().send(asking(town.id, Passage { paragraph: 3, start: 8, end: 9 }, "Everybody"))
    tab = town.clerk.open_tab("/minutes/{town.id}/review")
    tab.click("Settle “Six geese chased…”")
    tab.click("Decline")
    tab.type("Your reason", "Dear Ann,")
    wait(2s)
    tab.reload()
    tab.click("Settle “Nobody was hurt.…”")
    tab.click("Decline")
    expect tab.value("Your reason") == ""
  })
}
