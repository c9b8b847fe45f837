// Choosing words by tapping, by dragging and with the keys.
import test_tabs { BrowserTab, css, open_tab }
import server/scenarios { wait }
import ../share/paragraphs { Passage }
import ./account { joined, sign_in_by_form, signed_in }
import ./main { play }
import ./meeting { Manuscript }
import ./page_steps { choose, chosen, in_form, on_paper, votes_tab }
import ./requests
import ./scenes {
  Town, asking, chased, geese_minutes, go_to, green, march, motion, published_by, six, six_geese,
  town_of,
}
import ./towns { disputing_town, settled_town, voting_town }

with scenarios, test_tabs

// ## On the page

test "words can be chosen with the keys, and are sent once whatever the network does" {
  play(() => {
    (id, ann) = (published_by(signed_in("admin")), joined("ann"))
    tab = ann.open_tab("/minutes/{id}")
    for key in ["right", "right", "shift+right", "enter"] { tab.press_in("Item 2.2", key) }
    tab.type("Your wording", "mayor refused")
    tab.click("I spoke")
    tab.set_network(each(:lost_request(1), :lost_reply(1)))
    tab.click("Send to the clerk")
    wait(45s)
    expect ann.send(Server.requests.mine_on(id)).map(it => it.quote.strike) == ["council agreed"]
    expect tab.texts(css(".margin ins")) == ["mayor refused"]
  })
}

test "a visitor drags across words, and is asked to sign in" {
  play(() => {
    tab = open_tab("/minutes/{published_by(signed_in("admin"))}")
    tab.drag(on_paper("across"), on_paper("chased"))
    expect tab.texts(css(".choice-bar p span")) == ["“chased the vicar across”"]
    tab.click("Sign in to correct this")
    expect tab.is_visible("Create an account")
  })
}

test "in long minutes, a finger chooses a word in a paragraph that's drawn as plain text" {
  play(() => {
    var long = geese_minutes()
    long.text += "\nNobody was hurt.".repeat(400)
    (id, ann) = (published_by(signed_in("admin"), long), joined("ann"))
    ann.send(asking(id, six_geese, "Two swans"))
    tab = ann.open_tab("/minutes/{id}")
    expect tab.texts(css(".marked")) == ["Six geese"] and tab.count(css(".word")) == 1

    // `tap` would insist that the element it touched is the one that's clicked.
    marked = tab.bounding_box(css(".marked"))
    tab.finger_down(css(".marked"), marked.width * 0.75, marked.height / 2.0)
    tab.finger_up()
    expect tab.texts(css(".word.marked")) == ["Six", "geese"]
    expect tab.texts(css(".chosen")) == ["geese"]
    tab.tap(on_paper("vicar"))
    expect tab.texts(css(".choice-bar p span")) == ["“geese chased the vicar”"]
  })
}

test "in a long paragraph, two clicks choose words that were drawn in separate pieces" {
  set_time_limit(120s)
  play(() => {
    text = "1. Numbers\n{List.filled_by(1200, at => "w{at + 1}").join(" ")}"
    town = town_of(["ann"], Manuscript { ..geese_minutes(), text })
    tab = town.ann().open_tab("/minutes/{town.id}")
    for (piece, word) in [(1, "w199"), (401, "w202")] {
      tab.hover(css("[aria-label='Item 1.1'] > :nth-child({piece})"))
      tab.click(on_paper(word))
    }

    expect tab.texts(css(".choice-bar p span")) == ["“w199 w200 w201 w202”"]
    tab.click("Propose a correction")
    tab.type("Your wording", "four")
    tab.click("I spoke")
    tab.click("Send to the clerk")
    expect town.ann()
        .send(Server.requests.mine_on(town.id))
        .map(it => (it.passage, it.quote.insert))
      == [(Passage { paragraph: 1, start: 198, end: 202 }, "four")]

    tab.reload()
    expect tab.texts(css(".marked")).join("|") == "w199 w200||w201 w202"
  })
}

test "a drag chooses words only where it starts, and only while they can be chosen" {
  set_time_limit(120s)
  play(() => {
    town = settled_town()
    tab = town.clerk.open_tab("/minutes/{town.id}/review")

    // Both words have to be in view, or Chromium scrolls during the drag, and does so in real time.
    tab.resize(1280, 1400)
    tab.drag(on_paper("Nobody"), on_paper("agreed"))
    expect tab.texts(css(".word.chosen")) == ["Nobody", "was", "hurt."]
    tab.click("Clear the selection")
    tab.double_click(css(".margin strong", text: "ann"))
    expect tab.count(css(".chosen")) == 0

    tab.click("Open “Six geese chased…”")
    tab.drag(in_form("across"), in_form("chased"))
    expect tab.texts(css(".word.chosen")) == ["chased", "the", "vicar", "across"]
    tab.click("Close")

    town.issue()
    wait(3s)
    tab.drag(on_paper("across"), on_paper("chased"))
    expect tab.count(css(".chosen")) == 0
  })
}

test "the clerk's own correction in a disputed sentence is to the word that she chose" {
  play(() => {
    town = disputing_town()
    tab = town.clerk.open_tab("/minutes/{town.id}/review")
    tab.click(on_paper("vicar"))
    tab.click("Correct or annotate")
    tab.type("Words to insert", "bishop")
    tab.click(css("dialog .primary"))
    expect tab.texts(css(".margin .recommended .redline")) == ["vicar bishop"]
    expect town.margin().memories.all(it => it.ruling is none)
  })
}

test "whichever words she chooses are the ones to strike, with just their own requests ticked" {
  set_time_limit(120s)
  play(() => {
    town = disputing_town()
    town.cy().send(asking(town.id, chased, "followed"))
    tab = town.clerk.open_tab("/minutes/{town.id}/review")
    words = town.record().draft[3].words
    for start in 0..4 {
      for last in start..4 {
        tab.click(css(".paper [aria-label='Item 2.1'] .word:nth-child({2 * start + 1})"))
        for _ in start..last { tab.press_in("Item 2.1", "shift+right") }
        tab.click("Correct or annotate")
        expect tab.texts(css("dialog .word.chosen")) == words[start..last + 1]
        for memory in town.margin().memories.filter(it => it.change.passage.paragraph == 3) {
          asked = memory.change.passage
          expect tab.is_checked(memory.name) == (asked.start <= last and start < asked.end)
        }

        tab.click("Close")
      }
    }
  })
}

// ## In a form

// F1 is "common." for "green.", and has carried.
fn common_town() -> Town {
  town = voting_town()
  town.move(green, motion("common."))
  town.mark(3, :carried)
  town
}

test "a floor amendment is corrected to the words from the first tap to the second" {
  set_time_limit(120s)
  (first, second, struck) =
    each(("vicar", "chased", "chased the vicar"), ("green.", "across", "across the green."))
  play(() => {
    tab = votes_tab(common_town())
    tab.click("Correct amendment F1")
    choose(tab, [first])
    expect chosen(tab) == first
    choose(tab, [second])
    tab.click("Save the amendment")
    expect tab.texts(css(".floor .strike")) == ["“{struck}”"]
  })
}

test "with no taps, a corrected amendment keeps its words and its result" {
  set_time_limit(120s)
  play(() => {
    town = common_town()
    tab = votes_tab(town)
    tab.click("Correct amendment F1")
    tab.type("Seconded by", "Cllr. Reed")
    tab.click("Save the amendment")
    line = town.tally().lines[3]
    expect line.change.passage == green and line.is_carried()
    expect line.movers?.seconder == "Cllr. Reed"
  })
}

test "the words to insert follow the choice until the clerk types her own" {
  set_time_limit(120s)
  is_from_the_floor = each(true, false)
  play(() => {
    town = if is_from_the_floor { voting_town() } else { disputing_town() }
    tab = town.clerk.open_tab(
      "/minutes/{town.id}/{if is_from_the_floor { "votes" } else { "review" }}"
    )
    tab.click(if is_from_the_floor { "Add from the floor" } else { "Settle the next passage" })
    choose(tab, ["Nobody", "hurt."])
    expect tab.value("Words to insert") == "Nobody was hurt."
    expect tab.count(css("dialog form .redline")) == 0

    tab.type("Words to insert", "All were well.")
    choose(tab, ["vicar"])
    expect tab.value("Words to insert") == "All were well."
    expect tab.texts(css("dialog form :is(del, ins)")) == ["vicar", "All were well."]
  })
}

test "a correction keeps its wording when other words are chosen, and that isn't typing" {
  set_time_limit(120s)
  play(() => {
    town = common_town()
    (saved, tab) = (town.tally(), votes_tab(town))
    tab.click("Correct amendment F1")
    for word in ["vicar", "chased"] {
      expect tab.value("Words to insert") == "common."
      choose(tab, [word])
    }

    expect tab.value("Words to insert") == "common." and chosen(tab) == "chased the vicar"
    tab.press("escape")
    expect tab.count(css("dialog")) == 0 and town.tally() == saved
  })
}

test "a correction far down long minutes opens with its words in view" {
  set_time_limit(120s)
  play(() => {
    text =
      "1. Geese" + "\nSix geese chased the vicar across the green. Nobody was hurt.".repeat(250)
    town = town_of([], Manuscript { ..geese_minutes(), text })
    town.issue()
    go_to(march(4))
    town.move(Passage { ..green, paragraph: 230 }, motion("common."))
    tab = votes_tab(town)
    tab.click("Correct amendment F1")
    expect tab.texts(css("dialog [aria-label='Item 1.230'] .chosen")) == ["green."]
    expect chosen(tab) == "green."
    (word, frame) =
      (tab.bounding_box(css("dialog .chosen")), tab.bounding_box(css("dialog .draft")))
    expect frame.y <= word.y and word.y + word.height <= frame.y + frame.height
  })
}

test "the words that Settle opens on, or that a request's wording chose, aren't a first tap" {
  set_time_limit(120s)
  play(() => {
    town = disputing_town()
    town.decline(["bo"], "They were geese.")
    tab = town.clerk.open_tab("/minutes/{town.id}/review")
    tab.click("Settle the next passage")
    expect chosen(tab) == "Six"
    choose(tab, ["chased", "vicar"])
    expect chosen(tab) == "chased the vicar"

    tab.click("Use ann’s wording")
    expect chosen(tab) == "Six"
    choose(tab, ["Nobody", "hurt."])
    expect chosen(tab) == "Nobody was hurt."
  })
}

// The ways that a form comes to have "Six" chosen, with no tap of hers waiting for its second.
type Way =
  | correcting
  | settling
  | clicked_on_the_page
  | dragged_on_the_page
  | used_after_a_tap
  | used_after_a_drag
  | used_again
  | just_recommended

fn offer_six(tab: BrowserTab, way: Way) {
  if tab.is_visible(css("dialog")) {
    tab.click(if way is :correcting { "Cancel" } else { "Close" })
  }

  if tab.is_visible("Discard it") { tab.click("Discard it") }
  match way {
    :correcting => return tab.click("Correct amendment F1")
    :clicked_on_the_page => tab.click(on_paper("Six"))
    :dragged_on_the_page => tab.double_click(on_paper("Six"))
    else => tab.click("Settle “Six geese chased…”")
  }

  match way {
    :clicked_on_the_page | :dragged_on_the_page => tab.click("Correct or annotate")
    :used_after_a_tap | :used_after_a_drag => {
      if way is :used_after_a_tap {
        choose(tab, ["Six"])
      } else {
        tab.double_click(in_form("vicar"))
      }

      tab.click("Use ann’s wording")
    }
    :used_again => {
      choose(tab, ["vicar"])
      tab.click("Use again")
    }
    :just_recommended => {
      choose(tab, ["Nobody", "hurt.", "Six"])
      tab.click("ann")
      tab.type("Words to insert", "Eight")
      tab.click("Recommend as your own correction")
    }
    else => {}
  }
}

test "however a form came by its words, one tap chooses a word and the next all between" {
  set_time_limit(5m)
  way = each(Way.all)
  play(() => {
    town = if way is :correcting { voting_town() } else { disputing_town() }
    if way is :correcting {
      town.move(six, motion("Eight"))
    } else {
      town.decline(["bo"], "They were geese.")
      town.recommend([], six, "Eight")
    }

    screen = if way is :correcting { "votes" } else { "review" }
    tab = town.clerk.open_tab("/minutes/{town.id}/{screen}")
    for (first, second, between) in [
      ("Six", "chased", "Six geese chased"),
      ("geese", "Six", "Six geese"),
      ("vicar", "chased", "chased the vicar"),
    ] {
      offer_six(tab, way)
      expect chosen(tab) == "Six"
      tab.tap(in_form(first))
      expect chosen(tab) == first
      tab.tap(in_form(second))
      expect chosen(tab) == between
    }
  })
}

test "the arrows move on from the words that a form opened on, and a tap takes in the rest" {
  play(() => {
    tab = votes_tab(common_town())
    tab.click("Correct amendment F1")
    tab.press_in("Item 2.1", "shift+right")
    expect chosen(tab) == "green. Nobody"
    tab.press("right")
    choose(tab, ["hurt."])
    expect chosen(tab) == "was hurt."
  })
}

test "a finger that just misses a word still chooses it" {
  play(() => {
    tab = test_tabs.open_blank_tab()
    tab.add_touch_screen()
    tab.visit("/minutes/{common_town().id}/votes")
    sign_in_by_form(tab, "admin", "a-password")
    tab.click("Correct amendment F1")
    (word, paragraph) = (tab.bounding_box(in_form("vicar")), tab.bounding_box("Item 2.1"))
    below = word.y + word.height + 1.0
    tab.finger_down("Item 2.1", word.x + word.width / 2.0 - paragraph.x, below - paragraph.y)
    tab.finger_up()
    expect chosen(tab) == "vicar"
  })
}
