// Tapping the first word and the last, in forms that come with words already chosen.
import test_tabs { BrowserTab, css }
import server/scenarios
import ../share/paragraphs { Passage }
import ./floor_pages { votes_tab }
import ./main { play }
import ./scenes { Town, disputing_town, motion, voting_town }

with scenarios, test_tabs

const green = Passage { paragraph: 3, start: 7, end: 8 }

fn tap(tab: BrowserTab, word: Str) { tab.click(css("dialog p .word", text: word)) }
fn chosen(tab: BrowserTab) -> Text { tab.texts(css("dialog .word.chosen")).join(" ") }

// F1 is "common." for "green.", and has carried.
fn common_town() -> Town {
  town = voting_town()
  town.move(green, motion("common."))
  town.mark(3, :carried)
  town
}

test "a floor amendment is corrected to the words from the first tap to the second" {
  set_time_limit(120s)
  (first, second, struck) =
    each(("vicar", "chased", "chased the vicar"), ("green.", "across", "across the green."))
  play(() => {
    tab = votes_tab(common_town())
    tab.click("Correct amendment F1")
    tap(tab, first)
    expect chosen(tab) == first
    tap(tab, second)
    tab.click("Save the amendment")
    expect tab.texts(css(".floor .strike")) == ["“{struck}”"]
  })
}

test "with no taps, a corrected amendment keeps its words and its result" {
  set_time_limit(120s)
  play(() => {
    town = common_town()
    tab = votes_tab(town)
    tab.click("Correct amendment F1")
    tab.type("Seconded by", "Cllr. Reed")
    tab.click("Save the amendment")
    line = town.tally().lines[3]
    expect line.change.passage == green and line.is_carried()
    expect line.movers?.seconder == "Cllr. Reed"
  })
}

test "the words that Settle opens on, or that a request's wording chose, aren't a first tap" {
  set_time_limit(120s)
  play(() => {
    town = disputing_town()
    town.decline(["bo"], "They were geese.")
    tab = town.clerk.open_tab("/minutes/{town.id}/review")
    tab.click("Settle the next passage")
    expect chosen(tab) == "Six"
    for word in ["chased", "vicar"] { tap(tab, word) }
    expect chosen(tab) == "chased the vicar"

    tab.click("Use ann’s wording")
    expect chosen(tab) == "Six"
    for word in ["Nobody", "hurt."] { tap(tab, word) }
    expect chosen(tab) == "Nobody was hurt."
  })
}
