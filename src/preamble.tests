// What the amendment sheet says above its amendments.
import test_tabs { BrowserTab, css, open_tab }
import server/scenarios
import ./main { play }
import ./scenes { Town, fence, go_to, hands, march, six }
import ./towns { disputing_town }

with scenarios, test_tabs

const puts_forward = "The clerk puts forward these amendments to the draft minutes."

// It's read on the screen, and then as it's printed.
fn expect_preamble(tab: BrowserTab, sentence: Str) {
  for is_printing in [false, true] {
    tab.set_printing(is_printing)
    expect tab.texts(css(".preamble")) == ["For the meeting of 4 March 2027. {sentence}"]
    expect not tab.screen().contains("separately")
  }

  tab.set_printing(false)
}

fn town_with_two_amendments() -> Town {
  town = disputing_town()
  town.recommend(["ann", "bo"], six, "Nine")
  town.recommend(["cy"], fence, "gate.")
  town
}

test "the sheet doesn't say that amendments which were carried together were taken separately" {
  set_time_limit(120s)
  play(() => {
    town = town_with_two_amendments()
    town.issue()
    go_to(march(4))
    town.clerk.send(town.carrying_rest(hands(6, 0, 1)))
    town.approve([])

    tab = open_tab("/minutes/{town.id}/sheet", browser: "visitor")
    expect_preamble(tab, puts_forward)
    expect tab.texts(css(".editions li")) == ["Edition 1, issued on 1 March 2027"]
    expect tab.texts(css(".amendment .count"))
      == List.filled(2, Text("Carried: 6 for, 0 against, 1 abstaining."))
  })
}

test "a sheet says the same from its preview to its approval, however the council votes" {
  set_time_limit(120s)
  voting = each("one by one", "one and then the rest", "all together", "on nothing")
  play(() => {
    town = if voting == "on nothing" { disputing_town() } else { town_with_two_amendments() }
    var sentence = Text(puts_forward)
    if voting == "on nothing" {
      town.decline(["ann", "bo", "cy"], "The tape agrees with the draft.")
      sentence = "The clerk recommends that the minutes be approved as drafted."
    }

    clerk = town.clerk.open_tab("/minutes/{town.id}/issue")
    expect_preamble(clerk, sentence)
    town.issue()
    visitor = open_tab("/minutes/{town.id}/sheet", browser: "visitor")
    expect_preamble(visitor, sentence)

    go_to(march(4))
    scenarios.wait(2s)  // A query that open pages follow may have a `now` that's a second old.
    if voting is "one by one" | "one and then the rest" { town.mark(0, :lost) }
    if voting == "one by one" { town.mark(1, :carried) }
    if voting is "one and then the rest" | "all together" { town.clerk.send(town.carrying_rest()) }
    clerk.visit("/minutes/{town.id}/votes")
    expect_preamble(clerk, sentence)
    town.approve([])
    visitor.reload()
    expect_preamble(visitor, sentence)
  })
}
