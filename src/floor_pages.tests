// Floor amendments as the pages show them.
import test_tabs { css, open_tab }
import server/scenarios
import ./main { play }
import ./night { approved_town }

with scenarios, test_tabs

// ## After approval

test "the sheet's page gives each count and the amendments from the floor, on paper too" {
  play(() => {
    tab = open_tab("/minutes/{approved_town().id}/sheet")
    for is_printing in [false, true] {
      tab.set_printing(is_printing)
      expect tab.is_visible("Moved from the floor")
      expect tab.texts(css(".floor :is(h3, .badge, .movers, .strike, .insert, .rivals, .count)"))
        == [
          "F1 Item 2.1: The geese",
          "Carried",
          "Moved by Cllr. Pike, seconded by Cllr. Moss",
          "“Six geese”",
          "“Two swans”",
          "Cannot carry with amendment 1, as they touch the same words.",
          "Carried: 4 for, 3 against, 0 abstaining.",
          "F2 Item 2.1: The geese",
          "Carried",
          "Moved by Cllr. Moss, seconded by Cllr. Pike",
          "“chased”",
          "“followed”",
          "Carried on the chair’s casting vote: 3 for, 3 against, 1 abstaining.",
        ]
      expect tab.texts(css(".paper > .amendment :is(.numeral, .badge, .count)"))
        == ["1", "Lost", "Lost: 2 for, 5 against, 0 abstaining.", "2", "Carried"]
    }

    expect not ["Ash", "Birch", "Cole"].any(name => tab.received_text().contains(name))
  })
}

test "the approved minutes, their margin and the list of meetings include the floor" {
  play(() => {
    _ = approved_town()
    tab = open_tab("/")
    expect tab.texts(css("tbody td")).last() == "3 of 4"
    tab.click("Full Council")
    expect tab.texts(css("p.entry"))[1..] == [
      "2.1 Two swans followed the vicar across the green.",
      "2.2 The council agreed to buy a gate.",
    ]
    expect tab.is_visible("Approved on 20 January 2027 with 3 amendments, and closed to change.")
    tab.click("Show what was amended")
    expect tab.texts(css(".margin p")) == [
      "Amendment F1",
      "Six geese Two swans",
      "Amendment F2",
      "chased followed",
      "Amendment 2",
      "fence. gate.",
    ]
  })
}
