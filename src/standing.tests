// What a resident reads about the amendments that came of their request.
import test_tabs { css, open_tab }
import server/scenarios { TestClient }
import ../share/paragraphs { Passage }
import ../share/votes { Outcome }
import ./main { play }
import ./meeting { Manuscript }
import ./page_steps { on_paper }
import ./requests
import ./scenes { Town, asking, geese_minutes, go_to, march, six, six_geese, town_of }
import ./towns { approved_town, settled_town }

with scenarios, test_tabs

const your_wording = "The clerk recommended your wording as amendment 1."
const different_wording = "The clerk recommended a different wording as amendment 1."
const other_words = "The clerk recommended a change to other words as amendment 1. It doesn't change the words that you chose."

fn expect_answer(town: Town, resident: TestClient, expected: [Str]) {
  tab = resident.open_tab("/requests")
  expect tab.texts(css(".answer > *")).join(" | ") == expected.join(" | ")
  tab.visit("/minutes/{town.id}")
  expect tab.texts(css(".margin .answer > *")).join(" | ") == expected.join(" | ")
  tab.close()
}

test "an answer to the same words in another sentence isn't the resident's wording" {
  set_time_limit(120s)
  play(() => {
    text = "1. Motions\nThe motion was put. It was carried. The second was put. It was carried."
    town = town_of(["ann", "bo", "cy"], Manuscript { ..geese_minutes(), text })
    second = Passage { paragraph: 1, start: 13, end: 14 }
    town.ann().send(asking(town.id, Passage { paragraph: 1, start: 6, end: 7 }, "lost."))
    town.bo().send(asking(town.id, second, "lost."))
    town.cy().send(asking(town.id, second, "withdrawn."))
    town.recommend(["ann", "bo", "cy"], second, "lost.")
    town.issue()

    for badge in ["Going to a vote", "Carried"] {
      if badge == "Carried" {
        go_to(march(4))
        town.approve([:carried])
      }

      struck = "carried. lost. (2nd appearance)"
      expect_answer(town, town.ann(), [badge, other_words, struck])
      expect_answer(town, town.bo(), [badge, your_wording])
      expect_answer(town, town.cy(), [badge, different_wording, struck])
    }
  })
}

test "an answer is the resident's wording, a different one, or a change to other words" {
  set_time_limit(120s)
  (passage, wording, told) = each(
    (six, "Nine", your_wording),
    (six, "Eight", "{different_wording} | Six Eight"),
    (six_geese, "Nine geese", "{different_wording} | Six geese Nine geese"),
    (Passage { paragraph: 3, start: 1, end: 2 }, "swans", "{other_words} | geese swans"),
    (Passage { paragraph: 3, start: 8, end: 9 }, "Somebody", "{other_words} | Nobody Somebody"),
  )

  play(() => {
    town = town_of(["ann"])
    town.ann().send(Server.requests.send(town.id, six, "Nine", :spoke, "I counted twice."))
    town.recommend(["ann"], passage, wording)
    town.issue()
    expect_answer(town, town.ann(), ["Going to a vote", told])

    visitor = open_tab("/minutes/{town.id}", browser: "visitor")
    expect visitor.count(css(".answer, .marked")) == 0
    visitor.visit("/minutes/{town.id}/sheet")
    received = visitor.received_text()
    expect received.contains(wording.cut(' ').0)
    expect received.contains("Nine") == wording.contains("Nine")
    for secret in ["ann@example.com", "I counted twice.", "on_the_sheet"] {
      expect not received.contains(secret)
    }
  })
}

test "a resident sees how the clerk reworded their request, and can't choose more words" {
  play(() => {
    town = settled_town()
    town.issue()
    tab = town.cy().open_tab("/minutes/{town.id}")
    expect tab.texts(css(".answer > *")) == [
      "Going to a vote",
      "The clerk recommended a different wording as amendment 3.",
      "fence. stout gate.",
    ]
    tab.click(on_paper("vicar"))
    expect not tab.is_visible("Propose a correction")
  })
}

test "a resident is shown the floor amendments that carried on their words, even if declined" {
  set_time_limit(120s)
  tie = each(Outcome.carried, Outcome.lost)
  play(() => {
    town = approved_town(tie)
    for address in ["/requests", "/minutes/{town.id}"] {
      expect town.ann().open_tab(address).texts(css(".answer > *")) == [
        "Lost",
        "The clerk recommended your wording as amendment 1.",
        "Amendment F1 was moved from the floor, and carried.",
        "Six geese Two swans",
      ]
      expect town.cy().open_tab(address).texts(css(".answer > *"))
        == ["Carried", "The clerk recommended your wording as amendment 2."]

      var expected: List<Text> = ["Declined", "The tape says chased."]
      if tie is :carried {
        expected.push(
          "Amendment F2 was moved from the floor, and carried with the very wording that you asked for."
        )
        expected.push("chased followed")
      }

      expect town.bo().open_tab(address).texts(css(".answer > *")) == expected
    }
  })
}
