// The clerk is warned when something that others will read names a resident who sent a request.
import test_tabs { BrowserTab, css }
import server/scenarios
import ../share/paragraphs { Passage }
import ./account { joined }
import ./main { play }
import ./page_steps { on_paper, type_motion, votes_tab }
import ./scenes { asking, chased, six }
import ./towns { disputing_town, floor_of, namesakes_town, settled_town, town_on }

with scenarios, test_tabs

test "the clerk annotates and corrects other words, and is warned if she names a resident" {
  play(() => {
    town = disputing_town()
    tab = town.clerk.open_tab("/minutes/{town.id}/review")
    tab.click(on_paper("Moss"))
    tab.click("Correct or annotate")
    tab.type("Private note", "Check the register.")
    tab.click("Add note")

    warning = "This wording will be public, and it seems to name ann, who sent a request."
    tab.type("Words to insert", "Ann")
    expect tab.is_visible(warning)
    tab.type("Words to insert", "Mosse")
    expect not tab.is_visible(warning)
    tab.click("Recommend as your own correction")
    expect tab.texts(css(".recommended .redline")) == ["Moss Mosse"]
    expect tab.texts(css(".note-text")) == ["Check the register."]

    tab.click("Open “Cllr. Pike and…”")
    tab.click("Delete the note")
    tab.click("Delete it")
    expect tab.count(css(".note-text")) == 0
  })
}

test "the clerk is warned of a name on the sheet, even if its owner wrote in afterward" {
  play(() => {
    town = settled_town()
    town.recommend([], chased, "chased Di and")
    joined("di").send(asking(town.id, chased, "chased me and"))
    town.decline(["di"], "It's on the sheet already.")
    tab = town.clerk.open_tab("/minutes/{town.id}/issue")
    expect tab.texts(css(".alert.warning"))
      == ["Amendment 3 will be public, and it seems to name di, who sent a request."]
    tab.set_printing(true)
    expect not tab.is_visible(css(".alert.warning"))
  })
}

test "the clerk is warned of a requester's name in any of the three fields, and can save anyway" {
  play(() => {
    town = town_on(20)
    tab = votes_tab(town)
    type_motion(tab, ["Six"], "Eight", "Cllr. Ash", " ")
    expected = "The mover’s name will be public, and it seems to name Ann Ash, who sent a request."
    expect tab.texts(css("dialog .alert.warning")) == [expected]
    tab.click("Save the amendment")
    expect tab.is_visible("Enter a name of up to 100 characters.") and floor_of(town).is_empty()

    tab.type("Words to insert", "Bo’s eight")
    tab.type("Seconded by", "Cllr. Cole")
    expect tab.texts(css("dialog .alert.warning"))[..] == [
      "This wording will be public, and it seems to name Bo Birch, who sent a request.",
      expected,
      "The seconder’s name will be public, and it seems to name Cy Cole, who sent a request.",
    ]

    tab.type("Words to insert", "Nine")
    tab.type("Seconded by", "Cllr. Moss")
    tab.click("Save the amendment")
    expect tab.is_visible("Amendment 1 already has that wording for those words.")

    tab.type("Words to insert", "Eight")
    tab.click("Save the amendment")
    expect floor_of(town) == ["F1 Eight: to come"]
      and tab.texts(css(".alert.warning")) == [expected]
  })
}

// ## In a reason for declining

const reason = "Mrs Ash wrote in to say five."

test "the clerk is warned that a reason would tell Bo about Ann, and can send it anyway" {
  play(() => {
    (town, _) = namesakes_town()
    tab = town.clerk.open_tab("/minutes/{town.id}/review")
    tab.click("Settle the next passage")
    tab.click("Decline")
    tab.type("Your reason", reason)
    warning = "will be read by another resident, and it seems to name Ann Ash, who sent a request."
    expect tab.texts(css(".alert.warning")) == ["This reason {warning}"]

    tab.click("Decline 2 requests")
    tab.click("Preview the sheet")
    expect tab.texts(css(".alert.warning")) == ["Your reason “{reason}” (Item 2.1) {warning}"]
    tab.click("Issue the sheet")
    tab.click("Issue it")
    expect town.bo().open_tab("/requests").is_visible(reason)
  })
}

test "a reason warns of each requester that it names, unless it answers only their own requests" {
  set_time_limit(5m)

  // The requests are Ann's, Ann's again, Bo's and, if she has written in, the other Ann's.
  (ticked, has_namesake, text, named) = each(
    ("1", false, reason, ""),
    ("12", false, reason, ""),
    ("3", false, reason, "Ann Ash"),
    ("13", false, reason, "Ann Ash"),
    ("1", true, reason, "Ann Ash"),
    ("14", true, reason, "Ann Ash"),
    ("12", false, "ANN and Mr Birch differ.", "Bo Birch"),
    ("3", false, "ANN and Mr Birch differ.", "Ann Ash"),
    ("123", false, "ANN and Mr Birch differ.", "Ann Ash and Bo Birch"),
    ("123", false, "The tape says six.", ""),
  )

  play(() => {
    (town, namesake) = namesakes_town()
    town.ann().send(asking(town.id, Passage { paragraph: 3, start: 1, end: 2 }, "swans", :spoke))
    if has_namesake { namesake.send(asking(town.id, six, "Nine", :secondhand)) }
    tab = town.clerk.open_tab("/minutes/{town.id}/review")
    tab.click("Settle the next passage")
    for card in 1..=tab.count(css(".memory-card")) {
      if not ticked.contains("{card}") { tab.click(css(".memory-card:nth-child({card}) input")) }
    }

    tab.click("Decline")
    tab.type("Your reason", text)
    expected: List<Text> = if named == "" { [] } else { ["{named}, who sent a request."] }
    expect warned_of(tab) == expected
    tab.click(css("dialog .primary"))
    tab.visit("/minutes/{town.id}/issue")
    expect warned_of(tab) == expected
  })
}

fn warned_of(tab: BrowserTab) -> List<Text> {
  tab.texts(css(".alert.warning")).map(it => Text(it.cut_text("seems to name ").1 else it))
}
