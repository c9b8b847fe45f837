import test_tabs { css, open_tab }
import server/scenarios { wait }
import ./main { play }
import ./scenes { published_by, town_of }
import ./towns { disputing_town, voting_town }

test "a new server tells a visitor that nothing has been published" with scenarios, test_tabs {
  play(() => {
    expect open_tab("/").is_visible("No minutes have been published yet.")
  })
}

test "the first screen tells open drafts from approved minutes" with scenarios, test_tabs {
  play(() => {
    town = voting_town()
    tab = open_tab("/")
    expect tab.texts(css(".cover .badge, .next"))
      == ["Awaiting results", "The sheet for Thursday 4 March has 3 amendments."]

    var next = scenes.geese_minutes()
    next.timetable = Timetable { closes_on: scenes.march(9), vote_on: scenes.march(11) }
    _ = published_by(town.clerk, next)
    town.approve([:carried, :not_put, :carried])
    tab.reload()
    expect tab.texts(css(".cover .badge, .next")) == [
      "Open for corrections",
      "Requests are taken until Tuesday 9 March, for a vote on Thursday 11 March.",
    ]
    expect tab.texts(css("tbody td")) == ["Full Council", "1 March 2027", "4 March 2027", "2 of 3"]
    tab.click("Full Council")
    expect tab.address() == "/minutes/{town.id}/approved"
  })
}

test "the minute book says when no amendment was proposed" with scenarios, test_tabs {
  play(() => {
    town = town_of([])
    town.issue()
    wait(72h)
    town.approve([])
    tab = open_tab("/")
    expect tab.texts(css("thead th")).last() == "Amendments carried"
    expect tab.texts(css("tbody td")).last() == "None proposed"
  })
}

test "the desk gives the clerk her next step" with scenarios, test_tabs {
  play(() => {
    town = disputing_town()
    town.decline(["ann"], "No.")
    expect next_step(town) == ["3 requests", "Review (2 to settle)"]
    town.decline(["bo", "cy"], "No.")
    wait(48h)
    expect next_step(town) == ["3 requests", "Check and issue the sheet"]
    town.issue()
    expect next_step(town) == ["3 requests", "Read the sheet"]
    wait(24h)
    expect next_step(town) == ["3 requests", "Record the votes"]
    town.approve([])
    expect next_step(town).is_empty()
  })
}

fn next_step(town: scenes.Town) -> List<Text> {
  tab = town.clerk.open_tab("/desk")
  shown = tab.texts(css(".next-step > *"))
  tab.close()
  shown
}
