import test_tabs { css }
import server/scenarios
import ./account { signed_in }
import ./main { play }
import ./minutes
import ./scenes { march }

test "the clerk loads the samples once, and finds five memories of one sentence"
    with scenarios, test_tabs {
  play(() => {
    clerk = signed_in("admin")
    tab = clerk.open_tab("/")
    tab.click("Go to your desk")
    tab.click("Load the sample meetings")
    tab.click("Load them")
    expect tab.texts(css(".next-step > *"))
      == ["4 requests", "Record the votes", "9 requests", "Review (7 to settle)"]
    expect not tab.is_visible("Load the sample meetings")
    expect clerk.send(Server.samples.load()) fails e and e.message.contains("only be loaded before")

    tab.visit("/minutes/sample-clock/review")
    expect tab.texts(css(".margin .eyebrow")).filter(it => it.contains("memor"))
      == ["One memory", "One memory", "5 memories", "One memory", "One memory"]
    expect clerk.send(Server.minutes.list()).map(it => it.id)
      == ["sample-clock", "sample-marrow", "sample-goose", "sample-biscuits"]
  })
}

test "the samples' days are in order and have passed, on whichever day they're loaded"
    with scenarios {
  days_since_monday = each(0, 6)
  play(() => {
    scenarios.move_clock(24h * days_since_monday)
    clerk = signed_in("admin")
    clerk.send(Server.samples.load())
    for summary in clerk.send(Server.minutes.list()) {
      record = clerk.send(Server.minutes.record(summary.id))
      Timetable { closes_on, vote_on } = record.timetable
      expect record.published_on is some(day)
        and record.occasion.held_on < day < closes_on
        and day < march(1)
      expect record.editions.size == if record.sheet is none { 0 } else { 1 }
      for edition in record.editions {
        expect edition.issued_on is some(day) and closes_on < day < vote_on and day < march(1)
      }
    }
  })
}

test "the goose's minutes were amended from the floor, on the chair's casting vote"
    with scenarios, test_tabs {
  play(() => {
    clerk = signed_in("admin")
    clerk.send(Server.samples.load())
    tab = clerk.open_tab("/minutes/sample-goose/sheet")
    expect tab.count(css(".count")) == 4
    expect tab.has_text(
      css(".floor"),
      "Carried on the chair’s casting vote: 3 for, 3 against, 1 abstaining.",
    )
    tab.click("Approved minutes")
    expect tab.screen()
      .contains("had exchanged frank views with the postman after being trodden on.")
  })
}

test "every screen fits a phone" with scenarios, test_tabs {
  set_time_limit(120s)
  play(() => {
    clerk = signed_in("admin")
    clerk.send(Server.samples.load())
    tab = clerk.open_tab("/")
    tab.resize(360, 740)
    papers = [
      "clock", "clock/review", "clock/issue", "marrow/votes", "goose/sheet", "goose/approved",
    ]
    for address in papers.map(it => "/minutes/sample-{it}") + ["/", "/desk", "/desk/new"] {
      tab.visit(address)
      expect not tab.overflows_horizontally(css("html"))
    }
  })
}
