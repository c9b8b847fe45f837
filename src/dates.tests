// The days that the public record gives. Most scenes are about the minutes of 1 December 2026.
import test_tabs { BrowserTab, css, open_tab }
import time { Date }
import server/scenarios { kill, start, wait }
import ./account { signed_in }
import ./main { play }
import ./meeting { Edition, Manuscript, Timetable }
import ./scenes {
  Town, asking, december, december_minutes, geese_minutes, go_to, january, published_by, set_clock,
  six, town_of,
}

with scenarios, test_tabs

// They're published on 8 January.
fn january_town() -> Town {
  go_to(january(8))
  town_of(["ann"], december_minutes())
}

test "a visitor reads which day the draft was published" {
  play(() => {
    town = january_town()
    go_to(january(10))
    expect open_tab("/minutes/{town.id}").texts(css(".dateline"))
      == ["This draft was published on 8 January 2027."]
  })
}

// ## Moving the dates

test "the vote can't be moved to before anyone could read the draft" {
  play(() => {
    town = january_town()
    expect town.move_dates(december(2), december(3)) fails e
      and e.message.contains("8 January 2027")
    town.issue()
    expect town.approve([]) fails e and e.message.contains("hasn't come")
  })
}

test "a move is saved just if it keeps the order, and a refusal gives the day of publication" {
  play(() => {
    town = january_town()
    go_to(january(10))
    november = Date { year: 2026, month: 11, day: 30 }
    days = [november, december(1), january(7), january(8), january(9), january(20)]
    for closes_on in days {
      for vote_on in days {
        was = town.record().timetable
        if january(8) <= closes_on <= vote_on {
          town.move_dates(closes_on, vote_on)
          expect town.record().timetable == Timetable { closes_on, vote_on }
        } else {
          expect town.move_dates(closes_on, vote_on) fails e
            and e.message.contains("8 January 2027")
          expect town.record().timetable == was
        }
      }
    }
  })
}

fn save_dates(town: Town, closes_on: Date, vote_on: Date) -> BrowserTab {
  tab = town.clerk.open_tab("/minutes/{town.id}")
  tab.click("Change dates")
  tab.type("Last day for requests", "{closes_on}")
  tab.type("Day of the vote", "{vote_on}")
  tab.click("Save")
  tab
}

test "the page tells the clerk why a last day before publication is refused, and asks nothing" {
  play(() => {
    town = january_town()
    go_to(january(10))
    expect save_dates(town, january(7), january(20)).is_visible(
      "The last day for requests can't be before publication. The draft was published on 8 January 2027."
    )
    expect town.record().timetable == Timetable { closes_on: january(15), vote_on: january(20) }
  })
}

test "the clerk is asked before a move ends requests at once" {
  play(() => {
    town = january_town()
    go_to(january(10))
    tab = save_dates(town, january(8), january(9))
    expect tab.is_visible("End requests now?")
    tab.click("Keep them open")
    expect town.record().timetable == Timetable { closes_on: january(15), vote_on: january(20) }

    tab.click("Save")
    tab.click("End them")
    expect town.record().timetable == Timetable { closes_on: january(8), vote_on: january(9) }
    expect town.ann().send(asking(town.id, six, "Nine")) fails e and e.message.contains("passed")
  })
}

test "she isn't asked if requests stay open, or have ended already" {
  (today, closes_on, is_issued) = each((10, 10, false), (16, 8, false), (10, 8, true))
  play(() => {
    town = january_town()
    go_to(january(today))
    if is_issued { town.issue() }
    expect save_dates(town, january(closes_on), january(20)).count(css("dialog")) == 0
    expect town.record().timetable.closes_on == january(closes_on)
  })
}

test "the clerk extends the time for requests, but not past the vote" {
  play(() => {
    clerk = signed_in("admin")
    id = published_by(clerk)
    wait(48h)
    tab = clerk.open_tab("/minutes/{id}/issue")
    expect tab.texts(css("hgroup .badge")) == ["With the clerk"]
    tab.click("Change dates")
    tab.type("Last day for requests", "2027-03-05")
    tab.click("Save")
    expect tab.is_visible(
      "The vote can't be before the last day for requests. The draft was published on 1 March 2027."
    )
    tab.type("Day of the vote", "2027-03-08")
    tab.click("Save")
    expect tab.texts(css("hgroup .badge")) == ["Open for corrections"]
  })
}

// ## The sheet's editions

// The first edition is issued on 16 January, and recalled the next day.
fn recalling_town() -> Town {
  town = january_town()
  town.recommend([], six, "Umpteen")
  go_to(january(16))
  town.issue()
  go_to(january(17))
  town.recall()
  town
}

const first_edition = "Edition 1, issued on 16 January 2027, recalled on 17 January 2027"

test "a visitor sees when a recalled edition was out, and none of its wordings" {
  play(() => {
    tab = open_tab("/minutes/{recalling_town().id}/sheet")
    expect tab.texts(css(".editions li")) == [first_edition]
    expect tab.received_text().contains("2027-01-17")
    expect not tab.received_text().contains("Umpteen")
  })
}

test "a sheet says if it was issued after the day of the vote, and every edition stays listed" {
  (day, remark) = each((21, ", after the day of the vote"), (20, ""))
  play(() => {
    town = recalling_town()
    go_to(january(day))
    town.issue()
    go_to(january(22))
    town.approve([:carried])
    kill()
    start([])

    tab = open_tab("/minutes/{town.id}/sheet")
    expect tab.texts(css(".editions li"))
      == [first_edition, "Edition 2, issued on {day} January 2027"]
    for is_printing in [false, true] {
      tab.set_printing(is_printing)
      expect tab.is_visible("This sheet was issued on {day} January 2027{remark}.")
    }
  })
}

test "days are the town's, even when it's still the day before in UTC" {
  play(() => {
    july = Date { year: 2027, month: 7, day: 1 }
    set_clock(july.start_of_day() - 30m)
    timetable = Timetable { closes_on: july, vote_on: july }
    town = town_of([], Manuscript { ..geese_minutes(), timetable })
    town.issue()
    town.recall()
    expect town.record().published_on == july
    expect town.record().editions == [Edition { number: 1, issued_on: july, recalled_on: july }]
  })
}
