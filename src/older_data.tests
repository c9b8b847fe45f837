// Minutes that an early release saved, with no days, counts or floor amendments, still open.
import test_tabs { css, open_tab }
import time { Date }
import server/private_rows { Private }
import server/rules
import server/saved_state
import server/scenarios { kill, main_host, start }
import server/store
import ../share/amending { Change }
import ../share/manuscript { paragraphs_of }
import ../share/paragraphs { Paragraph }
import ../share/votes { Outcome }
import ./access
import ./account { signed_in }
import ./correction { Recommendation }
import ./main { play }
import ./meeting { Manuscript, Occasion, Timetable }
import ./scenes {
  Town, chased, december, december_minutes, geese_minutes, go_to, january, march, motion, six,
}

with scenarios, test_tabs

data OldVote { change: Change, outcome: Outcome }
type OldStage = in_review | issued(List<Change>) | approved(List<OldVote>)

data OldMeeting {
  occasion: Occasion,
  timetable: Timetable,
  draft: List<Paragraph>,
  stage: OldStage = :in_review,
  editions: Int = 0,
}

type OldState {
  meetings: store.Table<Text, OldMeeting> = store.Table(),
  recommendations: store.Table<(Text, Text), Private<Recommendation>> = store.Table(),
}

OldState is store.Tables

OldState is saved_state.Stored {
  fn rules(_before: OldState, _after: OldState, edit _tx: saved_state.Tx) {}
}

// Starts the server again on such data, in which these minutes have had one sheet.
fn older_town(manuscript: Manuscript, stage: OldStage) -> Town {
  kill()
  Manuscript { occasion, timetable, text } = manuscript
  meeting = OldMeeting { occasion, timetable, draft: paragraphs_of(text), stage, editions: 1 }
  wordings: List<Change> = match stage {
    :in_review => []
    :issued(changes) => changes
    :approved(votes) => votes.map(it => it.change)
  }

  main_host().run_function(() => {
    database = saved_state.Database<OldState>.new()
    with saved_state.Store = database.open_in("older") {
      database.change(rules.no_caller(), (db, _) => {
        db.meetings.insert("geese", meeting)
        for at, change in wordings {
          row = access.for_the_clerk(Recommendation { change })
          db.recommendations.insert(("geese", "{at}"), row)
        }
      })

      database.close()
    }
  })

  start(["DATA=older"])
  Town { id: "geese", clerk: signed_in("admin") }
}

// ## With no counts or floor amendments

const nine = Change { passage: six, insert: ["Nine"] }

fn due_today() -> Manuscript {
  Manuscript { ..geese_minutes(), timetable: Timetable { closes_on: march(1), vote_on: march(1) } }
}

test "older approved minutes open as before, with no counts" {
  play(() => {
    town = older_town(due_today(), :approved([OldVote { change: nine, outcome: :carried }]))
    tab = open_tab("/minutes/{town.id}/sheet")
    expect tab.texts(css(".amendment .badge")) == ["Carried"]
      and tab.count(css(".count, .floor")) == 0
    tab.click("Approved minutes")
    expect tab.texts(css("p.entry"))[1].starts_with("2.1 Nine geese chased")
  })
}

test "a sheet that was already out takes results and floor amendments" {
  play(() => {
    town = older_town(due_today(), :issued([nine]))
    town.move(chased, motion("met"))
    town.approve([:carried, :carried])
    expect town.record().approval?.text[3].words[..3].join(" ") == "Nine geese met"
  })
}

// ## With no days

test "older minutes open with no days, and gain only those of what happens next" {
  play(() => {
    go_to(january(17))
    town = older_town(december_minutes(), :issued([]))
    tab = open_tab("/minutes/{town.id}")
    expect tab.count(css(".entry")) == 5 and tab.count(css(".dateline")) == 0
    tab.click("Amendment sheet")
    expect tab.is_visible(css(".preamble")) and tab.count(css(".dateline")) == 0
    expect tab.texts(css(".editions li")) == ["Edition 1"]

    town.recall()
    go_to(january(18))
    town.issue()
    tab.reload()
    expect tab.texts(css(".editions li"))
      == ["Edition 1, recalled on 17 January 2027", "Edition 2, issued on 18 January 2027"]
    expect town.record().published_on is none
  })
}

test "with no day of publication, the dates can go back as far as the meeting" {
  play(() => {
    go_to(january(17))
    town = older_town(december_minutes(), :issued([]))
    expect town.move_dates(Date { year: 2026, month: 11, day: 30 }, december(3)) fails e
      and e.message == "The last day for requests can't be before the meeting."
    town.move_dates(december(1), december(3))
    expect town.record().timetable == Timetable { closes_on: december(1), vote_on: december(3) }
  })
}
