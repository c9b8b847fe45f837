// Minutes that were saved before there were counts or floor amendments.
import test_tabs { css, open_tab }
import server/private_rows { Private }
import server/rules
import server/saved_state
import server/scenarios { kill, main_host, start }
import server/store
import ../share/amending { Change }
import ../share/manuscript { paragraphs_of }
import ../share/paragraphs { Paragraph }
import ../share/votes { Outcome }
import ./access
import ./account { signed_in }
import ./correction { Recommendation }
import ./main { play }
import ./meeting { Occasion, Timetable }
import ./scenes { Town, chased, geese_minutes, march, motion, six }

with scenarios, test_tabs

data OldVote { change: Change, outcome: Outcome }
type OldStage = in_review | issued(List<Change>) | approved(List<OldVote>)

data OldMeeting {
  occasion: Occasion,
  timetable: Timetable,
  draft: List<Paragraph>,
  stage: OldStage = :in_review,
  editions: Int = 0,
}

type OldState {
  meetings: store.Table<Text, OldMeeting> = store.Table(),
  recommendations: store.Table<(Text, Text), Private<Recommendation>> = store.Table(),
}

OldState is store.Tables

OldState is saved_state.Stored {
  fn rules(_before: OldState, _after: OldState, edit _tx: saved_state.Tx) {}
}

const nine = Change { passage: six, insert: ["Nine"] }

// Starts the server again on such data, in which "Nine" is on the sheet for today's vote.
fn start_on(stage: OldStage) {
  kill()
  manuscript = geese_minutes()
  meeting = OldMeeting {
    occasion: manuscript.occasion,
    timetable: Timetable { closes_on: march(1), vote_on: march(1) },
    draft: paragraphs_of(manuscript.text),
    stage,
    editions: 1,
  }

  main_host().run_function(() => {
    database = saved_state.Database<OldState>.new()
    with saved_state.Store = database.open_in("older") {
      database.change(rules.no_caller(), (db, _) => {
        db.meetings.insert("geese", meeting)
        db.recommendations.insert(("geese", "1"), access.for_the_clerk(Recommendation {
          change: nine,
        }))
      })

      database.close()
    }
  })

  start(["DATA=older"])
}

test "older approved minutes open as before, with no counts" {
  play(() => {
    start_on(:approved([OldVote { change: nine, outcome: :carried }]))
    tab = open_tab("/minutes/geese/sheet")
    expect tab.texts(css(".amendment .badge")) == ["Carried"]
      and tab.count(css(".count, .floor")) == 0
    tab.click("Approved minutes")
    expect tab.texts(css("p.entry"))[1].starts_with("2.1 Nine geese chased")
  })
}

test "a sheet that was already out takes results and floor amendments" {
  play(() => {
    start_on(:issued([nine]))
    town = Town { id: "geese", clerk: signed_in("admin") }
    town.move(chased, motion("met"))
    town.approve([:carried, :carried])
    expect town.record().approval?.text[3].words[..3].join(" ") == "Nine geese met"
  })
}
