import calls { Seen }
import server/access_test { Customer }
import server/scenarios { TestClient, anonymous }
import server/two_worlds
import ./account { joined, signed_in }
import ./main { play }
import ./meeting { Timetable }
import ./people { invited }
import ./scenes { Town, asking, chased, fence, geese_minutes, march, motion, published_by, six }
import ./settling
import ./voting

// This fails if a user can see or change what's another's, or use what's only for staff. It finds
// each export by itself. What's meant for everyone is listed here.
test "each route keeps users apart" with scenarios {
  set_time_limit(5m)
  access_test.run(play, set_up_users, [
    :shared("/_calls/account/join"),
    :shared("/_calls/reset/*"),
    :shared("/_calls/minutes/*"),

    // Any resident may ask about any published minutes.
    :shared_input("POST /_calls/requests/mine_on", "meeting_id"),
    :shared_input("POST /_calls/requests/send", "meeting_id"),
  ])
}

// The test above lets a `:shared` route send anything. This one plays a scene twice, changing only
// a secret, and fails if any route then sends an outsider something different.
// secrecy.tests has more like it.
test "only staff can tell what a member's email address is" with scenarios {
  set_time_limit(5m)
  two_worlds.run(play, worlds => {
    (admin, (bo, _)) = (signed_in("admin"), invited("bo"))
    _ = worlds.secretly_either(
      owner: admin,
      outsiders: [bo, anonymous()],
      () => admin.post_call(Server.people.invite("Ann", "ann@example.com", :resident)),
      () => admin.post_call(Server.people.invite("Ann", "amy@example.com", :resident)),
    )
    scenes.try_entries("nowhere", [bo, anonymous()])
    scenes.try_out_dates("nowhere", [bo, anonymous()])
  })
}

// List what a lower role may use after `except`, so that a route that's added later is refused too.
const only_for_admins = """
  /_calls/people/* except /_calls/people/list /_calls/people/invite /_calls/people/withdraw
  /_calls/people/set_disabled
  """

// This is called for each of two users, on one server. If the test can't make an export work, it
// prints a line to add here, and a release waits for that.
fn set_up_users(name: Str) -> Customer {
  (user, signed_out, admin) = (joined(name), joined("old-{name}"), signed_in("admin"))
  expect signed_out.post("/_calls/sign_out", "").status() == 204
  ((clerk, _), (leaver, leaver_id)) =
    (invited("clerk-{name}", :clerk), invited("left-{name}", :clerk))
  hold_meetings(admin, user, name)
  Customer {
    people: [user],
    staff: [copy admin, copy clerk],  // They may see every user's data.
    staff_only: [
      "/_calls/people/*", "/_calls/drafting/*", "/_calls/review/*", "/_calls/settling/*",
      "/_calls/sheets/*", "/_calls/samples/*", "/_calls/approval/*", "/_calls/voting/*",
      "/_calls/moving/*",
    ],
    refused: [(signed_out, "/_calls/account/profile"), (clerk, only_for_admins)],
    leavers: [(leaver, admin.new_call(Server.people.set_disabled(leaver_id, true)))],
  }
}

// The test can't make up the clerk's calls by itself, so this sends one of each.
fn hold_meetings(clerk: TestClient, resident: TestClient, name: Str) {
  var manuscript = geese_minutes()
  manuscript.timetable = Timetable { closes_on: march(1), vote_on: march(1) }
  id = published_by(clerk, manuscript)
  town = Town { id, clerk }
  for passage in [six, chased] { resident.send(asking(id, passage, "says {name}")) }

  town.recommend([name], six, "Nine")
  clerk.send(Server.settling.reopen(id, Seen.of(town.margin().memories[0])))
  clerk.send(Server.settling.take_back(id, Seen.of(town.margin().recommended[0])))
  town.decline([name], "No, {name}.")
  town.recommend([], fence, "wall.")
  town.issue()
  town.recall()
  town.issue()
  town.mark(0, :lost)
  clerk.send(Server.voting.clear(id, Seen.of(town.tally().lines[0])))
  town.move(chased, motion("met"))
  town.move(chased, motion("saw"))
  clerk.send(town.correcting(1, chased, motion("greeted")))
  clerk.send(town.removing(2))
  clerk.send(town.carrying_rest())
  town.approve([:carried, :lost])

  // This one stays open, with a request that can still be withdrawn.
  resident.send(asking(published_by(clerk), fence, "gate, says {name}."))
}
