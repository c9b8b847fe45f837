// Each of these plays a scene twice, changing only a secret, and fails if any route then sends an
// outsider something different.
import calls { Edit, Seen }
import server/scenarios { Reply, TestClient, anonymous, checkpoint, wait }
import server/two_worlds
import ../share/tally { Tally }
import ./account { joined, mailed_code, signed_in }
import ./approval
import ./drafting
import ./main { play }
import ./meeting { Timetable }
import ./minutes
import ./reset
import ./samples
import ./scenes {
  Town, asking, chased, fence, geese_minutes, hands, march, motion, published_by, six, try_entries,
  try_out_dates,
}
import ./settling
import ./towns { disputing_town, settled_town, voting_town }

with scenarios

// two_worlds can't make up these calls, so each outsider sends them in the scene.
fn pry(id: Str, outsiders: [TestClient]) {
  record = anonymous().send(Server.minutes.record(id))
  approving = Server.approval.approve(id, Seen.of(Tally { edition: 1, lines: [] }))
  later = Edit.of(record.timetable, Timetable { closes_on: march(8), vote_on: march(9) })
  for outsider in outsiders {
    expect outsider.post_call(approving).status() is 401 | 403
    expect outsider.post_call(Server.drafting.reschedule(id, later)).status() is 401 | 403
    expect outsider.post_call(Server.samples.load()).status() is 401 | 403
  }

  try_out_dates(id, outsiders)
  try_entries(id, outsiders)
  reset_passwords(outsiders)
}

// A reset signs its account out everywhere, so each outsider has a spare one for it.
fn reset_passwords(outsiders: [TestClient]) {
  for at, outsider in outsiders {
    spare = "spare{at}"
    _ = joined(spare)
    since = checkpoint()
    outsider.send(Server.reset.send_link("{spare}@example.com"))
    outsider.send(Server.reset.set_password(mailed_code(spare, since), "another-password"))
  }
}

test "nobody else can tell what a resident has asked" {
  set_time_limit(5m)
  two_worlds.run(play, worlds => {
    (clerk, ann, bo) = (signed_in("admin"), joined("ann"), joined("bo"))
    id = published_by(clerk)
    _ = worlds.secretly_either(
      owner: ann,
      outsiders: [bo, anonymous()],
      () => ann.post_call(asking(id, six, "Nine", :spoke)),
      () => ann.post_call(asking(id, fence, "gate.", :secondhand)),
    )
    bo.send(asking(id, six, "Nine"))
    pry(id, [bo, anonymous()])
  })
}

test "the sheet doesn't tell who asked for an amendment" {
  set_time_limit(5m)
  two_worlds.run(play, worlds => {
    town = settled_town()
    _ = worlds.secretly_either(
      owner: town.clerk,
      outsiders: [town.cy(), anonymous()],
      () => town.ann().post_call(asking(town.id, fence, "wall.")),
      () => town.bo().post_call(asking(town.id, fence, "wall.")),
    )
    waiting = town.margin().memories.filter(it => it.ruling is none).map(it => it.id)
    town.clerk.send(Server.settling.recommend(town.id, waiting, fence, "wall."))
    town.issue()
    pry(town.id, [town.cy(), anonymous()])
  })
}

test "nobody else can tell which of two addresses a request came from" {
  set_time_limit(5m)
  two_worlds.run(play, worlds => {
    (clerk, bo) = (signed_in("admin"), joined("bo"))
    (ann, other) = (joined("ann", called: "Ann Ash"), joined("other", called: "Ann Ash"))
    town = Town { id: published_by(clerk), clerk }
    _ = worlds.secretly_either(
      owner: clerk,
      outsiders: [bo, anonymous()],
      () => ann.post_call(asking(town.id, six, "Nine")),
      () => other.post_call(asking(town.id, six, "Nine")),
    )
    bo.send(asking(town.id, six, "Nine"))
    town.recommend(["Ann Ash", "bo"], six, "Nine")
    town.issue()
    pry(town.id, [bo, anonymous()])
  })
}

test "the order of rival wordings doesn't tell which one the speaker asked for" {
  set_time_limit(5m)
  two_worlds.run(play, worlds => {
    town = settled_town()
    _ = worlds.secretly_either(
      owner: town.clerk,
      outsiders: [town.cy(), anonymous()],
      () => dispute_the_fence(town, "wall.", "hedge."),
      () => dispute_the_fence(town, "hedge.", "wall."),
    )

    // The clerk works down her margin, where whoever spoke comes first.
    for memory in town.margin().memories.filter(it => it.ruling is none) {
      wording = memory.change.insert.join(" ")
      town.clerk.send(Server.settling.recommend(town.id, [memory.id], fence, wording))
    }

    town.issue()
    pry(town.id, [town.cy(), anonymous()])
  })
}

fn dispute_the_fence(town: Town, speakers_wording: Str, listeners_wording: Str) -> Reply {
  town.ann().send(asking(town.id, fence, speakers_wording, :spoke))
  town.bo().post_call(asking(town.id, fence, listeners_wording, :attended))
}

test "the clerk's notes stay hers, even after approval" {
  set_time_limit(5m)
  two_worlds.run(play, worlds => {
    town = settled_town()
    _ = worlds.secretly(
      owner: town.clerk,
      outsiders: [town.ann(), anonymous()],
      () => town.clerk.post_call(Server.settling.add_note(town.id, six, "Ann can't count.")),
    )
    town.issue()
    wait(72h)
    town.approve([:carried, :lost, :lost])
    pry(town.id, [town.ann(), anonymous()])
  })
}

test "a resident can't tell that the clerk has ruled until the sheet is issued" {
  set_time_limit(5m)
  two_worlds.run(play, worlds => {
    town = disputing_town()
    anns = town.requests_of(["ann"])
    _ = worlds.secretly(
      owner: town.clerk,
      outsiders: [town.ann(), anonymous()],
      () => town.clerk.post_call(Server.settling.decline(town.id, anns, "No.")),
    )
    pry(town.id, [town.ann(), anonymous()])
  })
}

test "nobody can tell that a wording is recommended until the sheet is issued" {
  set_time_limit(5m)
  two_worlds.run(play, worlds => {
    town = disputing_town()
    anns = town.requests_of(["ann"])
    _ = worlds.secretly(
      owner: town.clerk,
      outsiders: [town.ann(), anonymous()],
      () => town.clerk.post_call(Server.settling.recommend(town.id, anns, six, "Nine")),
    )
    pry(town.id, [town.ann(), anonymous()])
  })
}

test "only the resident who was declined reads the reason" {
  set_time_limit(5m)
  two_worlds.run(play, worlds => {
    town = disputing_town()
    town.decline(["bo", "cy"], "No.")
    anns = town.requests_of(["ann"])
    _ = worlds.secretly_either(
      owner: town.ann(),
      outsiders: [town.bo(), anonymous()],
      () => town.clerk.post_call(Server.settling.decline(town.id, anns, "You were asleep.")),
      () => town.clerk.post_call(Server.settling.decline(town.id, anns, "You had left.")),
    )
    town.issue()
    pry(town.id, [town.bo(), anonymous()])
  })
}

test "nobody else can tell that an amendment has been moved from the floor, until approval" {
  set_time_limit(5m)
  two_worlds.run(play, worlds => {
    town = voting_town()
    moving = town.moving(six, motion("Eight"))

    // The world with no amendment has a write that changes nothing, as in the last test below.
    _ = worlds.secretly_either(
      owner: town.clerk,
      outsiders: [town.ann(), anonymous()],
      () => town.clerk.post_call(moving),
      () => town.clerk.post_call(Server.settling.remove_note("nowhere", "none")),
    )
    pry(town.id, [town.ann(), anonymous()])
  })
}

test "nobody else can tell a result or its count, until approval" {
  set_time_limit(5m)
  two_worlds.run(play, worlds => {
    town = voting_town()
    (carrying, losing) = (town.marking(0, :carried, hands(4, 3, 0)), town.marking(0, :lost))
    _ = worlds.secretly_either(
      owner: town.clerk,
      outsiders: [town.ann(), anonymous()],
      () => town.clerk.post_call(carrying),
      () => town.clerk.post_call(losing),
    )
    pry(town.id, [town.ann(), anonymous()])
  })
}

test "nobody else can tell that the rest have been carried, until approval" {
  set_time_limit(5m)
  two_worlds.run(play, worlds => {
    town = voting_town()
    town.mark(1, :lost)
    (carrying, losing) = (town.carrying_rest(hands(6, 0, 1)), town.marking(0, :lost))
    _ = worlds.secretly_either(
      owner: town.clerk,
      outsiders: [town.ann(), anonymous()],
      () => town.clerk.post_call(carrying),
      () => town.clerk.post_call(losing),
    )
    pry(town.id, [town.ann(), anonymous()])
  })
}

test "nobody else can tell whether a floor amendment is what a resident asked for" {
  set_time_limit(5m)
  two_worlds.run(play, worlds => {
    town = settled_town()
    _ = worlds.secretly_either(
      owner: town.ann(),
      outsiders: [town.cy(), anonymous()],
      () => town.ann().post_call(asking(town.id, chased, "followed")),
      () => town.ann().post_call(asking(town.id, fence, "wall.")),
    )
    waiting = town.margin().memories.filter(it => it.ruling is none).map(it => it.id)
    town.clerk.send(Server.settling.decline(town.id, waiting, "No."))
    town.issue()
    wait(72h)
    town.move(chased, motion("followed"))
    town.approve([:lost, :lost, :lost, :carried])
    pry(town.id, [town.cy(), anonymous()])
  })
}

test "only the clerk can read minutes that aren't published" {
  set_time_limit(5m)
  two_worlds.run(play, worlds => {
    (clerk, ann) = (signed_in("admin"), joined("ann"))

    // The world with no manuscript has a write that changes nothing. If one world had fewer writes,
    // a later sign-in would draw a different random cookie there.
    _ = worlds.secretly_either(
      owner: clerk,
      outsiders: [ann, anonymous()],
      () => clerk.post_call(Server.drafting.add(geese_minutes())),
      () => clerk.post_call(Server.settling.remove_note("nowhere", "none")),
    )
    try_out_dates("nowhere", [ann, anonymous()])
    try_entries("nowhere", [ann, anonymous()])
    reset_passwords([ann, anonymous()])
  })
}
