// Each of these plays a scene twice, changing only a secret, and fails if any route then sends an
// outsider something different.
import server/scenarios { Reply, anonymous, wait }
import server/two_worlds
import ./account { joined, signed_in }
import ./drafting
import ./main { play }
import ./scenes {
  Town, asking, disputing_town, fence, geese_minutes, published_by, settled_town, six,
}
import ./settling

with scenarios

test "nobody else can tell what a resident has asked" {
  set_time_limit(5m)
  two_worlds.run(play, worlds => {
    (id, ann, bo) = (published_by(signed_in("admin")), joined("ann"), joined("bo"))
    _ = worlds.secretly_either(
      owner: ann,
      outsiders: [bo, anonymous()],
      () => ann.post_call(asking(id, six, "Nine", :spoke)),
      () => ann.post_call(asking(id, fence, "gate.", :secondhand)),
    )
    bo.send(asking(id, six, "Nine"))
  })
}

test "the sheet doesn't tell who asked for an amendment" {
  set_time_limit(5m)
  two_worlds.run(play, worlds => {
    town = settled_town()
    _ = worlds.secretly_either(
      owner: town.clerk,
      outsiders: [town.cy, anonymous()],
      () => town.ann.post_call(asking(town.id, fence, "wall.")),
      () => town.bo.post_call(asking(town.id, fence, "wall.")),
    )
    waiting = town.margin().memories.filter(it => it.ruling is none).map(it => it.id)
    town.clerk.send(Server.settling.recommend(town.id, waiting, fence, "wall."))
    town.issue()
  })
}

test "the order of rival wordings doesn't tell which one the speaker asked for" {
  set_time_limit(5m)
  two_worlds.run(play, worlds => {
    town = settled_town()
    _ = worlds.secretly_either(
      owner: town.clerk,
      outsiders: [town.cy, anonymous()],
      () => dispute_the_fence(town, "wall.", "hedge."),
      () => dispute_the_fence(town, "hedge.", "wall."),
    )

    // The clerk works down her margin, where whoever spoke comes first.
    for memory in town.margin().memories.filter(it => it.ruling is none) {
      wording = memory.change.insert.join(" ")
      town.clerk.send(Server.settling.recommend(town.id, [memory.id], fence, wording))
    }

    town.issue()
  })
}

fn dispute_the_fence(town: Town, speakers_wording: Str, listeners_wording: Str) -> Reply {
  town.ann.send(asking(town.id, fence, speakers_wording, :spoke))
  town.bo.post_call(asking(town.id, fence, listeners_wording, :attended))
}

test "the clerk's notes stay hers, even after approval" {
  set_time_limit(5m)
  two_worlds.run(play, worlds => {
    town = settled_town()
    _ = worlds.secretly(
      owner: town.clerk,
      outsiders: [town.ann, anonymous()],
      () => town.clerk.post_call(Server.settling.add_note(town.id, six, "Ann can't count.")),
    )
    town.issue()
    wait(72h)
    town.approve([:carried, :lost, :lost])
  })
}

test "a resident can't tell that the clerk has ruled until the sheet is issued" {
  set_time_limit(5m)
  two_worlds.run(play, worlds => {
    town = disputing_town()
    anns = town.requests_of(["ann"])
    _ = worlds.secretly(
      owner: town.clerk,
      outsiders: [town.ann, anonymous()],
      () => town.clerk.post_call(Server.settling.decline(town.id, anns, "No.")),
    )
  })
}

test "only the resident who was declined reads the reason" {
  set_time_limit(5m)
  two_worlds.run(play, worlds => {
    town = disputing_town()
    town.decline(["bo", "cy"], "No.")
    anns = town.requests_of(["ann"])
    _ = worlds.secretly_either(
      owner: town.ann,
      outsiders: [town.bo, anonymous()],
      () => town.clerk.post_call(Server.settling.decline(town.id, anns, "You were asleep.")),
      () => town.clerk.post_call(Server.settling.decline(town.id, anns, "You had left.")),
    )
    town.issue()
  })
}

test "only the clerk can read minutes that aren't published" {
  set_time_limit(5m)
  two_worlds.run(play, worlds => {
    clerk = signed_in("admin")
    _ = worlds.secretly(
      owner: clerk,
      outsiders: [joined("ann"), anonymous()],
      () => clerk.post_call(Server.drafting.add(geese_minutes())),
    )
  })
}
