import tasks
import server/scenarios { anonymous }
import ./main { play }
import ./minutes
import ./requests
import ./scenes { asking, chased, disputing_town, fence, settled_town, six }
import ./settling

with scenarios

test "no sheet is issued while a request is unanswered, or if it has changed since it was read" {
  play(() => {
    town = disputing_town()
    town.recommend(["ann", "bo"], six, "Nine")
    expect town.issue() fails e and e.message.contains("Every request needs an answer")

    issuing = town.issuing()
    town.recommend(["cy"], fence, "gate.")
    expect town.clerk.send(issuing) fails e and e.code == "changed_elsewhere"
    expect town.record().sheet is none
  })
}

test "while the sheet is out, no request or ruling changes" {
  play(() => {
    town = settled_town()
    town.issue()
    margin = town.margin()
    attempts = [
      asking(town.id, chased, "met"),
      Server.settling.recommend(town.id, [], chased, "met"),
      Server.settling.decline(town.id, town.requests_of(["ann"]), "No."),
      Server.settling.reopen(town.id, Seen.of(margin.memories[0])),
      Server.settling.take_back(town.id, Seen.of(margin.recommended[0])),
      town.issuing(),
    ]

    refusal = "The amendment sheet for these minutes has already been issued."
    for attempt in attempts {
      expect town.clerk.send(attempt) fails e and e.message == refusal
    }

    withdrawal = Server.requests.withdraw(town.id, town.requests_of(["ann"])[0])
    expect town.ann.send(withdrawal) fails e and e.message == refusal
  })
}

test "a recalled sheet comes back as a new edition, which a late recall can't take down" {
  play(() => {
    town = settled_town()
    town.issue()
    recalling = Server.sheets.recall(town.id, Seen.of(town.sheet()))
    town.clerk.send(recalling)
    expect town.record().sheet is none
    expect town.ann.send(Server.requests.mine_on(town.id))[0].standing is :waiting
    expect anonymous().send(Server.minutes.summary(town.id)).phase is :open

    town.issue()
    expect town.clerk.send(recalling) fails e and e.code == "changed_elsewhere"
    expect town.sheet().edition == 2
  })
}

test "when a request races the sheet, exactly one of them goes through" {
  play(() => {
    town = settled_town()
    racers = [(copy town.clerk, town.issuing()), (copy town.cy, asking(town.id, chased, "met"))]
    replies = simulate(only: [], () => tasks.map_index(2, i => racers[i].0.post_call(racers[i].1)))
    expect replies.map(reply => reply.status()).sorted() == [200, 400]
  })
}
