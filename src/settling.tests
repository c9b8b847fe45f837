import server/scenarios { TestClient }
import ./main { play }
import ./people { invited }
import ./requests
import ./scenes { Town, fence, race, six }
import ./towns { disputing_town }

with scenarios

fn rulings(town: Town) -> List<Text> {
  town.margin().memories.map(memory => match memory.ruling {
    none => "{memory.name} waits"
    some(:taken_up(change)) => "{memory.name} gets {change.insert.join(" ")}"
    some(:declined(reason)) => "{memory.name} is told: {reason}"
  })
}

test "a wording that's recommended twice is one amendment, and taking it back reopens its requests" {
  play(() => {
    town = disputing_town()
    town.recommend(["ann"], six, "Nine")
    town.recommend(["bo"], six, " Nine ")
    town.recommend(["cy"], fence, "gate.")
    expect rulings(town) == ["bo gets Nine", "ann gets Nine", "cy gets gate."]
    expect town.margin().recommended.map(it => it.request_count) == [2, 1]

    town.clerk.send(Server.settling.take_back(town.id, Seen.of(town.margin().recommended[0])))
    expect rulings(town) == ["bo waits", "ann waits", "cy gets gate."]
    expect town.margin().recommended.size == 1
  })
}

test "a ruling on several requests is saved for all of them or for none" {
  play(() => {
    town = disputing_town()
    town.decline(["bo"], "No.")
    expect town.recommend(["ann", "bo"], six, "Nine") fails e
      and e.message.contains("already been settled")
    expect town.recommend(["ann", "cy"], six, "Nine") fails e
      and e.message.contains("different paragraph")
    expect town.decline([], "No.") fails e and e.message.contains("Tick the requests")

    ids = town.requests_of(["ann", "cy"])
    town.cy().send(Server.requests.withdraw(town.id, ids[1]))
    expect town.clerk.send(Server.settling.decline(town.id, ids, "No.")) fails e
      and e.message == "One of those requests has been withdrawn."
    expect rulings(town) == ["bo is told: No.", "ann waits"]
    expect town.margin().recommended.is_empty()
  })
}

test "a wording stays recommended when the request behind it is withdrawn" {
  play(() => {
    town = disputing_town()
    town.recommend(["ann"], six, "Nine")
    town.ann().send(Server.requests.withdraw(town.id, town.requests_of(["ann"])[0]))
    expect town.margin().recommended.map(it => it.request_count) == [0]
  })
}

test "a screen that's out of date can't undo a newer ruling" {
  play(() => {
    town = disputing_town()
    town.decline(["bo"], "No.")
    reopening = Server.settling.reopen(town.id, Seen.of(town.margin().memories[0]))
    town.clerk.send(reopening)
    town.recommend(["bo"], six, "Nine")
    expect town.clerk.send(reopening) fails e and e.code == "changed_elsewhere"

    taking_back = Server.settling.take_back(town.id, Seen.of(town.margin().recommended[0]))
    town.recommend(["ann"], six, "Nine")
    expect town.clerk.send(taking_back) fails e and e.code == "changed_elsewhere"
  })
}

test "when two clerks settle one request at once, only one wording is saved" (seed: u32) {
  play(() => {
    town = disputing_town()
    clerks: List<TestClient> = [town.clerk, invited("deputy", :clerk).0]
    ids = town.requests_of(["ann"])
    racers =
      List.filled_by(2, i => (clerks[i], Server.settling.recommend(town.id, ids, six, "{i}")))
    replies = race(racers, seed)

    expect replies.count(reply => reply.status() == 200) == 1
    expect town.margin().recommended.map(it => it.request_count) == [1]
  })
}
