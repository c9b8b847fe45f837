import tasks
import server/scenarios { kill, start, wait }
import ./main { play }
import ./requests
import ./scenes { Town, asking, chased, settled_town, voting_town }
import ./settling
import ./sheets

with scenarios

fn approved_text(town: Town) -> List<Text>? {
  (try town.record().approval).text[3..].map(paragraph => paragraph.words.join(" "))
}

test "the approved minutes are the draft plus just what carried, even after a crash" {
  (first, second, opening) = each(
    (Outcome.carried, Outcome.lost, "Nine geese"),
    (Outcome.not_put, Outcome.carried, "Two swans"),
    (Outcome.lost, Outcome.not_put, "Six geese"),
  )

  play(() => {
    town = voting_town()
    draft = town.record().draft
    town.approve([first, second, :carried])
    kill()
    start([])
    expect approved_text(town)?.join(" ")
      == "{opening} chased the vicar across the green. Nobody was hurt. The council agreed to buy a stout gate."
    expect town.record().draft == draft
  })
}

test "rivals can't both carry, and each amendment needs one result" {
  play(() => {
    town = voting_town()
    expect town.approve([:carried, :carried, :lost]) fails e
      and e.message == "Amendments 1 and 2 touch the same words, so they can't both carry."
    for count in [0, 2, 4] {
      expect town.approve(List.filled(count, Outcome.lost)) fails e
        and e.message == "Record one result for each amendment."
    }

    expect approved_text(town) is none
  })
}

test "votes aren't recorded before their day, or on a sheet that has been recalled or replaced" {
  play(() => {
    town = settled_town()
    town.issue()
    approving = town.approving([:carried, :lost, :lost])
    wait(62h)
    expect town.clerk.send(approving) fails e and e.message.contains("hasn't come")

    wait(1h)
    town.clerk.send(Server.sheets.recall(town.id, Seen.of(town.sheet())))
    expect town.clerk.send(approving) fails e and e.message.contains("No amendment sheet is out")
    town.issue()
    expect town.clerk.send(approving) fails e and e.code == "changed_elsewhere"
    town.approve([:carried, :lost, :lost])
  })
}

test "approved minutes are closed to change" {
  play(() => {
    town = voting_town()
    town.approve([:carried, :lost, :lost])
    attempts = [
      town.approving([:lost, :carried, :lost]),
      town.issuing(),
      Server.sheets.recall(town.id, Seen.of(town.sheet())),
      Server.settling.recommend(town.id, [], chased, "met"),
      asking(town.id, chased, "met"),
    ]

    refusal = "These minutes have been approved, and are closed to change."
    for attempt in attempts {
      expect town.clerk.send(attempt) fails e and e.message == refusal
    }

    withdrawal = Server.requests.withdraw(town.id, town.requests_of(["ann"])[0])
    expect town.ann.send(withdrawal) fails e and e.message == refusal
  })
}

test "when rival results are recorded at the same moment, only one stands" {
  play(() => {
    town = voting_town()
    rivals = [town.approving([:carried, :lost, :lost]), town.approving([:lost, :carried, :lost])]
    replies = simulate(only: [], () => tasks.map_index(2, i => town.clerk.post_call(rivals[i])))
    outcomes = town.record().approval?.outcomes else []
    expect outcomes[..2].map(it => it is :carried) == replies.map(reply => reply.status() == 200)
  })
}
