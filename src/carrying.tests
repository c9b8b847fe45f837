// Carrying the rest of the amendments in one vote.
import calls { Edit, Seen }
import server/scenarios { anonymous, kill, start }
import ../share/paragraphs { Passage }
import ../share/tally { Tally }
import ../share/votes { Count, Outcome, Verdict }
import ./drafting
import ./main { play }
import ./meeting { Timetable }
import ./night { asking_town }
import ./scenes { Town, chased, fence, go_to, hands, january, motion, race, six, six_geese }
import ./voting

with scenarios

const green = Passage { paragraph: 3, start: 7, end: 8 }
const agreed = Passage { paragraph: 4, start: 2, end: 3 }

// Amendments 1 to 3 are "Nine", "followed" and "gate.", and F1 is "common.". None has a result.
fn agreeable_town() -> Town {
  town = asking_town()
  town.recommend(["Ann Ash"], six, "Nine")
  town.recommend(["Bo Birch"], chased, "followed")
  town.recommend(["Cy Cole"], fence, "gate.")
  town.issue()
  go_to(january(20))
  town.move(green, motion("common."))
  town
}

fn verdicts(town: Town) -> List<Verdict?> { town.tally().lines.map(it => it.verdict) }
fn carried(count: Count? = none) -> Verdict? { Verdict { outcome: :carried, count } }

test "the rest are carried with one count, and the results that were saved stay" {
  play(() => {
    town = agreeable_town()
    town.mark(1, :lost, hands(2, 5, 0))
    town.mark(2, :carried, hands(4, 3, 0))
    town.move(agreed, motion("resolved"))
    town.mark(3, :not_put)
    was = verdicts(town)
    town.clerk.send(town.carrying_rest(hands(6, 0, 1)))
    kill()
    start([])
    expect verdicts(town)
      == [carried(hands(6, 0, 1)), was[1], was[2], was[3], carried(hands(6, 0, 1))]
    expect town.record().approval is none
    expect town.clerk.send(town.carrying_rest()) fails e
      and e.message == "No amendment lacks a result."
  })
}

test "the rest aren't carried if two of them are rivals, or one's rival has carried" {
  loser = each(Outcome.lost, Outcome.not_put)
  play(() => {
    town = agreeable_town()
    town.move(six_geese, motion("Two swans"))
    expect town.clerk.send(town.carrying_rest()) fails e
      and e.message
        == "Amendments 1 and F2 touch the same words, so they can't both carry. Record their results first."
    expect town.outcomes() == [none, none, none, none, none]

    town.mark(4, :carried)
    expect town.clerk.send(town.carrying_rest()) fails e
      and e.message
        == "Amendment F2 has carried and touches the same words as 1, so 1 can't carry. Record its result first."
    expect town.outcomes() == [none, none, none, none, :carried]

    town.mark(0, loser)
    town.clerk.send(town.carrying_rest())
    expect town.outcomes() == [loser, :carried, :carried, :carried, :carried]
  })
}

test "the tally that the clerk sends is only compared, so it can't hide a result or an amendment" {
  play(() => {
    town = agreeable_town()
    early = town.tally()
    town.mark(1, :lost)
    saved = town.tally()
    for lines in [early.lines, saved.lines[..3], saved.lines + [saved.lines[0]]] {
      carrying = Server.voting.carry_rest(town.id, Seen.of(Tally { ..saved, lines }), none)
      expect town.clerk.send(carrying) fails e and e.code == "changed_elsewhere"
    }

    expect town.tally() == saved
  })
}

test "only the clerk carries the rest, and only while results can be entered" {
  play(() => {
    town = agreeable_town()
    carrying = town.carrying_rest()
    expect town.ann.post_call(carrying).status() == 403
    expect anonymous().post_call(carrying).status() == 401

    dates = town.record().timetable
    later = Edit.of(dates, Timetable { ..dates, vote_on: january(27) })
    _ = town.clerk.send(Server.drafting.reschedule(town.id, later))
    go_to(january(21))
    expect town.clerk.send(carrying) fails e and e.message.contains("hasn't come")
    expect town.outcomes() == [none, none, none, none]

    go_to(january(27))
    town.recall()
    expect town.clerk.send(carrying) fails e and e.message.contains("No amendment sheet is out")
    town.issue()
    expect town.clerk.send(carrying) fails e and e.code == "changed_elsewhere"
    town.approve([:lost, :lost, :lost])
    expect town.clerk.send(carrying) fails e and e.message.contains("closed to change")
  })
}

test "when a result is entered just as the rest are carried, only one of the two is saved" (
  seed: u32,
) {
  play(() => {
    town = agreeable_town()
    racers = [town.carrying_rest(), town.marking(1, :lost)].map(call => (town.clerk, call))
    accepted = race(racers, seed).map(reply => reply.status() == 200)
    expect accepted[0] != accepted[1]
    expect town.outcomes()
      == if accepted[0] {
        [:carried, :carried, :carried, :carried]
      } else {
        [none, :lost, none, none]
      }
  })
}
