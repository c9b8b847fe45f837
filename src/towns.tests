// The towns that scenes begin from, at each stage of the minutes about the geese.
import server/scenarios { TestClient, wait }
import ../share/votes { Outcome }
import ./account { joined }
import ./meeting { Timetable }
import ./scenes {
  Town, asking, chased, fence, geese_minutes, go_to, green, hands, january, motion, six, six_geese,
  town_of,
}

// ## The vote of 4 March, on a sheet that has two rivals

// Ann and Bo disagree about the geese, and Cy disputes the fence.
pub fn disputing_town() -> Town {
  town = town_of(["ann", "bo", "cy"])
  town.cy().send(asking(town.id, fence, "gate.", :secondhand))
  town.ann().send(asking(town.id, six, "Nine", :attended))
  town.bo().send(asking(town.id, six_geese, "Two swans", :spoke))
  town
}

// The clerk has taken up all three. Ann's will be amendment 1, Bo's its rival 2, and Cy's 3, which
// the clerk has reworded.
pub fn settled_town() -> Town {
  town = disputing_town()
  town.recommend(["cy"], fence, "stout gate.")
  town.recommend(["bo"], six_geese, "Two swans")
  town.recommend(["ann"], six, "Nine")
  town
}

// That sheet is out, and it's the day of the vote.
pub fn voting_town() -> Town {
  town = settled_town()
  town.issue()
  wait(72h)
  town
}

// Ann Ash and Bo Birch have a request each. Another Ann Ash has joined, and has none yet.
pub fn namesakes_town() -> (Town, TestClient) {
  town = town_of(["Ann Ash", "Bo Birch"])
  town.ann().send(asking(town.id, six, "Five", :spoke))
  town.bo().send(asking(town.id, chased, "met"))
  (town, joined("other", called: "Ann Ash"))
}

// ## The vote of 20 January, on a sheet that has none

// Ann has asked for "Nine", Bo for "followed" and Cy for "gate.", and the clerk hasn't answered.
pub fn asking_town() -> Town {
  go_to(january(18))
  var manuscript = geese_minutes()
  manuscript.text = manuscript.text.replace(" Nobody was hurt.", "")
  manuscript.occasion.held_on = january(6)
  manuscript.timetable = Timetable { closes_on: january(18), vote_on: january(20) }

  town = town_of(["Ann Ash", "Bo Birch", "Cy Cole"], manuscript)
  town.ann().send(asking(town.id, six, "Nine"))
  town.cy().send(asking(town.id, fence, "gate."))
  town.bo().send(asking(town.id, chased, "followed"))
  town
}

// Ann's "Nine" is amendment 1, Cy's "gate." is amendment 2, and Bo's "followed" was declined.
pub fn town_on(day: Int) -> Town {
  town = asking_town()
  town.recommend(["Ann Ash"], six, "Nine")
  town.recommend(["Cy Cole"], fence, "gate.")
  town.decline(["Bo Birch"], "The tape says chased.")
  town.issue()
  go_to(january(day))
  town
}

// Amendments 1 to 3 are "Nine", "followed" and "gate.", and F1 is "common.". None has a result.
pub fn agreeable_town() -> Town {
  town = asking_town()
  town.recommend(["Ann Ash"], six, "Nine")
  town.recommend(["Bo Birch"], chased, "followed")
  town.recommend(["Cy Cole"], fence, "gate.")
  town.issue()
  go_to(january(20))
  town.move(green, motion("common."))
  town
}

// The positions of F1 and F2 in the tally, after a sheet of two.
pub const f1 = 2
pub const f2 = 3

pub fn move_both(town: Town) {
  town.move(six_geese, motion("Two swans"))
  town.move(chased, motion("followed", mover: "Cllr. Moss", seconder: "Cllr. Pike"))
}

pub fn moved_town() -> Town {
  town = town_on(20)
  move_both(town)
  town
}

// Amendment 1 is lost, and 2 and F1 carry. F2 is tied.
pub fn approved_town(tie: Outcome = :carried) -> Town {
  town = moved_town()
  town.mark(0, :lost, hands(2, 5, 0))
  town.mark(1, :carried)
  town.mark(f1, :carried, hands(4, 3, 0))
  town.mark(f2, tie, hands(3, 3, 1))
  town.approve([])
  town
}

// Each floor amendment's number, wording and result.
pub fn floor_of(town: Town) -> List<Text> {
  tally = town.tally()
  var found = List<Text>()
  for at, line in tally.lines {
    if line.movers is none { continue }
    found.push(
      "{tally.label_at(at)} {line.change.insert.join(" ")}: {line.verdict?.outcome.name else "to come"}"
    )
  }

  found
}
