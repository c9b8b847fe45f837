import calls { Seen }
import server/scenarios { anonymous, kill, start }
import ./main { play }
import ./minutes
import ./people
import ./requests
import ./scenes { chased, fence, go_to, hands, january, motion, race, six, six_geese }
import ./towns { disputing_town, f1, f2, floor_of, move_both, moved_town, town_on }
import ./voting

with scenarios

test "only the clerk enters anything, from the day of the vote, and nobody else can tell" {
  play(() => {
    town = town_on(19)
    entries = [town.moving(six_geese, motion("Two swans")), town.marking(0, :lost)]
    for call in entries {
      expect town.clerk.send(call) fails e and e.message.contains("hasn't come")
    }

    go_to(january(20))
    for call in entries {
      expect town.ann().post_call(call).status() == 403
        and anonymous().post_call(call).status() == 401
    }

    before = town.sent_to_outsiders()
    move_both(town)
    expect floor_of(town) == ["F1 Two swans: to come", "F2 followed: to come"]
    town.mark(f1, :carried, hands(4, 3, 0))
    town.mark(0, :lost)
    expect town.sent_to_outsiders() == before
  })
}

test "the approved minutes have what carried from the sheet and the floor, and are then closed" {
  play(() => {
    town = moved_town()
    sheet = town.sheet()
    town.mark(0, :lost, hands(2, 5, 0))
    town.mark(1, :carried)
    town.mark(f1, :carried, hands(4, 3, 0))
    expect town.approve([]) fails e and e.message == "Record one result for each amendment."

    saved = town.tally()
    kill()
    start([])
    expect town.tally() == saved and town.outcomes() == [:lost, :carried, :carried, none]
    expect town.ann().send(Server.requests.mine_on(town.id))[0].standing
      is :on_the_sheet(_, none, _)

    town.mark(f2, :carried, hands(3, 3, 1))
    last = Seen.of(town.tally().lines[f2])
    late = [
      town.moving(fence, motion("wall.")),
      town.marking(f2, :lost),
      Server.voting.clear(town.id, last),
      town.correcting(f2, chased, motion("met")),
      town.removing(f2),
    ]
    town.approve([])
    expect town.record().approval?.text[3..].map(it => it.words.join(" "))
      == ["Two swans followed the vicar across the green.", "The council agreed to buy a gate."]
    expect anonymous().send(Server.minutes.list()).map(it => (it.carried, it.amendments))
      == [(3, 4)]
    expect town.sheet() == sheet and sheet.edition == 1
    for call in late {
      expect town.clerk.send(call) fails e and e.message.contains("closed to change")
    }
  })
}

test "an amendment can be moved when the sheet is empty" {
  play(() => {
    town = disputing_town()
    town.decline(["ann", "bo", "cy"], "No.")
    town.issue()
    scenarios.wait(72h)
    town.move(chased, motion(""))
    expect floor_of(town) == ["F1 : to come"]
    town.approve([:carried])
    expect town.record().approval?.text[3].words[..4].join(" ") == "Six geese the vicar"
  })
}

test "rivals can't both carry, wherever they came from" {
  play(() => {
    town = moved_town()
    town.move(six, motion("Eight"))
    town.mark(f1, :carried)
    for rival in [0, f2 + 1] {
      expect town.mark(rival, :carried) fails e
        and e.message.starts_with("Amendment F1 has carried")
    }

    town.mark(f2, :carried)
    town.mark(f1, :lost)
    town.mark(0, :carried)
    expect town.mark(f1, :carried) fails e and e.message.starts_with("Amendment 1 has carried")
  })
}

test "when two clerks mark rivals as carried at once, exactly one is saved" (seed: u32) {
  play(() => {
    town = moved_town()
    other = people.invited("di", :clerk).0
    replies = race(
      [(copy town.clerk, town.marking(0, :carried)), (other, town.marking(f1, :carried))],
      seed,
    )
    expect replies.map(reply => reply.status()).sorted() == [200, 400]
    expect [0, f1].map(at => town.outcomes()[at] is not none)
      == replies.map(reply => reply.status() == 200)
  })
}

test "a floor amendment has to be a new correction, with two different people behind it" {
  play(() => {
    town = moved_town()
    saved = town.tally()
    for (passage, typed, message) in [
      (six, motion(" Nine "), "Amendment 1 already has that wording for those words."),
      (chased, motion("followed"), "Amendment F2 already has that wording for those words."),
      (six, motion("Six"), "That's what the draft already says. Change the wording."),
      (Passage { ..six, end: 99 }, motion("Eight"), "Those words aren't in the draft."),
      (six, motion("Eight", mover: "\u{200b} \u{202e}"), "Enter the mover's name."),
      (six, motion("Eight", seconder: "\u{ad}"), "Enter the seconder's name."),
      (six, motion("Eight", seconder: " cllr. pike"), "The seconder can't be the mover."),
      (
        six,
        motion("Eight", mover: "Éva  Ó", seconder: "éva ó\u{a0}"),
        "The seconder can't be the mover.",
      ),
    ] {
      expect town.move(passage, typed) fails e and e.message == message
    }

    expect town.tally() == saved
    town.move(six, motion("Eight", mover: " Cllr.\u{202e} Ash ", seconder: "é".repeat(100)))
    expect town.tally().lines[f2 + 1].movers
      == Movers { mover: "Cllr. Ash", seconder: "é".repeat(100) }
  })
}

test "there can be 50 floor amendments, and no more" {
  play(() => {
    town = town_on(20)
    for number in 1..=50 { town.move(six, motion("{number}")) }
    expect town.move(six, motion("51")) fails e and e.message.contains("up to 50")
    expect floor_of(town).last() == "F50 50: to come"
  })
}

test "moving the vote keeps everything until the new day, and a recall discards it" {
  play(() => {
    town = moved_town()
    for at in 0..4 { town.mark(at, :lost, hands(at + 1, 9, 0)) }
    saved = town.tally()
    town.move_dates(january(18), january(27))

    go_to(january(21))
    moving = town.moving(fence, motion("wall."))
    for call in [
      moving,
      town.marking(1, :lost),
      town.correcting(f1, six, motion("Ten")),
      town.removing(f1),
      town.approving(),
    ] {
      expect town.clerk.send(call) fails e and e.message.contains("hasn't come")
    }

    go_to(january(27))
    expect town.tally() == saved
    town.recall()
    town.issue()
    expect town.clerk.send(moving) fails e and e.message == "That sheet has been replaced."
    expect town.tally().edition == 2 and town.outcomes() == [none, none]
  })
}

// ## Correcting and removing

const geese_chased = Passage { paragraph: 3, start: 1, end: 3 }

test "a correction keeps the result unless it changes what's struck or inserted" {
  (passage, wording, expected) = each(
    (chased, " followed ", "F2 followed: carried"),
    (chased, "trailed", "F2 trailed: to come"),
    (geese_chased, "followed", "F2 followed: to come"),
  )

  play(() => {
    town = moved_town()
    town.mark(f2, :carried, hands(4, 3, 0))
    town.clerk.send(town.correcting(f2, passage, motion(wording, "Cllr. Moss", "Cllr. Reed")))
    expect floor_of(town) == ["F1 Two swans: to come", expected]
    line = town.tally().lines[f2]
    expect line.movers?.seconder == "Cllr. Reed" and line.change.passage == passage
    expect line.verdict is none or line.verdict?.count == hands(4, 3, 0)
  })
}

test "a correction follows the same rules, and can't reach the sheet" {
  play(() => {
    town = moved_town()
    saved = town.tally()
    for (call, message) in [
      (town.correcting(f2, six, motion("Nine")), "Amendment 1 already has"),
      (town.correcting(f2, six_geese, motion("Two swans")), "Amendment F1 already has"),
      (town.correcting(f2, chased, motion("chased")), "That's what the draft already says."),
      (town.correcting(f2, chased, motion("followed", "Al", "AL")), "The seconder can't"),
      (town.correcting(0, six, motion("Ten")), "That amendment is on the issued sheet."),
      (town.removing(1), "That amendment is on the issued sheet."),
    ] {
      expect town.clerk.send(call) fails e and e.message.starts_with(message)
    }

    expect town.tally() == saved
  })
}

test "later amendments move up with their results, and a late entry doesn't land on one of them" {
  play(() => {
    town = moved_town()
    town.mark(f2, :carried)
    late = [town.marking(f1, :lost), town.correcting(f1, six, motion("Ten")), town.removing(f1)]
    for_followed = town.marking(f2, :carried, hands(4, 3, 0))
    town.clerk.send(town.removing(f1))

    // Nor does it land on the same words, moved afresh.
    town.move(six_geese, motion("Two swans"))
    for call in late {
      expect town.clerk.send(call) fails e and e.message.contains("removed")
    }

    expect floor_of(town) == ["F1 followed: carried", "F2 Two swans: to come"]

    town.clerk.send(for_followed)
    expect town.tally().lines[f1].verdict?.count == hands(4, 3, 0)
  })
}

test "nothing is entered on an amendment, or approved, if it has been corrected since it was shown" {
  typed = each(motion("Three swans"), motion("Two swans", seconder: "Cllr. Reed"))
  play(() => {
    town = moved_town()
    for at in 0..4 { town.mark(at, :lost) }
    late = [
      town.marking(f1, :carried),
      town.correcting(f1, six_geese, motion("Two swans")),
      town.removing(f1),
      town.approving(),
      town.recalling(),
    ]
    town.clerk.send(town.correcting(f1, six_geese, typed))
    for call in late {
      expect town.clerk.send(call) fails e and e.code == "changed_elsewhere"
    }
  })
}

test "a result that came in meanwhile survives a correction of a name, and stops a rewording" {
  play(() => {
    town = moved_town()
    rewording = town.correcting(f1, six_geese, motion("Three swans"))
    renaming = town.correcting(f1, six_geese, motion("Two swans", mover: "Cllr. Reed"))
    town.mark(f1, :carried)
    expect town.clerk.send(rewording) fails e and e.code == "changed_elsewhere"
    town.clerk.send(renaming)
    expect floor_of(town)[0] == "F1 Two swans: carried"
  })
}
