import ./amending { change }

fn if_all_carry(changes: [Change]) -> (Int, Int)? {
  carried_rivals(changes.map(it => Vote { change: it, outcome: :carried }))
}

test "changes clash if they share a word, and not if they're only neighbours" {
  expect if_all_carry([change(1, 0, 3, "x"), change(1, 3, 5, "y"), change(0, 0, 3, "z")]) is none
  expect if_all_carry([change(1, 0, 3, "x"), change(0, 0, 1, "y"), change(1, 2, 5, "z")]) == (1, 3)
  expect if_all_carry([change(1, 0, 9, "x"), change(1, 4, 5, "y")]) == (1, 2)
}
