import ./amending { change }

fn would_clash(changes: [Change]) -> Bool {
  any_clash(changes.map(it => Vote { change: it, outcome: :carried }))
}

test "changes clash if they share a word, and not if they're only neighbours" {
  expect not would_clash([change(1, 0, 3, "x"), change(1, 3, 5, "y"), change(0, 0, 3, "z")])
  expect would_clash([change(1, 0, 9, "x"), change(1, 4, 5, "y")])

  (first, second, third) = (change(1, 0, 3, "x"), change(0, 0, 1, "y"), change(1, 2, 5, "z"))
  expect would_clash([first, second, third]) and would_clash([first, third])
  expect not would_clash([first, second]) and not would_clash([second, third])
}
