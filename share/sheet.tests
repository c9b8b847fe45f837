import ./amending { change }
import ./manuscript { paragraphs_of }

fn amendments(changes: [Change]) -> List<Amendment> {
  Sheet(
    paragraphs_of("1. Paint\nIt was green, and green it stays.\n2. Close\nAll left."),
    changes,
    1,
  ).amendments
}

test "an amendment names its item, and which appearance of repeated words it means" {
  found = amendments([change(1, 1, 2, "is"), change(1, 4, 5, "red"), change(2, 0, 1, "End")])
  expect found.map(it => "{it.number}. {it.quote.item}, {it.heading}")
    == ["1. Item 1.1, Paint", "2. Item 1.1, Paint", "3. Item 2, heading, Close"]
  expect found.map(it => it.appearance) == [none, 2, none]
}

test "rivals are the amendments that share a word, and not the rivals of those" {
  found = amendments([
    change(1, 0, 2, "a"), change(1, 1, 3, "b"), change(1, 2, 4, "c"), change(3, 0, 2, ""),
  ])
  expect found.map(it => it.rivals) == [[2], [1, 3], [2], []]
}
