import ./amending { change }
import ./manuscript { paragraphs_of }

fn amendments(changes: [Change]) -> List<Amendment> {
  Sheet(
    paragraphs_of("1. Paint\nIt was green, and green it stays.\n2. Close\nAll left."),
    changes,
    1,
  ).amendments
}

test "an amendment names its item, and which appearance of repeated words it means" {
  found = amendments([change(1, 1, 2, "is"), change(1, 4, 5, "red"), change(2, 0, 1, "End")])
  expect found.map(it => "{it.number}. {it.quote.item}, {it.heading}")
    == ["1. Item 1.1, Paint", "2. Item 1.1, Paint", "3. Item 2, heading, Close"]
  expect found.map(it => it.appearance) == [none, 2, none]
}

test "a sum of money isn't counted along with a plain number" {
  draft = paragraphs_of("1. Fees\nAll 40 traders paid £40 in May and £40 in June.")
  may = Sheet(draft, [change(1, 4, 5, "£45")], 1).amendments[0]
  expect (may.quote.strike, may.appearance) == ("£40", 1)
}

test "rivals are the amendments that share a word, and not the rivals of those" {
  found = amendments([
    change(1, 0, 2, "a"), change(1, 1, 3, "b"), change(1, 2, 4, "c"), change(3, 0, 2, ""),
  ])
  expect found.map(it => it.rivals) == [[2], [1, 3], [2], []]
}

type Colour = red | green
type Mark = bare | comma | quoted | priced | dash | ampersand

test "counting appearances as the sheet says leads a councillor to the words that are struck" (
  first: (Colour, Mark),
  rest: List<(Colour, Mark)>,
  from: u8,
  length: u8,
) {
  words = ([first] + rest).map(((colour, mark)) => match mark {
    :bare => "{colour.name}"
    :comma => "{colour.name},"
    :quoted => "“{colour.name}”"
    :priced => "£{colour.name}"
    :dash => "—"
    :ampersand => "&"
  })

  start = Int(from) % words.size
  end = min(words.size, start + 1 + Int(length) % 3)
  sheet = Sheet([Paragraph { item: 1, number: 0, words }], [change(0, start, end, "")], 1)

  // All that a councillor has is the printed paragraph, and the words that the sheet quotes.
  (printed, quoted) = (words.join(" "), sheet.amendments[0].quote.strike)
  var places = List<Int>()
  for at in 0..printed.size {
    if printed.bytes[at..].starts_with(quoted) { places.push(at) }
  }

  struck_at = words[..start].sum(word => word.size + 1)
  match sheet.amendments[0].appearance {
    none => expect places == [struck_at]
    some(number) => expect places.size > 1 and places.get(number - 1) == struck_at
  }
}
