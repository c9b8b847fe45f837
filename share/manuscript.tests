fn outline(text: Str) -> List<Text> {
  paragraphs_of(text).map(paragraph => "{paragraph.label()}: {paragraph.words.join("|")}")
}

test "headings keep the clerk's numbers, and paragraphs are numbered under them" {
  expect outline("\n41. The  pond\r\n\r\n3 ducks left.\n\t2.5 stayed.\n43.\tClose\n") == [
    "Item 41, heading: The|pond",
    "Item 41.1: 3|ducks|left.",
    "Item 41.2: 2.5|stayed.",
    "Item 43, heading: Close",
  ]
}

test "minutes begin with a heading, and their items are numbered in rising order" {
  expect paragraphs_of(each("", " \n", "Hello\n1. Close", "1.")) fails e and e == no_heading
  expect paragraphs_of("2. Pond\n2. Close") fails e
    and e.message == "Item 2 comes after item 2. Number the items in rising order."
}
