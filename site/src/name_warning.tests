test "a wording names someone if it has their whole surname" {
  names: List<Text> = ["Ann Ash", "Bo Gate", "Ann Ash", "!!"]
  expect named_in("by Mrs ASH’s gateway", names) == ["Ann Ash"]
}

test "a surname is found in capitals, and when something follows it in the name" {
  names: List<Text> = ["Zoë Brontë", "Ann Ash MBE"]
  expect named_in("by Miss BRONTË and Mrs Ash", names) == names
}

test "any part of a name is found, however the name and the wording are written" {
  part = each("Ash", "Brontë", "Ødegård", "Иванова", "Ng", "李")
  name = each("_", "Jo _", "_ Fenn", "Dr. Jo _, MBE", "Jo _-Fenn", "_, J.").replace("_", part)
  spelling = each(Text(part), unicode.upper(part), unicode.nfd(part))
  expect named_in("It was {spelling}’s goose.", [name]) == [name]
  expect named_in("It was Dr. J. Pike’s goose.", [name]).is_empty()
}
