// How a resident knows what was said. The nearest witness comes first.
pub table Basis | own_words: Str          | label: Str {
  spoke         | "I spoke"               | "Spoke"
  attended      | "I attended"            | "Attended"
  secondhand    | "I heard it secondhand" | "Secondhand"
}
