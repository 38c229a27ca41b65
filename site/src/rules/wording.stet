// Joins names as a sentence would, as in "A, B and C".
pub fn in_words(names: [Text]) -> Text {
  if names.size <= 2 { return names.join(" and ") }
  "{names[..names.size - 1].join(", ")} and {names[names.size - 1]}"
}

expect in_words(["A"]) == "A" and in_words(["A", "B"]) == "A and B"
expect in_words(["A", "B", "C"]) == "A, B and C"
