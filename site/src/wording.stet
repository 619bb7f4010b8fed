// Turns lists into words.

pub fn in_words(names: [Text]) -> Text {
  if names.size <= 2 { return names.join(" and ") }
  "{names[..names.size - 1].join(", ")} and {names[names.size - 1]}"
}

expect in_words(["Main", "Sticky", "Late"]) == "Main, Sticky and Late"
