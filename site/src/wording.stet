// Joins names as a sentence would.
pub fn and_list(names: [Text]) -> Text {
  if names.size < 2 { return names.join("") }
  "{names[..names.size - 1].join(", ")} and {names[names.size - 1]}"
}

expect and_list([]) == ""
expect and_list(["Ann"]) == "Ann"
expect and_list(["Ann", "Bo", "Cy"]) == "Ann, Bo and Cy"
