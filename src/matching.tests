fn key_of(text: Str) -> Text { key(Idea { text, prop: :gear }) }

test "case, extra spaces and final full stops are ignored" {
  text = each(
    "a GOAT faints",
    "  A goat faints",
    "A  goat   faints",
    "A goat faints...",
    "A goat faints…",
    "A goat faints . . ",
    "a  GOAT faints. ",
    "\tA\u{a0}goat\r\nfaints.\n",
  )
  expect key_of(text) == key_of("A goat faints")
}

test "other punctuation counts, as do full stops before the end, and the gaps between words" {
  text = each(
    "A goat faints!",
    "A goat faints!.",
    "A goat, faints",
    "A goat. faints",
    ".A goat faints",
    "Agoat faints",
    "A goat fainted",
  )
  expect key_of(text) != key_of("A goat faints")
}

test "case is ignored in any alphabet, and accents count however they were typed" {
  expect key_of("КОЗА ПАДАЕТ") == key_of("коза падает")
  expect key_of("EIN GROSSER HUT") == key_of("Ein großer Hut")
  expect key_of("A SOUFFL\u{c9} rises") == key_of("A souffle\u{301} rises")
  expect key_of("A souffl\u{e9} rises") != key_of("A souffle rises")
}

test "pictures don't count" {
  expect key(Idea { text: "A goat", prop: :goat }) == key(Idea { text: "A goat", prop: :bell })
}

test "steps that are only full stops match each other" { expect key_of(" . .") == key_of("...") }
