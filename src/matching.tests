// Which steps and names match. matching_on_the_ballot.tests has what a round does with such steps.
import ./naming { names_for }

fn key_of(text: Str) -> Text { step_key(Idea { text, prop: :gear }) }

test "case, extra spaces and final full stops are ignored" {
  text = each(
    "a GOAT faints",
    "  A goat faints",
    "A  goat   faints",
    "A goat faints...",
    "A goat faints…",
    "A goat faints . . ",
    "a  GOAT faints. ",
    "\tA\u{a0}goat\r\nfaints.\n",
  )
  expect key_of(text) == key_of("A goat faints")
}

test "other punctuation counts, as do full stops before the end, and the gaps between words" {
  text = each(
    "A goat faints!",
    "A goat faints!.",
    "A goat, faints",
    "A goat. faints",
    ".A goat faints",
    "Agoat faints",
    "A goat fainted",
  )
  expect key_of(text) != key_of("A goat faints")
}

test "case is ignored in any alphabet, and accents count however they were typed" {
  expect key_of("КОЗА ПАДАЕТ") == key_of("коза падает")
  expect key_of("EIN GROSSER HUT") == key_of("Ein großer Hut")
  expect key_of("A SOUFFL\u{c9} rises") == key_of("A souffle\u{301} rises")
  expect key_of("A souffl\u{e9} rises") != key_of("A souffle rises")
}

test "pictures don't count" {
  expect step_key(Idea { text: "A goat", prop: :goat })
    == step_key(Idea { text: "A goat", prop: :bell })
}

test "steps that are only full stops match each other" { expect key_of(" . .") == key_of("...") }

// ## Drawn spellings. Which ones are the same follows from how they were made

// Each row has the ways to type one thing, and no two rows are the same thing.
const signs: List<List<Text>> = [
  ["i", "I", "İ", "ı", "I\u{307}", "i\u{307}", "I\u{200d}\u{307}"],
  ["í", "Í", "i\u{301}", "ı\u{301}", "İ\u{301}"],
  ["ị", "Ị", "İ\u{323}", "I\u{323}\u{307}"],
  ["é", "É", "e\u{301}", "E\u{ad}\u{301}"],
  ["e", "E"],
  ["ż", "Ż", "z\u{307}"],
  ["z", "Z"],
  ["σ", "ς", "Σ"],
  ["'", "‘", "’"],
  ["\"", "“", "”"],
  ["...!", "…!", ".\u{200b}..!"],
  [".!"],
  ["!"],
  [" -", "  -", "\t-", "\u{a0}\r\n-", " \u{200b} -", "\u{85}-"],
  ["-"],
]

const invisibles: [Str] = [
  "",
  "\u{0}",
  "\u{1f}",
  "\u{7f}",
  "\u{9f}",
  "\u{ad}",
  "\u{34f}",
  "\u{200b}",
  "\u{200f}",
  "\u{202e}",
  "\u{2069}",
  "\u{3164}",
  "\u{fe0f}",
  "\u{feff}",
  "\u{e0041}",
]

data Keystroke { sign: u8, way: u8, invisible: u8 }

fn spell(strokes: [Keystroke]) -> Text {
  var text = "A"
  for stroke in strokes {
    ways = signs[stroke.sign % signs.size]
    text += ways[stroke.way % ways.size] + invisibles[stroke.invisible % invisibles.size]
  }

  text
}

fn steps_match(first: Str, second: Str) -> Bool { key_of(first) == key_of(second) }
fn names_match(first: Str, second: Str) -> Bool { names_for([first, second])[1] != second }

test "steps and names match just if they're the same words, however each was typed" (
  first: [Keystroke; 4],
  others: [Keystroke; 4],
  changed: u8,
) {
  // The second has the first's signs, except perhaps for one.
  second = List.filled_by(4, i => Keystroke {
    ..others[i],
    sign: if i == changed % 8 { others[i].sign } else { first[i].sign },
  })

  is_same = first.map(it => it.sign % signs.size) == second.map(it => it.sign % signs.size)
  expect steps_match(spell(first), spell(second)) == is_same
  expect names_match(spell(first), spell(second)) == is_same
}

test "each way to type a sign matches that sign's others, and no other sign's" {
  for i, ways in signs {
    for j, others in signs {
      for way in ways {
        for other in others { expect steps_match("A{way}", "A{other}") == (i == j) }
      }
    }
  }
}

test "no letter of any alphabet differs from its capital" {
  for number in 0..0x20000 {
    letter = Char.of(number) else continue
    capital = unicode.upper("{letter}")
    if capital != "{letter}" { expect steps_match("A{letter}", "A{capital}") }
  }
}

test "a name's full stops count, though a step's last ones don't" {
  ending = each(".", "...", "…", " .\u{200b}")
  expect steps_match("Ann", "Ann{ending}") and not names_match("Ann", "Ann{ending}")
}
