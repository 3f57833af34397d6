// What people are called in a game. Each keeps the name that they had when they were first seated.
import unicode
import ./account { name_of }
import ./game { Game, Repair }
import ./matching
import ./state { State }

// Someone who hasn't been given a name in this game goes by their own.
pub fn name_in(db: State, game_id: Str, person: Str) -> Text {
  db.player_names.get((game_id, person)) else name_of(db, person)
}

// Everyone who is known to have had a seat. This leaves out the authors in the open hat, or a
// newcomer's number could show that a namesake had written.
pub fn known_people(game: Game) -> List<Text> {
  game.players + game.leavers + authors_on_record(game.repairs)
}

fn authors_on_record(repairs: [Repair]) -> List<Text> {
  var authors = List<Text>()
  for repair in repairs {
    for entry in repair.entries {
      authors.push(entry.author)
      authors.extend(entry.also_by)
    }
  }

  authors
}

// A game's first host has no name in it yet, and nor has anyone who was seated before games kept
// names. So this comes before each change, which may be their departure.
pub fn keep_names(edit db: State, game_id: Str, people: [Text]) {
  for person in people {
    if db.player_names.has((game_id, person)) { continue }
    db.player_names.put((game_id, person), name_of(db, person))
  }
}

pub fn give_name(edit db: State, game_id: Str, newcomer: Str) {
  if db.player_names.has((game_id, newcomer)) { return }
  used = db.player_names.all().under(game_id).map(row => matching.text_key(row.value()))
  db.player_names.put((game_id, newcomer), first_free(name_of(db, newcomer), Set.of(used)))
}

// `used` has the keys of the names that are taken.
fn first_free(name: Str, used: Set<Text>) -> Text {
  claim not used.has(matching.text_key(result))
  claim if not used.has(matching.text_key(name)) { result == name }

  var candidate: Text = name, number = 1
  while used.has(matching.text_key(candidate)) {
    number += 1
    candidate = "{unicode.trim(name)} ({number})"
  }

  candidate
}
