// Who may open a game. Saved games are private, so every query and mutation has to ask here. What a
// player may then do is up to Game's own methods.
import calls
import server/backend { User }
import server/private_rows { Private }
import ../share/joining { guests_cant_host }
import ./codes
import ./game { Game }
import ./naming
import ./state { SavedGame, State }

pub fn open_as_player(user: User, saved: SavedGame) -> Game? {
  claim if result is some(opened) { opened.players.has(user.id) }

  game = try saved.read(private_rows.read_as(saved.owner))
  if game.players.has(user.id) { copy game } else { none }
}

// An outsider can't tell someone else's game from one that doesn't exist.
pub fn game(db: State, user: User, id: Str) -> Game {
  claim every stored: Game {
    if db.games.row(id) is some(saved) and identical(saved, Private(id, stored)) {
      if succeeds {
        identical(result, stored) and stored.players.has(user.id)
      } else {
        not stored.players.has(user.id)
      }
    }
  }

  if db.games.get(id) is some(saved) and open_as_player(user, saved) is some(own) { return own }
  fail calls.not_found("You aren't in this game. To join it, ask a player for an invitation.")
}

pub fn hosted_game(db: State, user: User, id: Str) -> Game {
  claim if succeeds { result.players.first() == user.id }

  own = game(db, user, id)
  if not own.is_host(user.id) {
    fail calls.forbidden("Only the host can answer a request to join.")
  }

  own
}

// Those who are waiting to join, as far as `viewer` may know.
pub fn waiting_guests(db: State, id: Str, game: Game, viewer: Str) -> List<Text> {
  claim result.is_empty() or game.players.first() == viewer

  if game.is_host(viewer) { db.door(id).queue() } else { [] }
}

// Saves a change to one of the user's games. If that opens a stage, its time starts `now`.
pub fn change_game<E>(
  edit db: State,
  user: User,
  now: Moment,
  id: Str,
  change: fn(edit Game) fails E,
) {
  var changed = game(db, user, id)
  naming.keep_names(edit db, id, naming.known_people(changed))
  (turn, code) = (changed.turn(), copy changed.code)
  change(edit changed)
  if changed.turn() != turn { changed.restart_clock(now) }
  if changed.ends_requests(code) { db.doors.remove(id) }
  db.save_game(id, changed)
}

// The user's games with their ids, newest first.
pub fn own_games(db: State, user: User) -> List<(Text, Game)> {
  var found = List<(Text, Game)>()
  for row in db.games.all_with_key(it => it.player, user.id).reversed() {
    if open_as_player(user, row.value()) is some(game) { found.push((row.key(), game)) }
  }

  found
}

// The game that a code is for, with its id.
pub fn invited_game(db: State, typed_code: Str) -> (Text, Game) {
  claim if succeeds {
    db.games.row(result.0) is some(saved) and identical(saved, Private(saved.owner, result.1))
  }

  code = codes.tidy(typed_code)
  if db.games.find(it => it.code, code) is some((id, saved))
      and open_with_code(code, saved) is some(found) {
    return (id, found)
  }

  fail calls.not_found("No game has that code. Check it, or ask for a new one.")
}

pub fn open_with_code(code: Str, saved: SavedGame) -> Game? {
  claim if result is some(opened) { opened.code == code }

  found = try saved.read(private_rows.read_as(saved.owner))
  if found.code == code { copy found } else { none }
}

pub fn check_may_host(db: State, user: User) {
  claim fails == db.is_guest(user.id)

  if db.is_guest(user.id) { fail calls.forbidden(guests_cant_host) }
}

// A private window would otherwise be a free extra vote.
pub fn must_ask(db: State, game: Game, person: Str) -> Bool {
  db.is_guest(person) and game.stage is not :gathering and not game.players.has(person)
}
