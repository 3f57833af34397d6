// Joining a game by its code, and finding the code of the game that follows a finished one.
import calls
import server/backend { Request, User }
import ../share/joining { anyone_may_join }
import ./access
import ./door { Asked }
import ./fair_play
import ./game { Game }
import ./guesses
import ./machine { Idea }
import ./naming { name_in }
import ./state { database, State }

pub type Admission = open | must_ask | already_playing(game_id: Text) | refused(Text)

pub data Invitation {
  code: Text,  // as it's written, however it was typed
  title: Text,
  host: Text,
  ends: List<Idea>,
  player_count: Int,
  admission: Admission,
  request: Asked,  // the viewer's own
}

export query preview(request: Request, user: User?, code: Text) -> Invitation by anyone {
  if user is none and not anyone_may_join { fail calls.refusal(:signed_out) }
  guesses.limit(request, user, code)
  viewer: Text = user?.id else ""  // A visitor has no id, and so no seat.
  database.read(request, db => {
    (id, game) = access.invited_game(db, code)
    invitation(db, id, game, viewer)
  })
}

pub fn invitation(db: State, id: Str, game: Game, viewer: Str) -> Invitation {
  Invitation {
    code: game.code,
    title: game.title,
    host: name_in(db, id, game.players[0]),
    ends: game.machine.steps.filter(step => step.author is none).map(step => step.idea),
    player_count: game.players.size,
    admission: if game.players.has(viewer) {
      :already_playing(id)
    } else if game.why_closed_to(viewer) is some(reason) {
      :refused(reason)
    } else if access.must_ask(db, game, viewer) {
      :must_ask
    } else {
      :open
    },
    request: db.door(id).request_of(viewer),
  }
}

// Returns the game's id. Guests use requests.stet, which limits their guesses.
export mutation accept(user: User, edit db: State, code: Text) -> Text {
  if db.is_guest(user.id) { fail calls.forbidden("A guest has to ask to join.") }
  (id, game) = access.invited_game(db, code)
  seat(edit db, id, game, user.id)
  id
}

pub fn seat(edit db: State, id: Str, take game: Game, person: Str) {
  if game.players.has(person) { return }
  naming.keep_names(edit db, id, naming.known_people(game))
  join(edit game, person)
  naming.give_name(edit db, id, person)
  db.forget_request(id, person)
  db.save_game(id, game)
}

// `Game.join` can't make this claim itself, since the rule calls it.
fn join(edit game: Game, person: Str) {
  claim fails or fair_play.is_by_player_or_joiner(old game, game, person)

  game.join(person)
}

pub type Sequel = offered(code: Text) | not_offered

export query sequel(user: User, db: State, id: Text) -> Sequel {
  sequel_to(db, access.game(db, user, id))
}

// The offer ends when that game is deleted or its code is replaced. It doesn't follow a new code,
// which would then be shown to whoever the host means to keep out.
pub fn sequel_to(db: State, game: Game) -> Sequel {
  if game.sequel_code is some(code) and db.has_code(code) { :offered(code) } else { :not_offered }
}
