// Joining a game by its code.
import server/backend { User }
import ./access
import ./account { name_of }
import ./game { Game }
import ./machine { Idea }
import ./state { State }

pub type Admission = open | already_playing | refused(Text)

pub data Invitation {
  title: Text,
  host: Text,
  ends: List<Idea>,
  player_count: Int,
  admission: Admission,
}

export query preview(user: User, db: State, code: Text) -> Invitation {
  (_, game) = access.invited_game(db, code)
  invitation(db, game, user.id)
}

pub fn invitation(db: State, game: Game, viewer: Str) -> Invitation {
  Invitation {
    title: game.title,
    host: name_of(db, game.players[0]),
    ends: game.machine.steps.filter(step => step.author is none).map(step => step.idea),
    player_count: game.players.size,
    admission: if game.players.has(viewer) {
      :already_playing
    } else if game.why_closed() is some(reason) {
      :refused(reason)
    } else {
      :open
    },
  }
}

// Returns the game's id.
export mutation accept(user: User, edit db: State, code: Text) -> Text {
  (id, found) = access.invited_game(db, code)
  var game = found
  game.join(user.id)
  db.save_game(id, game)
  id
}
