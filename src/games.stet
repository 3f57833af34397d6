// Hosting a game, and listing one's own.
import server/backend { Now, Tx, User }
import ../share/props { Prop }
import ./access
import ./game { Game, Plan, Stage }
import ./naming { name_in }
import ./secret_ids
import ./state { State }

pub data Summary {
  key id: Text,
  title: Text,
  props: List<Prop>,
  players: List<Text>,
  stage: Stage,
  round: Int,
  round_count: Int,
  is_my_move: Bool,
}

export query mine(user: User, db: State) -> List<Summary> {
  access.own_games(db, user).map(((id, game)) => summary(db, id, game, user.id))
}

pub fn summary(db: State, id: Str, game: Game, viewer: Str) -> Summary {
  Summary {
    id,
    title: game.title,
    props: game.machine.steps.map(step => step.idea.prop),
    players: game.players.map(player => name_in(db, id, player)),
    stage: game.stage,
    round: game.round(),
    round_count: game.round_count,
    is_my_move: game.is_waiting_for(viewer),
  }
}

// Returns the new game's id. `after` is a finished game, whose players are invited to this one.
export mutation host(
  user: User,
  now: Now,
  edit db: State,
  edit tx: Tx,
  after: Text?,
  plan: Plan,
) -> Text {
  access.check_may_host(db, user)
  id = tx.new_id()
  code = secret_ids.unused_code(db, edit tx)
  if after is some(last_id) {
    access.change_game(edit db, user, now, last_id, last => last.offer_sequel(code))
  }

  // If the new game were added before the offer is saved in the last one, the proofs of State.rules
  // for this route would run out of time.
  db.add_game(id, Game(user.id, plan, code))
  id
}
