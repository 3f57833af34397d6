// Hosting a game, and listing one's own.
import server/backend { Tx, User }
import ../share/props { Prop }
import ./access
import ./game { Game, Plan }
import ./state { State }

pub data Summary { key id: Text, title: Text, props: List<Prop> }

export query mine(user: User, db: State) -> List<Summary> {
  access.own_games(db, user).map(((id, game)) => Summary {
    id,
    title: game.title,
    props: game.machine.steps.map(step => step.idea.prop),
  })
}

// Returns the new game's id.
export mutation host(user: User, edit db: State, edit tx: Tx, plan: Plan) -> Text {
  id = tx.new_id()
  db.save_game(id, Game(user.id, plan))
  id
}
