// What a player sees of a game.
import server/backend { User }
import ./access
import ./account { name_of }
import ./game { Stage }
import ./machine { Idea, Step }
import ./state { State }

// `author` is a name. The first and last events have none, and their round is 0.
pub data ShownStep { idea: Idea, author: Text?, round: Int }

pub data Board {
  id: Text,
  title: Text,
  code: Text,
  stage: Stage,
  round: Int,
  round_count: Int,
  steps: List<ShownStep>,
  open_gap: Int?,  // the gap that the next step will go in, if that's settled
}

export query show(user: User, db: State, id: Text) -> Board {
  game = access.game(db, user, id)
  Board {
    id,
    title: game.title,
    code: game.code,
    stage: game.stage,
    round: game.round(),
    round_count: game.round_count,
    steps: game.machine.steps.map(step => shown_step(db, step)),
    open_gap: match game.stage {
      :gathering => 0
      :writing | :judging => game.repairs.last()?.gap
      :doubting | :finished => none
    },
  }
}

fn shown_step(db: State, step: Step) -> ShownStep {
  ShownStep { idea: step.idea, author: step.author.map(id => name_of(db, id)), round: step.round }
}
