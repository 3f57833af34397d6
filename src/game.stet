// One game: who is playing, and the machine that they're building.
import server/store
import ../share/limits { max_rounds }
import ./machine { Idea, Machine }

pub type Title = Text
  where not it.is_blank() and it.char_count() <= 60, "Name it in up to 60 characters."

pub type RoundCount = Int where 1 <= it <= max_rounds, "Choose from 1 to 12 rounds."

// What the host decides before anyone joins.
pub data Plan { title: Title, first: Idea, last: Idea, round_count: RoundCount }

pub type Game {
  pub readonly title: Title,
  pub readonly round_count: RoundCount,
  pub readonly players: List<Text>,  // Their ids, in the order that they joined.
  pub readonly machine: Machine,
}

pub Game is store.Row

pub fn Game.new(host: Str, plan: Plan) -> Game {
  Game {
    title: plan.title,
    round_count: plan.round_count,
    players: [host],
    machine: Machine(plan.first, plan.last),
  }
}
