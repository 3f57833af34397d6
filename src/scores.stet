// Scores aren't saved. They're worked out from the machine and its repairs, so they can't drift.
import ../share/limits { points_per_win }
import ./game { Game, Repair }

pub data Score { player: Text, wins: Int, repairs: Int, points: Int }
pub data Standing { place: Int, score: Score }

// Those who lose a point for a repair. Someone who wrote both of its neighbors is listed once.
pub fn blamed_for(repair: Repair) -> List<Text> {
  var blamed = List<Text>()
  if repair.before.author is some(author) { blamed.push(author) }
  if repair.after.author is some(author) and not blamed.has(author) { blamed.push(author) }
  blamed
}

spec fn is_right(game: Game, score: Score) -> Bool {
  score.wins == game.machine.steps.count(step => step.author == score.player)
    and score.repairs == game.repairs.count(
      repair => repair.before.author == score.player or repair.after.author == score.player
    )
    and score.points == 3 * score.wins - score.repairs
}

fn score(game: Game, player: Str) -> Score {
  claim result.player == player and is_right(game, result)

  wins = game.machine.steps.count(step => step.author == player)
  repairs = game.repairs.count(repair => blamed_for(repair).has(player))
  Score { player, wins, repairs, points: points_per_win * wins - repairs }
}

// Best first. An author who has left is still listed, so removing the leader doesn't unseat them.
pub fn standings(game: Game) -> List<Standing> {
  claim every standing in result { is_right(game, standing.score) }
  claim every player in game.players { result.any(it => it.score.player == player) }
  claim every step in game.machine.steps {
    if step.author is some(author) { result.any(it => it.score.player == author) }
  }

  claim result.all_distinct(it => it.score.player)
  claim every i in 1..result.size { result[i - 1].score.points >= result[i].score.points }
  claim every own in result {
    own.place == 1 + result.count(other => other.score.points > own.score.points)
  }

  var contestants = copy game.players
  for done, step in game.machine.steps {
    invariant contestants.all_distinct(it => it)
    invariant every player in game.players { contestants.has(player) }
    invariant every earlier in game.machine.steps[..done] {
      if earlier.author is some(author) { contestants.has(author) }
    }

    if step.author is some(author) and not contestants.has(author) { contestants.push(author) }
  }

  ranked = contestants.map(player => score(game, player)).sorted_by(it => -it.points)
  ranked.map(own => Standing {
    place: 1 + ranked.count(other => other.points > own.points),
    score: own,
  })
}
