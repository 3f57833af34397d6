// Scores aren't saved. They're worked out from the machine and its repairs, so they can't drift.
import ../share/limits { points_per_win }
import ./game { Game, Repair }

pub data Score { player: Text, wins: Int, repairs: Int, points: Int }
pub data Standing { place: Int, score: Score }

// Those who lose a point for a repair. Someone who wrote both of its neighbors is listed once.
pub fn blamed_for(repair: Repair) -> List<Text> {
  var blamed = List<Text>()
  if repair.before.author is some(author) { blamed.push(author) }
  if repair.after.author is some(author) and not blamed.has(author) { blamed.push(author) }
  blamed
}

fn score(game: Game, player: Str) -> Score {
  claim result.points
    == 3 * game.machine.steps.count(step => step.author == player) - game.repairs.count(
      repair => repair.before.author == player or repair.after.author == player
    )

  wins = game.machine.steps.count(step => step.author == player)
  repairs = game.repairs.count(repair => blamed_for(repair).has(player))
  Score { player, wins, repairs, points: points_per_win * wins - repairs }
}

// Best first. An author who has left is still listed, so a host can't win by removing the leader.
pub fn standings(game: Game) -> List<Standing> {
  var contestants = copy game.players
  for step in game.machine.steps {
    if step.author is some(author) and not contestants.has(author) { contestants.push(author) }
  }

  ranked = contestants.map(player => score(game, player)).sorted_by(it => -it.points)
  ranked.map(own => Standing {
    place: 1 + ranked.count(other => other.points > own.points),
    score: own,
  })
}
