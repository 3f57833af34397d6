import ./game { all_doubt, started, win_round }

fn board(game: Game) -> List<Text> {
  standings(game).map(it => "{it.place}. {it.score.player} {it.score.points}")
}

test "a win is worth three points, and the host loses nothing beside the two ends" {
  var game = started()
  win_round(edit game, "bo")
  expect board(game) == ["1. bo 3", "2. ann 0", "2. cy 0"]
}

test "the authors on both sides lose a point as soon as a gap is picked, and nobody else does" {
  var game = started(4)
  win_round(edit game, "bo")
  all_doubt(edit game, 1)
  expect board(game) == ["1. bo 2", "2. ann 0", "2. cy 0"]

  win_round(edit game, "cy")  // The machine is now: sneeze, bo, cy, hat.
  all_doubt(edit game, 1)
  expect board(game) == ["1. cy 2", "2. bo 1", "3. ann 0"]

  win_round(edit game, "ann")  // sneeze, bo, ann, cy, hat
  all_doubt(edit game, 3)
  expect board(game) == ["1. ann 3", "2. bo 1", "2. cy 1"]
}

test "someone who wrote both neighbors loses one point" {
  var game = started()
  win_round(edit game, "bo")
  all_doubt(edit game, 0)
  win_round(edit game, "bo")
  all_doubt(edit game, 1)
  expect board(game)[0] == "1. bo 4"
  expect blamed_for(game.repairs[2]) == ["bo"]
}
