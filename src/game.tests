pub fn soup_hat(round_count: RoundCount = 3) -> Plan {
  Plan {
    title: "Soup Hat",
    first: NewIdea { text: "Someone sneezes", prop: :sneeze },
    last: NewIdea { text: "A hat serves soup", prop: :hat },
    round_count,
    pace: :party,
  }
}

const crew: List<Text> = ["ann", "bo", "cy"]

// For tests that draw who acts. There are few, so that the same ones keep coming up.
pub type Person = Int where 0 <= it < 5

pub fn id_of(person: Person) -> Text { ["ann", "bo", "cy", "di", "eve"][person] }

// Ann hosts, and the first round's writing has begun.
pub fn started(round_count: RoundCount = 3) -> Game {
  var game = Game("ann", soup_hat(round_count), "CODE")
  for player in crew { game.join(player) }
  game.start("ann")
  game
}

// A proposal's id is its author's name, and its text has the round too, as in "bo 2".
pub fn write(edit game: Game, authors: [Str]) {
  round = game.round()
  for author in authors {
    idea = Idea { text: "{author} {round}", prop: :gear }
    game.propose(round, Proposal { id: author, author, idea })
  }
}

// Plays the rest of a round whose gap has been picked.
pub fn win_round(edit game: Game, winner: Str) {
  write(edit game, ["ann", "bo", "cy"])
  runner_up = if winner == "ann" { "bo" } else { "ann" }
  for voter in crew {
    game.vote(voter, game.round(), if voter == winner { runner_up } else { winner })
  }
}

pub fn all_doubt(edit game: Game, gap: Int) {
  for voter in crew { game.doubt(voter, game.round(), gap) }
}

fn texts(game: Game) -> List<Text> { game.machine.steps.map(step => Text(step.idea.text)) }

test "only the host starts a game, only once, and not alone" {
  var game = Game("ann", soup_hat(), "CODE")
  expect game.start("ann") fails e and e.message == "Wait for at least one friend to join."
  game.join("bo")
  expect game.start("bo") fails e and e.kind is :forbidden
  game.start("ann")
  expect game.stage is :writing
  expect game.start("ann") fails e and e.message == "This game has already started."
}

test "a tie goes to the earliest submission" {
  order = each(["cy", "ann", "bo"], ["bo", "cy", "ann"])
  var game = started()
  write(edit game, order)
  game.vote("ann", 1, "bo")
  game.vote("bo", 1, "cy")
  game.vote("cy", 1, "ann")
  expect texts(game) == ["Someone sneezes", "{order[0]} 1", "A hat serves soup"]
}

test "the most doubted gap is picked, and a tie goes to the one nearest the start" {
  (doubts, picked) = each(([2, 0, 2], 2), ([2, 1, 0], 0))
  var game = started()
  win_round(edit game, "bo")
  all_doubt(edit game, 0)
  win_round(edit game, "cy")
  game.doubt("ann", 3, 1)  // Ann then changes her mind.
  for i, voter in crew { game.doubt(voter, 3, doubts[i]) }
  expect game.repairs[2].gap == picked
}

test "each winner goes in its gap, and the last round ends the game" (choices: [(u8, u8); 12]) {
  var game = started(12), expected: List<Text> = ["Someone sneezes", "A hat serves soup"]
  for i, choice in choices {
    (gap, winner) = (Int(choice.0) % (i + 1), copy crew[choice.1 % 3])
    if i > 0 { all_doubt(edit game, gap) }
    win_round(edit game, winner)
    expected.insert(gap + 1, "{winner} {i + 1}")
    expect texts(game) == expected
  }

  expect game.stage is :finished
}

test "a move for another round or stage, or for a gap that isn't there, is refused" {
  var game = started()
  win_round(edit game, "bo")
  expect game.doubt("ann", 1, 0) fails _
  expect game.doubt("ann", 2, each(-1, 2)) fails e and e.message == "The machine has no such gap."
  expect write(edit game, ["ann"]) fails _
  all_doubt(edit game, 1)
  write(edit game, ["ann", "bo"])
  expect game.vote("ann", 2, "bo") fails _
  write(edit game, ["cy"])
  expect game.vote("ann", 1, "bo") fails _
  expect write(edit game, ["ann"]) fails _
}

test "nobody joins twice, or joins a game that's full or finished" {
  var full = started(), finished = started(1)
  full.join("bo")
  for number in 4..=12 { full.join("player {number}") }
  expect full.join("di") fails e and e.message == "This game is full."
  win_round(edit finished, "bo")
  expect finished.join("di") fails e and e.message == "This machine is already finished."
}

// Earlier builds could save this: 14 who joined, wrote and left are still awaited.
fn overfilled() -> Game {
  var game = started()
  for number in 0..14 {
    author: Text = "friend {number}"
    game.leavers.push(author)
    game.hat.submit(Proposal { id: author, author, idea: Idea { text: author, prop: :gear } })
  }

  game
}

test "a hat that was overfilled before seats were held plays on, and takes no newcomer" {
  var game = overfilled()
  expect game.join("di") fails e and e.message == "This game is full until the hat closes."
  for number in 0..9 { game.join("friend {number}") }
  expect game.join("friend 9") fails e and e.message == "This game is full."
  for number in 0..9 { game.leave("friend {number}") }
  win_round(edit game, "bo")
  expect game.repairs[0].entries.size == 17 and game.repairs[0].winner == "bo"
}

test "a vote that was saved with a leaver's in it still closes when the players have voted" {
  var game = started()
  write(edit game, ["ann", "bo", "cy"])
  game.hat.vote("gone", "ann")
  game.vote("ann", 1, "bo")
  game.vote("bo", 1, "cy")
  expect game.stage is :judging
  game.leave("cy")
  expect game.repairs[0].entries.map(entry => entry.votes) == [1, 1, 1]
}

pub fn write_same(edit game: Game, authors: [Str], text: Str) {
  for author in authors {
    game.propose(game.round(), Proposal { id: author, author, idea: Idea { text, prop: :gear } })
  }
}

// Earlier builds opened the ballot without looking for matching steps.
pub fn open_ballot_as_before(edit game: Game) { game.stage = :judging }

test "a ballot that was saved with matching steps apart plays on that way" {
  var game = started()
  write_same(edit game, ["bo", "cy"], "A bell")
  open_ballot_as_before(edit game)
  game.vote("bo", 1, "cy")
  game.vote("cy", 1, "bo")
  game.vote("ann", 1, "cy")
  expect game.repairs[0].entries.map(entry => entry.votes) == [1, 2]
  expect game.repairs[0].winner == "cy"
}
