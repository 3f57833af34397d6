fn proposal(id: Str, author: Str, text: Str) -> Proposal {
  Proposal { id, author, idea: Idea { text, prop: :gear } }
}

// The ids are in a different order from the submissions.
fn hat_of_three() -> Hat {
  var hat = Hat()
  hat.submit(proposal("7", "ann", "A cat wakes"))
  hat.submit(proposal("9", "bo", "A bell rings"))
  hat.submit(proposal("2", "cy", "A goat faints"))
  hat
}

fn results(hat: Hat) -> List<Text> { hat.tip_out().map(entry => "{entry.author} {entry.votes}") }

test "the ballot is in the order of the ids, and marks only the viewer's own step and vote" {
  var hat = hat_of_three()
  hat.vote("ann", "9")
  hat.vote("bo", "2")
  marks = hat.ballot("ann").map(choice => "{choice.id} {choice.is_mine} {choice.has_my_vote}")
  expect marks == ["2 false false", "7 true false", "9 false true"]
}

test "nobody can vote for their own step, or for one that isn't there" {
  var hat = hat_of_three()
  expect hat.vote("ann", "7") fails e and e.message == "You can't vote for your own step."
  expect hat.vote("ann", "5") fails e and e.message == "That step isn't in this round's hat."
  expect hat.vote_count() == 0
}

test "a second vote replaces the first" {
  var hat = hat_of_three()
  hat.vote("ann", "9")
  hat.vote("ann", "2")
  hat.vote("bo", "2")
  expect results(hat) == ["ann 0", "bo 0", "cy 2"]
}

test "a rewritten step loses its place, but one that's sent again unchanged keeps it" {
  var hat = hat_of_three()
  hat.submit(proposal("3", "ann", "A cat wakes"))
  expect results(hat) == ["ann 0", "bo 0", "cy 0"]
  hat.submit(proposal("4", "ann", "A cat explodes"))
  expect results(hat) == ["bo 0", "cy 0", "ann 0"]
  expect hat.idea_by("ann")?.text == "A cat explodes"
}
