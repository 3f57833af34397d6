fn proposal(id: Str, author: Str, text: Str) -> Proposal {
  Proposal { id, author, idea: Idea { text, prop: :gear } }
}

// The ids are in a different order from the submissions.
fn hat_of_three() -> Hat {
  var hat = Hat()
  hat.submit(proposal("7", "ann", "A cat wakes"))
  hat.submit(proposal("9", "bo", "A bell rings"))
  hat.submit(proposal("2", "cy", "A goat faints"))
  hat
}

fn results(hat: Hat) -> List<Text> { hat.tip_out().map(entry => "{entry.author} {entry.votes}") }

test "the ballot is in the order of the ids, and marks only the viewer's own step and vote" {
  var hat = hat_of_three()
  hat.vote("ann", "9")
  hat.vote("bo", "2")
  marks = hat.ballot("ann").map(choice => "{choice.id} {choice.is_mine} {choice.has_my_vote}")
  expect marks == ["2 false false", "7 true false", "9 false true"]
}

test "nobody can vote for their own step, or for one that isn't there" {
  var hat = hat_of_three()
  expect hat.vote("ann", "7") fails e and e.message == "You can't vote for your own step."
  expect hat.vote("ann", "5") fails e and e.message == "That step isn't in this round's hat."
  expect hat.vote_count() == 0
}

test "a second vote replaces the first" {
  var hat = hat_of_three()
  hat.vote("ann", "9")
  hat.vote("ann", "2")
  hat.vote("bo", "2")
  expect results(hat) == ["ann 0", "bo 0", "cy 2"]
}

test "a rewritten step loses its place, but one that's sent again unchanged keeps it" {
  var hat = hat_of_three()
  hat.submit(proposal("3", "ann", "A cat wakes"))
  expect results(hat) == ["ann 0", "bo 0", "cy 0"]
  hat.submit(proposal("4", "ann", "A cat explodes"))
  expect results(hat) == ["bo 0", "cy 0", "ann 0"]
  expect hat.idea_by("ann")?.text == "A cat explodes"
}

// Di's and Eve's steps match Bo's.
fn hat_with_echoes() -> Hat {
  var hat = hat_of_three()
  hat.submit(proposal("1", "eve", "a bell rings."))
  hat.submit(proposal("8", "di", "A BELL RINGS"))
  hat.closed()
}

test "matching steps are one choice, which is marked for each of their authors" {
  viewer = each("bo", "di", "eve")
  marks = hat_with_echoes().ballot(viewer).map(it => "{it.id} {it.idea.text} {it.is_mine}")
  expect marks == ["2 A goat faints false", "7 A cat wakes false", "9 A BELL RINGS true"]
}

test "none of its authors can vote for a choice, by any of its steps' ids" {
  var hat = hat_with_echoes()
  voter = each("bo", "di", "eve")
  expect hat.vote(voter, "9") fails e and e.message == "You can't vote for your own step."
  expect hat.vote(voter, each("1", "8")) fails e
    and e.message == "That step isn't in this round's hat."
  expect hat.vote_count() == 0
}

test "a choice is revealed as its earliest step, with the other authors in order" {
  var hat = hat_with_echoes()
  for voter in ["ann", "cy"] { hat.vote(voter, "9") }
  expect results(hat) == ["ann 0", "bo 2", "cy 0"]
  expect hat.tip_out()[1].idea.text == "A bell rings"
  expect hat.tip_out().map(entry => entry.also_by.join(" ")) == ["", "eve di", ""]
}
