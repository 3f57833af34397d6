// Each of these plays a scene twice, changing only a secret, and fails if any route then tells Ann,
// the host, anything different.
import server/scenarios { Reply, TestClient }
import server/two_worlds
import ./main { play }
import ./party { Party, writing }

with scenarios

fn write_in_turn(party: Party, first: TestClient, second: TestClient) -> Reply {
  first.send(party.propose("A bell"))
  second.post_call(party.propose("A goat"))
}

test "while the vote is open, the host can't tell who wrote what, or who wrote first" {
  set_time_limit(5m)
  two_worlds.run(play, worlds => {
    party = writing()
    _ = worlds.secretly_either(
      owner: party.bo,
      outsiders: [party.ann],
      () => write_in_turn(party, party.bo, party.cy),
      () => write_in_turn(party, party.cy, party.bo),
    )
    party.ann.send(party.propose("A cat"))
    party.ann.send(party.vote_for("A bell"))
  })
}

test "during the writing, the host can't tell who has written, or what" {
  set_time_limit(5m)
  two_worlds.run(play, worlds => {
    party = writing()
    _ = worlds.secretly_either(
      owner: party.bo,
      outsiders: [party.ann],
      () => party.bo.post_call(party.propose("A bell")),
      () => party.cy.post_call(party.propose("A goat")),
    )
  })
}

test "removing a player doesn't show whether they had written" {
  set_time_limit(5m)
  two_worlds.run(play, worlds => {
    party = writing()
    _ = worlds.secretly_either(
      owner: party.bo,
      outsiders: [party.ann],
      () => party.bo.post_call(party.propose("A bell")),
      () => party.cy.post_call(party.propose("A bell")),
    )
    party.ann.send(party.propose("A cat"))
    party.ann.send(party.remove(2))
  })
}

test "the host can't tell how the votes stand" {
  set_time_limit(5m)
  two_worlds.run(play, worlds => {
    party = writing()
    party.all_write(["A cat", "A bell", "A goat"])
    _ = worlds.secretly_either(
      owner: party.bo,
      outsiders: [party.ann],
      () => party.bo.post_call(party.vote_for("A cat")),
      () => party.bo.post_call(party.vote_for("A goat")),
    )
  })
}

test "the first step that's submitted may be anywhere on the ballot" {
  play(() => {
    party = writing(12)
    var positions = Set<Int>()
    for round in 1..=12 {
      if round > 1 { party.all_doubt(0) }
      party.all_write(["A cat", "A bell", "A goat"])
      ballot = copy party.seen_by(party.ann).answers.ballot
      positions.add(ballot.find_where(choice => choice.is_mine) else never)
      party.ann.send(party.vote_for("A bell"))
      for voter in [party.bo, party.cy] { voter.send(party.vote_for("A cat")) }
    }

    expect positions.size > 1
  })
}
