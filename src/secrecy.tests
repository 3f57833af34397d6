// Each of these plays a scene twice, changing only a secret, and fails if any route then tells an
// onlooker anything different. The secret is Bo's and Cy's. Ann, who hosts, looks on, and so do Di,
// who is another player, and Flo, who has only the invitation.
import calls { ExportCall }
import server/scenarios { Reply, TestClient, anonymous, wait }
import server/two_worlds { Worlds }
import ../share/joining { anyone_may_join }
import ./account { joined }
import ./game { Stage, Turn }
import ./games
import ./helpers/party { Party, writing }
import ./invitations
import ./machine { NewIdea }
import ./main { play }
import ./moves
import ./requests

with scenarios

data Room { party: Party, di: TestClient, flo: TestClient }

// Four friends have reached the second round's vote on the gaps. On the way, two_worlds sees each
// move of a round succeed, and each answer to a guest, so that it can try them itself when the
// scene is over.
fn doubting_room() -> Room {
  room = Room { party: writing(), di: joined("di"), flo: joined("flo") }
  room.party.admit(room.di)
  room.party.all_write(["An egg", "A sock", "A ghost"])
  room.party.ann.send(room.party.move_on())
  for voter in [room.party.ann, room.party.cy, room.di] {
    voter.send(room.party.vote_for("A sock"))
  }

  room.party.bo.send(room.party.vote_for("An egg"))
  if anyone_may_join {
    (ida, _) = (room.party.asked_by("Ida"), room.party.asked_by("Jo"))
    room.party.ann.send(room.party.let_in("Ida"))
    room.party.ann.send(room.party.turn_away("Jo"))
    room.party.leave(ida)
  }

  room
}

fn writing_room() -> Room {
  room = doubting_room()
  room.party.all_doubt(0)
  room.di.send(room.party.doubt(0))
  room
}

fn judging_room() -> Room {
  room = writing_room()
  room.party.all_write(["A cat", "A bell", "A goat"])
  room.di.send(room.party.propose("A duck"))
  room
}

fn Room.keep_secret(self, edit worlds: Worlds, first: fn() -> Reply, second: fn() -> Reply) {
  _ = worlds.secretly_either(owner: @party.bo, outsiders: [@party.ann, @di, @flo], first, second)
}

// People come and go while the secret is kept, and the onlookers watch after each change.
fn Room.come_and_go(self, ends_early: Bool) {
  party = @party
  _ = party.seen_by(party.bo)  // two_worlds checks that Bo himself can tell the worlds apart.
  @try_moves_out_of_turn()
  party.leave(party.cy)
  @look()
  party.admit(party.cy)
  @look()
  party.ann.send(party.remove(3))  // Cy now has the last seat.
  @look()
  party.ann.send(Server.moves.new_code(party.id))
  @look()
  party.admit(@flo)
  if ends_early { party.ann.send(Server.moves.end_early(party.id)) }
  @try_moves_out_of_turn()
}

fn Room.look(self) {
  code = copy @party.seen_by(@party.ann).code
  _ = @party.seen_by(@di)
  _ = @di.send(Server.games.mine())
  _ = @flo.send(Server.invitations.preview(code))
}

// Each onlooker sends every move for every other round and stage, so the refusals are compared too.
fn Room.try_moves_out_of_turn(self) {
  (id, shown) = (@party.id, @party.seen_by(@party.ann))
  var attempts = List<ExportCall<()>>()
  for round in 1..=3 {
    for stage in [Stage.doubting, :writing, :judging] {
      if round == shown.round and stage == shown.stage { continue }
      attempts.push(Server.moves.move_on(id, Turn { round, stage }))
      attempts.push(match stage {
        :doubting => Server.moves.doubt(id, round, 0)
        :writing => Server.moves.propose(id, round, NewIdea { text: "A bell", prop: :bell })
        else => Server.moves.vote(id, round, shown.answers.ballot.first()?.id else "none")
      })
    }
  }

  attempts.push(Server.moves.doubt(id, shown.round, 2))
  attempts.push(Server.moves.vote(id, shown.round, "none"))
  for onlooker in [@party.ann, @di, @flo] {
    for attempt in attempts { expect onlooker.send(attempt) fails _ }
    wait(1s)  // to stay under the limit on calls
  }

  expect @di.send(@party.move_on()) fails _
}

test "nobody can tell which gap another player has voted for" {
  set_time_limit(5m)
  ends_early = each(false, true)
  two_worlds.run(play, worlds => {
    room = doubting_room()
    party = room.party
    room.keep_secret(
      edit worlds,
      () => party.bo.post_call(party.doubt(0)),
      () => party.bo.post_call(party.doubt(1)),
    )
    room.come_and_go(ends_early)
  })
}

test "during the writing, nobody can tell who has written, or what" {
  set_time_limit(5m)
  ends_early = each(false, true)

  // The host may open the ballot, which shows the words. A test below has them do that.
  two_worlds.run(play, except: ["POST /_calls/moves/move_on"], worlds => {
    room = writing_room()
    party = room.party
    room.keep_secret(
      edit worlds,
      () => party.bo.post_call(party.propose("A bell")),
      () => party.cy.post_call(party.propose("A goat")),
    )

    // When Cy goes, everyone who's left has written in the first world, but not in the second.
    party.ann.send(party.propose("A cat"))
    room.di.send(party.propose("A duck"))
    room.come_and_go(ends_early)
  })
}

test "a held seat doesn't show whether its owner has written" {
  set_time_limit(5m)
  two_worlds.run(play, except: ["POST /_calls/moves/move_on"], worlds => {
    room = writing_room()
    party = room.party
    for number in 0..8 { party.admit(joined("friend{number}")) }
    room.keep_secret(
      edit worlds,
      () => party.bo.post_call(party.propose("A bell")),
      () => party.cy.post_call(party.propose("A goat")),
    )
    _ = party.seen_by(party.bo)
    party.leave(party.cy)
    room.look()
    expect party.admit(room.flo) fails e and e.message.ends_with("until the hat closes.")
  })
}

test "a guest's request, admission and name don't show whether they or their namesake wrote" {
  set_time_limit(5m)
  if not anyone_may_join { return }
  is_let_in = each(false, true)
  two_worlds.run(play, except: ["POST /_calls/moves/move_on"], worlds => {
    room = writing_room()
    party = room.party
    gus = party.asked_by("Gus")
    party.ann.send(party.let_in("Gus"))
    namesake = party.asked_by("gus")
    _ = worlds.secretly_either(
      owner: party.bo,
      outsiders: [party.ann, room.di, namesake, anonymous()],
      () => party.bo.post_call(party.propose("A bell")),
      () => gus.post_call(party.propose("A goat")),
    )
    _ = party.seen_by(party.bo)
    party.leave(gus)
    gus.send(Server.requests.ask(party.code))
    room.look()
    party.ann.send(if is_let_in { party.let_in("Gus") } else { party.turn_away("Gus") })
    party.ann.send(party.let_in("gus"))
    room.look()
  })
}

fn write_in_turn(party: Party, first: TestClient, second: TestClient) -> Reply {
  first.send(party.propose("A bell"))
  second.post_call(party.propose("A goat"))
}

test "while the vote is open, nobody can tell who wrote what, or who wrote first" {
  set_time_limit(5m)
  ends_early = each(false, true)
  two_worlds.run(play, worlds => {
    room = writing_room()
    party = room.party
    room.keep_secret(
      edit worlds,
      () => write_in_turn(party, party.bo, party.cy),
      () => write_in_turn(party, party.cy, party.bo),
    )
    party.ann.send(party.propose("A cat"))
    room.di.send(party.propose("A duck"))
    party.ann.send(party.vote_for("A bell"))
    expect room.di.send(party.vote_for("A duck")) fails _
    room.come_and_go(ends_early)
  })
}

// The first two write matching steps, in that order, and the third writes another.
fn write_matching(party: Party, writers: [TestClient], ideas: [NewIdea]) -> Reply {
  for i, idea in ideas { writers[i].send(Server.moves.propose(party.id, 2, idea)) }
  writers[2].post_call(party.propose("A goat"))
}

test "a choice's own author can't tell who else wrote it, or which of them was first" {
  set_time_limit(5m)
  anns = NewIdea { text: "A bell", prop: :bell }
  other = each(NewIdea { text: "a bell.", prop: :bell }, NewIdea { text: "A bell", prop: :goat })
  two_worlds.run(play, worlds => {
    room = writing_room()
    party = room.party
    room.keep_secret(
      edit worlds,
      () => write_matching(party, [party.ann, party.cy, party.bo], [anns, other]),
      () => write_matching(party, [party.bo, party.ann, party.cy], [other, anns]),
    )
    room.di.send(party.propose("A duck"))
    expect party.ann.send(party.vote_for("A bell")) fails e and e.kind is :forbidden
    room.look()
  })
}

test "nobody can tell whether steps match until the hat closes, or which did until the vote does" {
  set_time_limit(5m)
  two_worlds.run(play, worlds => {
    room = writing_room()
    party = room.party
    party.cy.send(party.propose("A goat"))
    party.ann.send(party.propose("A cat"))
    room.keep_secret(
      edit worlds,
      () => party.bo.post_call(party.propose("A goat")),
      () => party.bo.post_call(party.propose("A cat")),
    )
    _ = party.seen_by(party.bo)
    room.look()
    room.di.send(party.propose("A duck"))
    room.look()
  })
}

test "closing the hat early doesn't show who hadn't written" {
  set_time_limit(5m)
  two_worlds.run(play, worlds => {
    room = writing_room()
    party = room.party
    room.keep_secret(
      edit worlds,
      () => party.bo.post_call(party.propose("A bell")),
      () => party.cy.post_call(party.propose("A bell")),
    )
    party.ann.send(party.propose("A cat"))
    party.ann.send(party.move_on())
    room.come_and_go(false)
  })
}

test "nobody can tell how the votes stand" {
  set_time_limit(5m)
  ends_early = each(false, true)
  two_worlds.run(play, worlds => {
    room = judging_room()
    party = room.party
    room.keep_secret(
      edit worlds,
      () => party.bo.post_call(party.vote_for("A cat")),
      () => party.bo.post_call(party.vote_for("A goat")),
    )
    room.come_and_go(ends_early)
  })
}

test "a vote that's dropped doesn't show what it was for" {
  set_time_limit(5m)
  is_on_gaps = each(true, false)
  two_worlds.run(play, worlds => {
    room = if is_on_gaps { doubting_room() } else { judging_room() }
    party = room.party
    votes = if is_on_gaps {
      [party.doubt(0), party.doubt(1)]
    } else {
      [party.vote_for("A cat"), party.vote_for("A goat")]
    }

    room.keep_secret(
      edit worlds,
      () => party.bo.post_call(votes[0]),
      () => party.bo.post_call(votes[1]),
    )
    _ = party.seen_by(party.bo)
    party.ann.send(party.remove(1))
    room.look()

    // Nor does the result.
    for voter in [party.cy, room.di] { voter.send(votes[0]) }
    party.ann.send(votes[1])
    room.look()
  })
}

// The two vote differently, in whichever vote is open.
fn disagree(party: Party, first: TestClient, second: TestClient) -> Reply {
  is_on_gaps = party.seen_by(party.bo).stage is :doubting
  first.send(if is_on_gaps { party.doubt(0) } else { party.vote_for("A cat") })
  second.post_call(if is_on_gaps { party.doubt(1) } else { party.vote_for("A duck") })
}

test "once a vote has closed, nobody can tell who voted for what" {
  set_time_limit(5m)
  stage = each(Stage.doubting, :judging)
  two_worlds.run(play, worlds => {
    room = if stage is :doubting { doubting_room() } else { judging_room() }
    party = room.party
    room.keep_secret(
      edit worlds,
      () => disagree(party, party.bo, party.cy),
      () => disagree(party, party.cy, party.bo),
    )
    _ = party.seen_by(party.bo)
    party.ann.send(party.move_on())
  })
}

test "the first step that's submitted may be anywhere on the ballot" {
  play(() => {
    party = writing(12)
    var positions = Set<Int>()
    for round in 1..=12 {
      if round > 1 { party.all_doubt(0) }
      party.all_write(["A cat", "A bell", "A goat"])
      ballot = copy party.seen_by(party.ann).answers.ballot
      positions.add(ballot.find_where(choice => choice.is_mine) else never)
      party.ann.send(party.vote_for("A bell"))
      for voter in [party.bo, party.cy] { voter.send(party.vote_for("A cat")) }
    }

    expect positions.size > 1
  })
}
