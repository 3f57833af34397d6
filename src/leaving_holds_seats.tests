// Someone who leaves during the writing holds their seat, and the hat waits for their step.
import tasks
import test_tabs { css }
import server/scenarios { kill }
import ./account { joined }
import ./game { Game, Stage, soup_hat, started, win_round, write }
import ./helpers/party { writing }
import ./invitations
import ./main { play }

// ## The seat

test "a held seat can be taken back, even after a removal, and twelve players are simply full" {
  var game = started()
  for number in 4..=12 { game.join("player {number}") }
  if each(true, false) { game.leave("cy") } else { game.remove("ann", "cy", "NEW") }
  expect game.join("di") fails e and e.message == "This game is full until the hat closes."
  game.join("cy")
  expect game.join("di") fails e and e.message == "This game is full."
}

test "no seat is held outside the writing" {
  stage = each(Stage.gathering, :doubting, :judging)
  var game = if stage is :gathering { Game("ann", soup_hat(), "CODE") } else { started() }
  if stage is :doubting { win_round(edit game, "bo") }
  if stage is :judging { write(edit game, ["ann", "bo", "cy"]) }
  for number in 0..20 {
    expect game.join("friend {number}") succeeds
    game.leave("friend {number}")
  }
}

const seats_are_held = "This game is full until the hat closes."

test "those who leave during the writing hold their seats until the hat closes"
    with scenarios, test_tabs {
  play(() => {
    (party, di, eve) = (writing(), joined("di"), joined("eve"))
    party.admit(di)
    writer_count = each(3, 0, 8)
    passers_by = List.filled_by(8, number => joined("friend{number}"))
    for number, passer_by in passers_by {
      party.admit(passer_by)
      if number < writer_count { passer_by.send(party.propose("Friend {number} trips")) }
      party.leave(passer_by)
    }

    tab = eve.open_tab("/join/{party.code}")
    expect tab.is_visible(seats_are_held) and not tab.is_visible("Join this game")
    expect party.admit(eve) fails e and e.message == seats_are_held

    // Taking a seat back frees none.
    passers_by[7].open_tab("/join/{party.code}").click("Join this game")
    expect party.seen_by(passers_by[7]).players.size == 5
    expect party.admit(eve) fails e and e.message == seats_are_held

    party.all_write(["A cat", "A bell", "A goat"])
    di.send(party.propose("A duck"))
    if writer_count < 8 { party.ann.send(party.move_on()) }
    expect party.seen_by(party.ann).answers.ballot.size == 4 + writer_count
    party.admit(eve)
  })
}

test "when a leaver and two newcomers join at once, the leaver and one newcomer get in"
    with scenarios {
  play(() => {
    party = writing()
    for number in 0..8 { party.admit(joined("friend{number}")) }
    party.leave(party.cy)
    (joiners, joining) =
      ([party.cy, joined("di"), joined("eve")], Server.invitations.accept(party.code))
    replies = simulate(only: [], () => tasks.map_index(3, i => joiners[i].post_call(joining)))
    expect replies[0].status() == 200 and replies.count(reply => reply.status() == 200) == 2
    expect party.seen_by(party.ann).players.size == 12
  })
}

// ## The hat's wait

test "the hat waits for someone who leaves without writing, until the host moves on"
    with scenarios, test_tabs {
  play(() => {
    party = writing()
    party.bo.send(party.propose("A bell"))
    party.cy.send(party.propose("A goat"))
    party.leave(party.ann)
    host = party.open(party.bo)
    expect host.has_text(css(".stage"), "the hat also waits for the 1 player who left")
    for label in ["Stop waiting", "Move on"] { host.click(label) }
    expect party.seen_by(party.bo).stage is :judging

    // It's only that hat that waits for them.
    party.bo.send(party.vote_for("A goat"))
    party.cy.send(party.vote_for("A bell"))
    for player in [party.bo, party.cy] { player.send(party.doubt(0)) }
    party.bo.send(party.propose("A duck"))
    party.cy.send(party.propose("A boot"))
    expect party.seen_by(party.bo).stage is :judging
  })
}

test "the hat closes by itself if whoever left had written" with scenarios {
  play(() => {
    party = writing()
    party.cy.send(party.propose("A goat"))
    party.leave(party.cy)
    party.ann.send(party.propose("A cat"))
    expect party.seen_by(party.bo).stage is :writing
    party.bo.send(party.propose("A bell"))
    expect party.seen_by(party.bo).answers.ballot.size == 3
  })
}

test "when the last writer is removed as they send their step, it's in the hat just if they're told so"
    with scenarios {
  play(() => {
    party = writing()
    party.ann.send(party.propose("A cat"))
    senders = [party.ann, party.bo, party.cy]
    calls = [party.remove(2), party.propose("A bell"), party.propose("A goat")]
    replies = simulate(only: [], () => tasks.map_index(3, i => senders[i].post_call(calls[i])))
    expect replies[0].status() == 200 and replies[1].status() == 200

    shown = party.seen_by(party.ann)
    if replies[2].status() == 200 {
      expect shown.stage is :judging and shown.answers.ballot.size == 3
    } else {
      expect replies[2].status() == 404
      expect shown.stage is :writing and shown.answers.count == 2
    }
  })
}

test "after a restart, the hat still waits for someone who left without writing" with scenarios {
  play(() => {
    party = writing()
    party.leave(party.cy)
    kill()
    scenarios.start([])
    for writer in [party.ann, party.bo] { writer.send(party.propose("A cat")) }
    expect party.seen_by(party.ann).stage is :writing
    party.admit(party.cy)
    expect party.seen_by(party.ann).answers.leaver_count == 0
    party.cy.send(party.propose("A goat"))
    expect party.seen_by(party.ann).stage is :judging
  })
}
