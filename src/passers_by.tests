// People who come and go don't decide a game.
import tasks
import test_tabs
import server/scenarios { wait }
import ./account { joined }
import ./helpers/party { Party, writing }
import ./invitations
import ./main { play }
import ./moves

with scenarios

fn Party.answer_count(self) -> Int { @seen_by(@ann).answers.count }

// The first round's steps, best first, as in "bo 3".
fn Party.verdicts(self) -> List<Text> {
  @seen_by(@ann).reports[0].verdicts.map(verdict => "{verdict.author} {verdict.votes}")
}

test "fourteen who join, vote and leave don't outvote the players" {
  play(() => {
    (party, di) = (writing(), joined("di"))
    party.admit(di)
    party.all_write(["A cat", "A bell", "A goat"])
    di.send(party.propose("A duck"))
    for number in 0..14 {
      guest = joined("guest{number}")
      party.admit(guest)
      guest.send(party.vote_for("A duck"))
      party.leave(guest)
    }

    expect party.answer_count() == 0
    for voter in [party.ann, party.cy, di] { voter.send(party.vote_for("A bell")) }
    party.bo.send(party.vote_for("A cat"))
    expect party.verdicts() == ["bo 3", "ann 1", "cy 0", "di 0"]
    expect party.seen_by(party.ann).steps[1].author == "bo"
  })
}

test "a vote for a gap goes with someone who leaves or is removed" {
  play(() => {
    (party, di) = (writing(), joined("di"))
    party.elect(["A cat", "A bell", "A goat"], 1)
    party.admit(di)
    for voter in [party.cy, di] { voter.send(party.doubt(1)) }
    party.ann.send(party.doubt(0))
    expect party.answer_count() == 3
    party.leave(party.cy)
    expect party.answer_count() == 2
    party.ann.send(party.remove(2))
    expect party.answer_count() == 1

    party.bo.send(party.doubt(1))
    shown = party.seen_by(party.ann)
    expect shown.open_gap == 0 and shown.reports[1].doubts == 1
  })
}

test "someone who comes back has yet to vote, and a leaver's step can win" {
  play(() => {
    party = writing()
    party.all_write(["A cat", "A bell", "A goat"])
    party.cy.send(party.vote_for("A bell"))
    party.leave(party.cy)
    party.admit(party.cy)
    answers = copy party.seen_by(party.cy).answers
    expect answers.awaited == ["ann", "bo", "cy"] and not answers.ballot.any(it => it.has_my_vote)
    expect party.cy.send(party.vote_for("A goat")) fails e and e.kind is :forbidden

    party.leave(party.cy)
    for voter in [party.ann, party.bo] { voter.send(party.vote_for("A goat")) }
    expect party.verdicts() == ["cy 2", "ann 0", "bo 0"]
    best = copy party.seen_by(party.ann).scores[0]
    expect best.name == "cy" and best.points == 3
  })
}

test "a vote can't be closed on the answer of someone who has left" {
  play(() => {
    party = writing()
    party.all_write(["A cat", "A bell", "A goat"])
    (vote, stop_waiting) = (party.vote_for("A cat"), party.move_on())
    party.bo.send(vote)
    wait(3m)
    expect party.seen_by(party.ann).may_move_on
    party.leave(party.bo)
    expect party.ann.send(stop_waiting) fails e and e.message == "Nobody has answered yet."
  })
}

const seats_are_held = "This game is full until the hat closes."

test "those who leave during the writing hold their seats until the hat closes" with test_tabs {
  play(() => {
    (party, di, eve) = (writing(), joined("di"), joined("eve"))
    party.admit(di)
    writer_count = each(3, 0, 8)
    guests = List.filled_by(8, number => joined("guest{number}"))
    for number, guest in guests {
      party.admit(guest)
      if number < writer_count { guest.send(party.propose("Guest {number} trips")) }
      party.leave(guest)
    }

    tab = eve.open_tab("/join/{party.code}")
    expect tab.is_visible(seats_are_held) and not tab.is_visible("Join this game")
    expect party.admit(eve) fails e and e.message == seats_are_held

    // Taking a seat back frees none.
    guests[7].open_tab("/join/{party.code}").click("Join this game")
    expect party.seen_by(guests[7]).players.size == 5
    expect party.admit(eve) fails e and e.message == seats_are_held

    party.all_write(["A cat", "A bell", "A goat"])
    di.send(party.propose("A duck"))
    if writer_count < 8 { party.ann.send(party.move_on()) }
    expect party.seen_by(party.ann).answers.ballot.size == 4 + writer_count
    party.admit(eve)
  })
}

test "when someone leaves as the last vote arrives, theirs counts only if it closed first" {
  play(() => {
    party = writing()
    party.all_write(["A cat", "A bell", "A goat"])
    party.cy.send(party.vote_for("A bell"))
    party.bo.send(party.vote_for("A goat"))
    senders = [party.ann, party.cy]
    calls = [party.vote_for("A bell"), Server.moves.leave(party.id)]
    replies = simulate(only: [], () => tasks.map_index(2, i => senders[i].post_call(calls[i])))
    expect replies.all(reply => reply.status() == 200)
    expect party.verdicts() == ["bo 2", "cy 1", "ann 0"]
      or party.verdicts() == ["bo 1", "cy 1", "ann 0"]
  })
}

test "when a leaver and two newcomers join at once, the leaver and one newcomer get in" {
  play(() => {
    party = writing()
    for number in 0..8 { party.admit(joined("guest{number}")) }
    party.leave(party.cy)
    (joiners, joining) =
      ([party.cy, joined("di"), joined("eve")], Server.invitations.accept(party.code))
    replies = simulate(only: [], () => tasks.map_index(3, i => joiners[i].post_call(joining)))
    expect replies[0].status() == 200 and replies.count(reply => reply.status() == 200) == 2
    expect party.seen_by(party.ann).players.size == 12
  })
}
