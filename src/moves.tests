// These call the server directly, as anyone could.
import tasks
import server/scenarios { anonymous, kill }
import ./account { joined, signed_in }
import ./helpers/party { gathered, writing }
import ./main { play }

with scenarios

test "the server refuses a start by anyone but the host, and a vote for one's own step" {
  play(() => {
    party = gathered()
    expect party.bo.send(Server.moves.start(party.id)) fails e and e.kind is :forbidden
    party.ann.send(Server.moves.start(party.id))
    party.all_write(["A cat", "A bell", "A goat"])
    expect party.bo.send(party.vote_for("A bell")) fails e
      and e.message == "You can't vote for your own step."
    expect party.seen_by(party.bo).answers.count == 0
  })
}

test "an answer that arrives a round late is refused, though its stage is open again" {
  play(() => {
    party = writing(4)
    late_step = party.propose("A snail")
    party.elect(["A cat", "A bell", "A goat"], 1)
    late_doubt = party.doubt(0)
    party.all_doubt(0)
    expect party.cy.send(late_step) fails e and e.message.starts_with("The hat has closed")

    party.all_write(["A duck", "A boot", "A magnet"])
    ballot = copy party.seen_by(party.cy).answers.ballot
    choice = ballot.first_where(it => not it.is_mine) else never
    expect party.cy.send(Server.moves.vote(party.id, 1, choice.id)) fails e and e.kind is :invalid
    expect party.seen_by(party.cy).answers.count == 0

    for voter in [party.ann, party.cy] { voter.send(party.vote_for("A boot")) }
    party.bo.send(party.vote_for("A duck"))
    expect party.cy.send(late_doubt) fails e and e.kind is :invalid
    expect party.seen_by(party.cy).answers.count == 0
  })
}

test "an outsider can't watch or play, even if they're an admin" {
  play(() => {
    party = writing()
    for outsider in [joined("mal"), signed_in("admin")] {
      expect party.seen_by(outsider) fails e and e.kind is :not_found
      expect outsider.send(party.propose("A ghost")) fails e and e.kind is :not_found
    }

    expect party.seen_by(anonymous()) fails e and e.kind is :signed_out
  })
}

test "when everyone votes at once, the winner is put in just once" {
  play(() => {
    party = writing()
    party.all_write(["A cat", "A bell", "A goat"])
    voters = [party.ann, party.bo, party.cy, party.cy]
    votes = ["A goat", "A goat", "A cat", "A bell"].map(text => party.vote_for(text))
    _ = simulate(only: [], () => tasks.map_index(4, i => voters[i].post_call(votes[i])))
    texts = party.seen_by(party.ann).steps.map(step => step.idea.text)
    expect texts == ["Someone sneezes", "A goat", "A hat serves soup"]
  })
}

test "the closing vote counts once, even if the server crashes or its disk fails" {
  play(() => {
    party = writing()
    party.all_write(["A cat", "A bell", "A goat"])
    party.ann.send(party.vote_for("A bell"))
    party.bo.send(party.vote_for("A goat"))
    (cy, vote) = (party.cy.with_header("idempotency-key", "last-vote"), party.vote_for("A bell"))
    _ = simulate(() => cy.post_call(vote))
    cy.send(vote)
    expect party.seen_by(party.ann).steps.map(step => step.author else "") == ["", "bo", ""]
  })
}

test "the order of the submissions still breaks a tie after a restart" {
  play(() => {
    party = writing()
    party.cy.send(party.propose("A goat"))
    party.bo.send(party.propose("A bell"))
    kill()
    scenarios.start([])
    party.ann.send(party.propose("A cat"))
    party.ann.send(party.vote_for("A bell"))
    party.bo.send(party.vote_for("A goat"))
    party.cy.send(party.vote_for("A cat"))
    expect party.seen_by(party.ann).steps[1].idea.text == "A goat"
  })
}
