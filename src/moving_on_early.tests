// Closing a stage before everyone has answered.
import test_tabs { css }
import server/scenarios { becomes_true, wait }
import ./account { joined }
import ./game { Plan, soup_hat }
import ./helpers/party { at_stage, gathered, seated, writing }
import ./main { play }
import ./moves

with scenarios

test "before the time is up, only the host can move on, and only with two answers" with test_tabs {
  play(() => {
    party = writing()
    party.ann.send(party.propose("A cat"))
    expect party.ann.send(party.move_on()) fails e and e.message.starts_with("Wait for a second")
    expect not party.seen_by(party.ann).may_move_on

    party.bo.send(party.propose("A bell"))
    expect party.bo.send(party.move_on()) fails e and e.message.starts_with("Only the host")
    expect not party.open(party.bo).is_visible("Stop waiting")

    host = party.open(party.ann)
    host.click("Stop waiting")
    host.click("Move on")
    expect host.count(css(".ballot button")) == 2
  })
}

test "once the time is up, any player can move on, and a lone step wins" with test_tabs {
  play(() => {
    party = writing()
    tab = party.open(party.cy)
    wait(170s)
    party.bo.send(party.propose("A bell"))
    expect party.cy.send(party.move_on()) fails e and e.kind is :forbidden
    expect becomes_true(15s, () => tab.is_visible("Time is up, but late answers still count."))
    wait(2s)
    tab.click("Stop waiting")
    tab.click("Move on")
    expect tab.is_visible("Round 1 goes to bo")
      and tab.is_visible("It was the only step in the hat.")

    // The next stage has its own three minutes.
    party.cy.send(party.doubt(0))
    expect party.cy.send(party.move_on()) fails e and e.kind is :forbidden
  })
}

test "at the slowest pace, the time is up after a day" {
  play(() => {
    plan = Plan { ..soup_hat(), pace: :slow_cooker }
    party = seated(joined("ann"), joined("bo"), joined("cy"), plan)
    party.ann.send(Server.moves.start(party.id))
    party.bo.send(party.propose("A bell"))
    wait(23h + 59m)
    expect party.cy.send(party.move_on()) fails e
      and e.message == "Only the host can move on before the time is up."
    wait(1m)
    party.cy.send(party.move_on())
    best = copy party.seen_by(party.cy).scores[0]
    expect best.name == "bo" and best.points == 3
  })
}

test "a stage that nobody has answered can't be closed, however late it is" {
  play(() => {
    party = if each(true, false) { writing() } else { gathered() }
    wait(1h)
    expect party.ann.send(party.move_on()) fails e and e.message == "Nobody has answered yet."
  })
}

test "a host who is slow to confirm doesn't close the next stage" with test_tabs {
  play(() => {
    party = writing()
    party.ann.send(party.propose("A cat"))
    party.bo.send(party.propose("A bell"))
    host = party.open(party.ann)
    host.click("Stop waiting")
    party.cy.send(party.propose("A goat"))
    for voter in [party.bo, party.cy] { voter.send(party.vote_for("A cat")) }
    wait(3s)
    host.click("Move on")
    expect host.has_text(css("body"), "The game has already moved on.")
    expect party.seen_by(party.ann).stage is :judging
  })
}

test "someone whose step arrives after the hat has closed is told so" with test_tabs {
  play(() => {
    party = writing()
    party.ann.send(party.propose("A cat"))
    party.bo.send(party.propose("A bell"))
    tab = party.open(party.cy)
    tab.type("Your step", "A snail")
    tab.set_network(:late_request(5s))
    tab.click("Drop it in the hat")
    party.ann.send(party.move_on())
    refusal = "The hat has closed, so your step didn't go in."
    expect becomes_true(20s, () => tab.has_text(css("body"), refusal))
    wait(20s)  // The page sent it again, and that's late too.
    expect party.seen_by(party.ann).answers.ballot.size == 2
  })
}

test "a vote that arrives after the host has moved on is refused, and isn't in the results" {
  play(() => {
    party = at_stage(:judging)
    late_vote = party.vote_for("A cat")
    party.ann.send(party.vote_for("A bell"))
    party.bo.send(party.vote_for("A goat"))
    party.ann.send(party.move_on())
    expect party.cy.send(late_vote) fails e
      and e.message == "That vote isn't open any more, so yours wasn't counted."
    verdicts = copy party.seen_by(party.cy).reports[0].verdicts
    expect verdicts.map(it => "{it.idea.text} {it.votes}") == ["A bell 1", "A goat 1", "A cat 0"]
    expect verdicts.map(it => it.is_winner) == [true, false, false]
  })
}
