// Who may leave or be removed, what they keep, and when the game goes with them. Their vote is in
// leaving_drops_votes.tests, and their seat in leaving_holds_seats.tests.
import test_tabs { css }
import server/scenarios { becomes_true, wait }
import ./games
import ./helpers/party { Party, gathered, writing }
import ./invitations
import ./main { play }
import ./moves

with scenarios

test "a removed player is shut out, but keeps their step and their score" with test_tabs {
  play(() => {
    party = writing()
    party.elect(["A cat", "A bell", "A goat"], 2)
    expect party.bo.send(party.remove(2)) fails e and e.kind is :forbidden

    (host, removed) = (party.open(party.ann), party.open(party.cy))
    for label in ["Game menu", "Players and invitations", "Remove cy", "Remove them"] {
      host.click(label)
    }

    expect becomes_true(5s, () => removed.has_text(css("h1"), "You aren't in this game."))
    expect party.cy.send(Server.invitations.accept(party.code)) fails e and e.kind is :not_found
    expect party.cy.send(Server.games.mine()).is_empty()

    shown = party.seen_by(party.ann)
    expect shown.steps[1].author == "cy" and shown.scores[0].name == "cy"
    expect not removed.received_text().contains(shown.code)
  })
}

test "a host can't take a finished machine away from a friend" {
  play(() => {
    party = writing(1)
    party.elect(["A cat", "A bell", "A goat"], 2)
    expect party.ann.send(party.remove(1)) fails e
      and e.message == "This machine is already finished."
    expect party.seen_by(party.bo).steps.size == 3

    // He can still leave by himself.
    party.leave(party.bo)
    expect party.seen_by(party.bo) fails e and e.kind is :not_found
  })
}

test "the list of players closes when the game ends, since nobody can be removed then"
    with test_tabs {
  play(() => {
    party = writing(1)
    host = party.open(party.ann)
    for label in ["Game menu", "Players and invitations"] { host.click(label) }
    expect host.is_visible("Remove bo")
    party.elect(["A cat", "A bell", "A goat"], 2)
    wait(3s)
    expect not host.is_visible("Remove bo") and host.is_visible("Host the next game")
  })
}

test "a game is deleted when its last player leaves" {
  play(() => {
    party = if each(true, false) { gathered() } else { writing() }
    for player in [party.ann, party.bo] { party.leave(player) }
    party.cy.send(Server.moves.leave(party.id, may_delete: true))
    expect party.ann.send(Server.invitations.preview(party.code)) fails e and e.kind is :not_found
  })
}

test "someone who was told that their steps will stay doesn't delete the machine" with test_tabs {
  play(() => {
    party = writing()
    party.elect(["A cat", "A bell", "A goat"], 2)
    tab = party.open(party.cy)
    for label in ["Game menu", "Leave the game"] { tab.click(label) }
    for player in [party.ann, party.bo] { party.leave(player) }
    wait(3s)
    expect tab.has_text(css("dialog"), "Your steps will stay")
    tab.click("Leave")
    expect party.seen_by(party.cy).steps.size == 3
    expect tab.has_text(css("body"), "Everyone else has left")

    // They can still go, once they've been warned.
    for label in ["Game menu", "Leave the game"] { tab.click(label) }
    expect tab.has_text(css("dialog"), "the machine will be deleted")
    tab.click("Leave")
    expect tab.address() == "/" and party.cy.send(Server.games.mine()).is_empty()
  })
}

// Ann and Bo each join or leave. A call that makes no sense, as in a finished game, is refused.
fn Party.reseat(self, is_ann_in: Bool, is_bo_in: Bool) {
  for (player, is_in) in [(@ann, is_ann_in), (@bo, is_bo_in)] {
    _ = if is_in {
      player.post_call(Server.invitations.accept(@code))
    } else {
      player.post_call(Server.moves.leave(@id))
    }
  }
}

test "whoever comes and goes, a machine is only deleted by someone who was warned" with test_tabs {
  set_time_limit(2m)
  play(() => {
    party = if each(true, false) { gathered() } else { writing(1) }
    if party.seen_by(party.cy).stage is :writing and each(true, false) {
      party.elect(["A cat", "A bell", "A goat"], 2)
    }

    party.reseat(each(true, false), each(true, false))
    tab = party.open(party.cy)
    for label in ["Game menu", "Leave the game"] { tab.click(label) }
    was_warned = tab.has_text(css("dialog"), "the machine will be deleted")
    party.reseat(each(true, false), each(true, false))
    is_last = party.seen_by(party.cy).players.size == 1
    wait(each(0s, 3s))  // The page may or may not have heard.
    tab.click("Leave")

    is_deleted = party.cy.post_call(Server.invitations.preview(party.code)).status() == 404
    expect is_deleted == (is_last and was_warned)
    expect party.cy.send(Server.games.mine()).is_empty() == (was_warned or not is_last)
  })
}
