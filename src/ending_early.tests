// A host ends a game before its last round.
import test_tabs { css }
import server/scenarios
import ./helpers/party { writing }
import ./main { play }
import ./moves

with scenarios

test "only the host can end a game early, and the steps in the hat stay secret" with test_tabs {
  play(() => {
    party = writing()
    party.elect(["A cat", "A bell", "A goat"], 1)
    party.all_doubt(0)
    party.cy.send(party.propose("A secret duck"))
    expect party.bo.send(Server.moves.end_early(party.id)) fails e and e.kind is :forbidden

    tab = party.open(party.ann)
    for label in ["Game menu", "End the game early", "End it"] { tab.click(label) }
    expect tab.texts(css(".champion > *")) == ["🏆", "bo", "Chief inventor, with 2 points"]
    expect not tab.received_text().contains("secret duck")
    expect party.bo.send(party.propose("A boot")) fails e and e.kind is :invalid
  })
}
