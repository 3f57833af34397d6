// A host ends a game before its last round.
import test_tabs { css }
import server/scenarios
import ./helpers/party { writing }
import ./helpers/tabs { press }
import ./main { play }
import ./moves

with scenarios

test "only the host can end a game early, and the steps in the hat stay secret" with test_tabs {
  play(() => {
    party = writing()
    party.elect(["A cat", "A bell", "A goat"], 1)
    party.all_doubt(0)
    party.cy.send(party.propose("A secret duck"))
    expect party.bo.send(Server.moves.end_early(party.id)) fails e and e.kind is :forbidden

    tab = party.open(party.ann)
    for label in ["Game menu", "End the game early", "End it"] { tab.click(label) }
    expect tab.texts(css(".champion > *")) == ["🏆", "bo", "Chief inventor, with 2 points"]
    expect not tab.received_text().contains("secret duck")
    expect party.bo.send(party.propose("A boot")) fails e and e.kind is :invalid
  })
}

test "a game that ends in its first round has no chief inventor, and everyone shares first place"
    with test_tabs {
  play(() => {
    party = writing()
    tab = party.open(party.cy)
    party.bo.send(party.propose("A bell"))
    party.ann.send(Server.moves.end_early(party.id))
    press(tab, "Logbook")
    expect tab.is_visible("No steps were added, so how it works will stay a mystery.")
    expect tab.count(css(".champion")) == 0
    expect tab.texts(css(".logbook h2")) == ["Round 1"]
    expect tab.is_visible("No step has been chosen.")
    expect tab.texts(css(".inventor")) == ["1. ann", "1. bo", "1. cy"]
    expect tab.texts(css(".scores tbody strong")) == ["0", "0", "0"]
    expect not tab.received_text().contains("A bell")
  })
}
