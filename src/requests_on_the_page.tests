// What a guest who has asked to join sees, and what the host does.
import test_tabs { BrowserTab, css, open_tab }
import server/scenarios { wait }
import ./account { joined }
import ./helpers/party { Party, at_stage, writing }
import ./helpers/tabs { play_by_form, press }
import ./main { play_with_guests }
import ./moves
import ./requests

with scenarios, test_tabs

fn Party.ask_by_form(self, name: Str) -> BrowserTab {
  tab = open_tab("/join/{@code}", browser: name)
  play_by_form(tab, name)
  wait(3s)
  tab
}

fn waiting(tab: BrowserTab) -> List<Text> { tab.texts(css(".waiting li > div")) }

const is_waiting = "Waiting for ann to let you in…"

test "a vote closes without a guest who is waiting, and the next waits for them once they're in" {
  play_with_guests(() => {
    party = at_stage(:judging)
    party.ann.send(party.vote_for("A bell"))
    party.bo.send(party.vote_for("A cat"))
    (ann, bo, gus) = (party.open(party.ann), party.open(party.bo), party.asked_by("Gus"))
    gus.send(Server.requests.ask(party.code))
    tab = gus.open_tab("/join/{party.code}")
    wait(3s)
    expect waiting(ann) == ["Gus"] and tab.is_visible(is_waiting)
    expect not bo.received_text().contains("Gus")
    expect not bo.received_text().contains(party.seen_by(party.ann).waiting[0].id)
    expect not tab.received_text().contains("A bell") and not tab.received_text().contains(party.id)
    expect gus.send(party.vote_for("A bell")) fails e and e.kind is :not_found

    party.cy.send(party.vote_for("A bell"))
    expect party.seen_by(party.bo).reports[0].verdicts.map(it => it.votes) == [2, 1, 0]
    press(ann, "Let in Gus")
    wait(1s)
    expect tab.address() == "/games/{party.id}" and ann.count(css(".waiting")) == 0
    expect tab.is_visible("Waiting for ann, bo, cy and Gus.")
  })
}

test "a guest can cancel, can ask again if turned away, and is never sent a new code" {
  play_with_guests(() => {
    party = writing()
    (gus, hal, ann) = (party.ask_by_form("Gus"), party.ask_by_form("Hal"), party.open(party.ann))
    expect waiting(ann) == ["Gus", "Hal"]
    press(hal, "Cancel")
    expect waiting(ann) == ["Gus"] and hal.is_visible("Ask to join")
    expect not hal.screen().contains("didn't let you in")

    press(ann, "Turn away Gus")
    expect gus.is_visible("The host didn't let you in.")
    press(gus, "Ask to join")
    expect waiting(ann) == ["Gus"] and not gus.screen().contains("didn't let you in")

    party.ann.send(Server.moves.new_code(party.id))
    wait(3s)
    expect ann.count(css(".waiting")) == 0
    expect gus.is_visible("No game has that code. Check it, or ask for a new one.")
    expect not gus.received_text().contains(party.seen_by(party.ann).code)
  })
}

test "each refusal is shown to whoever it's for" {
  play_with_guests(() => {
    party = at_stage(:doubting)
    for number in 0..8 { party.admit(joined("friend{number}")) }
    gus = party.ask_by_form("Gus")
    for number in 0..11 { _ = party.asked_by("g{number}") }
    hal = party.ask_by_form("Hal")
    expect hal.screen().contains("Too many people are waiting. Try again soon.")
    expect hal.is_visible("Ask to join")

    ann = party.open(party.ann)
    press(ann, "Let in g0")
    press(ann, "Let in Gus")
    expect ann.screen().contains("This game is full.") and waiting(ann).size == 11
    expect gus.is_visible(is_waiting)

    party.ann.send(Server.moves.end_early(party.id))
    wait(3s)
    expect gus.is_visible("This machine is already finished.") and not gus.is_visible("Cancel")
  })
}

test "a guest who was let in while their page was closed goes straight to the game" {
  play_with_guests(() => {
    party = writing()
    party.ask_by_form("Gus").close()
    party.ann.send(party.let_in("Gus"))
    expect open_tab("/join/{party.code}", browser: "Gus").address() == "/games/{party.id}"
  })
}
