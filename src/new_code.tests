// A host keeps someone out by replacing the game's code.
import test_tabs { BrowserTab, css }
import server/scenarios { TestClient, wait }
import ./account { joined }
import ./board { Board }
import ./game { Stage, soup_hat }
import ./games
import ./helpers/party { Party, at_stage, writing }
import ./invitations
import ./main { play }
import ./moves

with scenarios, test_tabs

const no_such_code = "No game has that code. Check it, or ask for a new one."

// During play, the code is behind the menu.
fn Party.open_invitation(self, player: TestClient) -> BrowserTab {
  tab = @open(player)
  if @seen_by(player).stage is not :gathering {
    for label in ["Game menu", "Players and invitations"] { tab.click(label) }
  }

  tab
}

fn shown_code(tab: BrowserTab) -> Text { tab.texts(css(".invitation strong"))[0] }

test "a host keeps out someone who has left, by asking for a new code" {
  play(() => {
    (party, eve) = (writing(), joined("eve"))
    party.bo.send(party.propose("A bell"))
    party.admit(eve)
    party.leave(eve)
    due = party.seen_by(party.bo).due

    (host, friend) = (party.open_invitation(party.ann), party.open_invitation(party.bo))
    expect not friend.is_visible("New code")
    expect party.bo.send(Server.moves.new_code(party.id)) fails e and e.kind is :forbidden
    for label in ["New code", "Cancel"] { host.click(label) }
    expect party.seen_by(party.ann).code == party.code

    for label in ["New code", "Replace it"] { host.click(label) }
    expect eve.send(Server.invitations.accept(party.code)) fails e and e.message == no_such_code
    wait(3s)
    expect shown_code(friend) == shown_code(host)
    expect joined("di").send(Server.invitations.accept(shown_code(friend))) == party.id
    shown = party.seen_by(party.bo)
    expect shown.answers.my_idea?.text == "A bell" and shown.due == due
  })
}

fn Party.answer(self, player: TestClient, stage: Stage) {
  if stage is :doubting { player.send(@doubt(1)) }
  if stage is :writing { player.send(@propose("A duck")) }
  if stage is :judging { player.send(@vote_for("A cat")) }
}

test "at any stage, a new code shuts out all who had the old one, and changes nothing else" {
  set_time_limit(2m)
  play(() => {
    stage = each(Stage.gathering, :doubting, :writing, :judging)
    (party, eve) = (at_stage(stage), joined("eve"))
    party.answer(party.bo, stage)
    if each(true, false) {
      party.admit(eve)
      party.answer(eve, stage)
      party.leave(eve)
    }

    players = [party.ann, party.bo, party.cy]
    boards = players.map(player => party.seen_by(player))
    host = party.open_invitation(party.ann)
    wait(10s)
    for label in ["New code", "Replace it"] { host.click(label) }
    code = shown_code(host)
    for i, player in players { expect party.seen_by(player) == Board { ..boards[i], code } }

    expect eve.send(Server.invitations.accept(party.code)) fails e and e.message == no_such_code
    expect eve.open_tab("/join/{party.code}").screen().contains(no_such_code)
    expect eve.send(Server.invitations.accept(code)) == party.id
  })
}

test "a finished game gets no new code, and a new code ends its offer of the next" {
  play(() => {
    party = at_stage(:finished)
    expect party.ann.send(Server.moves.new_code(party.id)) fails e
      and e.message == "This machine is already finished."

    next_id = party.ann.send(Server.games.host(party.id, soup_hat()))
    tab = party.open(party.bo)
    expect tab.is_visible("Join the next game")
    party.ann.send(Server.moves.new_code(next_id))
    wait(3s)
    expect not tab.is_visible("Join the next game") and tab.is_visible("Host the next game")
    expect not tab.received_text().contains(party.ann.send(Server.board.show(next_id)).code)
  })
}
