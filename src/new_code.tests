// A host keeps someone out by replacing the game's code.
import test_tabs { BrowserTab, css }
import server/scenarios { TestClient, wait }
import ./account { joined }
import ./board { Board }
import ./invitations
import ./main { play }
import ./moves
import ./party { Party, writing }

with scenarios, test_tabs

const no_such_code = "No game has that code. Check it, or ask for a new one."

// During play, the code is behind the menu.
fn Party.open_invitation(self, player: TestClient) -> BrowserTab {
  tab = @open(player)
  if @seen_by(player).stage is not :gathering {
    for label in ["Game menu", "Players and invitations"] { tab.click(label) }
  }

  tab
}

fn shown_code(tab: BrowserTab) -> Text { tab.texts(css(".invitation strong"))[0] }

test "a host keeps out someone who has left, by asking for a new code" {
  play(() => {
    (party, eve) = (writing(), joined("eve"))
    party.bo.send(party.propose("A bell"))
    party.admit(eve)
    eve.send(Server.moves.leave(party.id))
    due = party.seen_by(party.bo).due

    (host, guest) = (party.open_invitation(party.ann), party.open_invitation(party.bo))
    expect not guest.is_visible("New code")
    for label in ["New code", "Cancel"] { host.click(label) }
    expect party.seen_by(party.ann).code == party.code

    for label in ["New code", "Replace it"] { host.click(label) }
    expect eve.send(Server.invitations.accept(party.code)) fails e and e.message == no_such_code
    wait(3s)
    expect shown_code(guest) == shown_code(host)
    expect joined("di").send(Server.invitations.accept(shown_code(guest))) == party.id
    shown = party.seen_by(party.bo)
    expect shown.answers.my_idea?.text == "A bell" and shown.due == due
  })
}
