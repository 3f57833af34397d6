// Three friends in one game, for scenes to start from.
import server/scenarios { TestClient }
import ./account { joined }
import ./board
import ./game { soup_hat }
import ./games
import ./invitations

pub data Party { id: Text, code: Text, ann: TestClient, bo: TestClient, cy: TestClient }

// Ann hosts.
pub fn gathered(round_count: Int = 3) -> Party {
  (ann, bo, cy) = (joined("ann"), joined("bo"), joined("cy"))
  id = ann.send(Server.games.host(soup_hat(round_count)))
  code = copy ann.send(Server.board.show(id)).code
  for guest in [bo, cy] { _ = guest.send(Server.invitations.accept(code)) }
  Party { id, code, ann, bo, cy }
}
