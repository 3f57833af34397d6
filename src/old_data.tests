// test/old_data was written by the build at 2094ace, which took text that would now be refused or
// matched. Its one game is in the vote of round 2 of 3, and the admin hosts three guests.
import test_tabs { css }
import server/scenarios { TestClient, anonymous, as_user, checkpoint }
import ../share/joining { anyone_may_join }
import ./account { mailed_code, signed_in }
import ./guests
import ./helpers/party { Party }
import ./main { play }
import ./reset

const state_0: [u8] = embed "../test/old_data/state.0"
const state_1: [u8] = embed "../test/old_data/state.1"
const state_end: [u8] = embed "../test/old_data/state.end"

fn old_guest(session: Str) -> TestClient { as_user(session).with_header("cookie", "s={session}") }

// No password matches a hash that was made outside the test.
fn old_host() -> TestClient {
  since = checkpoint()
  anonymous().send(Server.reset.send_link("admin@example.com"))
  anonymous().send(Server.reset.set_password(mailed_code("admin", since), "a-password"))
  signed_in("admin")
}

test "a saved game keeps its look-alike names and choices, and plays to its end"
    with scenarios, test_tabs {
  if not anyone_may_join { return }
  files: [(Str, [u8])] = [
    ("data/state.0", state_0),
    ("data/state.1", state_1),
    ("data/state.end", state_end),
  ]
  play(files: files, () => {
    bo = old_guest("1edae06eba1b22b4ef2b3f89b5cf4957")
    party = Party {
      id: "0664a2397c648898edf0d6400be48e5f",
      code: "LTDG-XGVM",
      ann: old_host(),
      bo,
      cy: old_guest("40accb821f4b80c295bebe65c34874dc"),
      watcher: bo,
    }

    unseen = old_guest("ecf18dd3843bc3f6cd33d5121ea5031e")
    shown = party.seen_by(party.ann)
    expect shown.title == "\u{3164}" and shown.steps[1].idea.text == "\u{0}"
    expect shown.players.map(it => it.name) == ["Admin", "İpek", "ipek", "\u{3164}"]
    expect party.open(party.ann).texts(css(".ballot .words")).sorted()
      == ["A bell", "A duck", "The cat's tail", "The cat’s tail"]

    party.cy.send(party.vote_for("The cat's tail"))
    unseen.send(party.vote_for("A bell"))
    expect party.seen_by(unseen).reports[1].verdicts.map(it => "{it.idea.text} {it.votes}")
      == ["The cat's tail 2", "A bell 1", "The cat’s tail 1", "A duck 0"]

    party.all_doubt(0)
    unseen.send(party.doubt(0))
    party.all_write(["A goat", "A goat", "A goat"])
    unseen.send(party.propose("A goat…"))
    expect party.seen_by(unseen).stage is :finished

    since = checkpoint()
    unseen.send(Server.guests.create_account("una@example.com", "a-password", none))
    code = mailed_code("una", since)
    unseen.send(Server.guests.create_account("una@example.com", "a-password", code))
    expect party.open(signed_in("una")).texts(css(".inventor")).has("2. \u{3164}")
  })
}
