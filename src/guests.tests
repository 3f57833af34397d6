// Scenes get their guests from `guest`.
import test_tabs { css }
import server/scenarios { TestClient, anonymous, as_user, wait }
import ./account { joined, signed_in }
import ./game { soup_hat }
import ./games
import ./invitations { answers_to }
import ./main { play, play_with_guests, play_with_little }
import ./moves
import ./party { gathered }
import ./people
import ./requests
import ./board

with scenarios

// They've given their name at the invitation with that code, and have yet to ask for a seat.
pub fn guest(name: Str, code: Str) -> TestClient {
  as_user(name).with_login(anonymous().post_call(Server.guests.sign_up(code, name)))
}

test "in the lobby a guest is seated at once, and only once" with test_tabs {
  play_with_guests(() => {
    party = gathered()
    gus = party.asked_by("Gus")
    gus.send(Server.requests.ask(party.code))
    expect party.open(party.bo).texts(css(".players li > :not(.avatar)"))
      == ["ann", "Host", "bo", "cy", "Gus", "Guest"]
  })
}

test "a guest needs a name and a working code, and a site that anyone may join" {
  play(() => {
    party = gathered()
    expect anonymous().send(Server.guests.sign_up("BBBB-BBBB", "Gus")) fails _
    for name in [" ", "x".repeat(101)] {
      body: Text = "\{\"code\":\"{party.code}\",\"name\":\"{name}\"}"
      expect anonymous().post("/_calls/guests/sign_up", body).contains("Enter a name of up to 100")
    }

    reply = anonymous().post_call(Server.guests.sign_up(party.code, "Gus"))
    expect (reply.status() == 200) == anyone_may_join
  })
}

test "a guest can't create a game, but can take one over and is offered the next" {
  play_with_guests(() => {
    party = gathered()
    gus = party.asked_by("Gus")
    for leaver in [party.ann, party.bo, party.cy] { leaver.send(Server.moves.leave(party.id)) }
    _ = party.ann.send(Server.invitations.accept(party.code))
    gus.send(Server.moves.start(party.id))
    gus.send(Server.moves.end_early(party.id))
    expect gus.send(Server.games.host(each(none, some(party.id)), soup_hat())) fails e
      and e.message == "Create an account to host a game."

    next = party.ann.send(Server.games.host(party.id, soup_hat()))
    :offered(code) = gus.send(Server.invitations.sequel(party.id)) else panic("there's no offer")
    gus.send(Server.requests.ask(code))
    expect gus.send(Server.board.show(next)).players.size == 2
  })
}

test "staff don't see guests, and can't give one a role or disable them" {
  play_with_guests(() => {
    (party, admin) = (gathered(), signed_in("admin"))
    id = copy party.seen_by(party.asked_by("Gus")).players[3].id
    expect admin.send(Server.people.list()).map(it => it.name) == ["Admin", "ann", "bo", "cy"]
    change = each(Server.people.set_role(id, :staff), Server.people.set_disabled(id, true))
    expect admin.send(change) fails e and e.kind is :not_found
  })
}

test "ten guests get no more guesses between them than one account" {
  play_with_guests(() => {
    party = gathered()
    for_account = answers_to(Server.invitations.accept("BBBB-BBBB"), [party.bo])
    guessers = List.filled_by(10, number => guest("mal{number}", party.code))
    for_guests = match each(0, 1, 2) {
      0 => answers_to(Server.invitations.preview("BBBB-BBBB"), guessers)
      1 => answers_to(Server.requests.ask("BBBB-BBBB"), guessers)
      else => answers_to(Server.guests.sign_up("BBBB-BBBB", "Mal"), [anonymous()])
    }

    expect for_guests <= for_account < 1000
    wait(5s)
    for code in [party.code, "BBBB-BBBB"] {
      expect guessers[0].send(Server.invitations.accept(code)) fails e and e.kind is :forbidden
    }
  })
}

test "the server takes only so many guests" {
  expect state.store_options.members.max_guests == 100_000
  play_with_little(() => {
    ann = signed_in("admin")
    code = copy ann.send(Server.board.show(ann.send(Server.games.host(none, soup_hat())))).code
    for name in ["Gus", "Hal"] { guest(name, code).send(Server.requests.ask(code)) }
    expect anonymous().send(Server.guests.sign_up(code, "Ida")) fails e
      and e.message == "We can't take more guests. Create an account to play."
  })
}

test "a full disk isn't taken for too many guests" {
  play_with_guests(() => {
    party = gathered()
    scenarios.set_disk_fault(:full)
    expect anonymous().send(Server.guests.sign_up(party.code, "Gus")) fails e
      and e.kind is :unreachable
  })
}
