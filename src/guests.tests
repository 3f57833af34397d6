// Scenes get their guests from `guest`.
import test_tabs { css, open_tab }
import server/scenarios { TestClient, anonymous, as_user, becomes_true, kill, start, wait }
import ./account { signed_in }
import ./board
import ./game { soup_hat }
import ./games
import ./helpers/party { gathered, hosted_by }
import ./helpers/tabs { play_by_form, press }
import ./invitations
import ./main { play, play_with_guests, play_without_mail }
import ./moves
import ./people
import ./requests

with scenarios

// They've given their name at the invitation with that code, and have yet to ask for a seat.
pub fn guest(name: Str, code: Str) -> TestClient {
  as_user(name).with_login(anonymous().post_call(Server.guests.sign_up(code, name)))
}

test "with no mail, two friends play a game by a link and a code" with test_tabs {
  play_without_mail(max_guests: 2, () => {
    admin = signed_in("admin")
    (id, code) = hosted_by(admin, soup_hat(1))
    ann = admin.open_tab("/games/{id}")
    (gus, hal) = (open_tab("/join/{code}", browser: "Gus"), open_tab("/", browser: "Hal"))
    hal.type("Invitation code", code)
    hal.click("Find the game")
    for (tab, name) in [(gus, "Gus"), (hal, "Hal")] {
      expect tab.has_text(css("hgroup"), "Hosted by Admin")
      play_by_form(tab, name)
      expect becomes_true(1s, () => tab.address() == "/games/{id}")
    }

    press(ann, "Start the game")
    for (tab, text) in [(ann, "A cat"), (gus, "A goat"), (hal, "A bell")] {
      tab.type("Your step", text)
      press(tab, "Drop it in the hat")
    }

    expect gus.texts(css(".ballot :disabled .words")) == ["A goat"]
    for (tab, text) in [(gus, "A bell"), (ann, "A goat"), (hal, "A goat")] {
      press(tab, css(".ballot .words", text: text))
    }

    for tab in [ann, gus, hal] { tab.close() }
    kill()
    start([])
    wait(scenarios.day * 60)
    later = open_tab("/games/{id}", browser: "Gus")
    expect later.texts(css(".contraption p")) == ["Someone sneezes", "A goat", "A hat serves soup"]
    expect later.texts(css(".champion > *")) == ["🏆", "Gus", "Chief inventor, with 3 points"]
    expect later.texts(css(".latest .winner small")) == ["by Gus, 2 votes"]
    later.click("Host the next game")
    expect later.is_visible("Create an account to host a game.")
    expect not later.is_visible("Create the game")
  })
}

test "a double press or a lost reply gives a guest one seat" with test_tabs {
  play_with_guests(() => {
    party = gathered()
    tab = open_tab("/join/{party.code}")
    tab.type("Your name", "Gus")
    tab.set_network(
      each(:lost_request(1), :lost_reply(1), :late_reply(5s), :repeat(5s)),
      only: each("guests/sign_up", "requests/ask"),
    )
    tab.double_click("Play as a guest")
    wait(45s)
    expect party.seen_by(party.ann).players.map(it => it.name) == ["ann", "bo", "cy", "Gus"]
    expect tab.address() == "/games/{party.id}"
  })
}

test "playing as a guest in two tabs gives one seat" with test_tabs {
  play_with_guests(() => {
    party = gathered()
    tabs = [open_tab("/join/{party.code}"), open_tab("/join/{party.code}")]
    for tab in tabs { tab.type("Your name", "Gus") }
    for tab in tabs { press(tab, "Play as a guest") }
    expect party.guests() == ["Gus"] and tabs.all(tab => tab.address() == "/games/{party.id}")
  })
}

test "opening a link doesn't seat a guest, even one who has just left" with test_tabs {
  play_with_guests(() => {
    party = gathered()
    tab = open_tab("/join/{party.code}")
    play_by_form(tab, "Gus")
    press(tab, "Game menu")
    tab.click("Leave the game")
    tab.click("Leave")
    tab.visit("/join/{party.code}")
    wait(5s)
    expect party.seen_by(party.ann).players.size == 3
    tab.click("Join this game")
    expect tab.address() == "/games/{party.id}"
  })
}

test "a guest can't vote for their own step" {
  play_with_guests(() => {
    party = gathered()
    gus = party.asked_by("Gus")
    party.ann.send(Server.moves.start(party.id))
    party.all_write(["A cat", "A bell", "A duck"])
    gus.send(party.propose("A goat"))
    expect gus.send(party.vote_for("A goat")) fails e
      and e.message == "You can't vote for your own step."
  })
}

test "in the lobby a guest is seated at once, and only once" with test_tabs {
  play_with_guests(() => {
    party = gathered()
    gus = party.asked_by("Gus")
    gus.send(Server.requests.ask(party.code))
    expect party.open(party.bo).texts(css(".players li > :not(.avatar)"))
      == ["ann", "Host", "bo", "cy", "Gus", "Guest"]
  })
}

test "a guest needs a name and a working code, and a site that anyone may join" {
  play(() => {
    party = gathered()
    expect anonymous().send(Server.guests.sign_up("BBBB-BBBB", "Gus")) fails _
    for name in [" ", "x".repeat(101)] {
      body: Text = "\{\"code\":\"{party.code}\",\"name\":\"{name}\"}"
      expect anonymous().post("/_calls/guests/sign_up", body).contains("Enter a name of up to 100")
    }

    reply = anonymous().post_call(Server.guests.sign_up(party.code, "Gus"))
    expect (reply.status() == 200) == anyone_may_join
  })
}

test "a guest can't create a game, but can take one over and is offered the next" {
  play_with_guests(() => {
    party = gathered()
    gus = party.asked_by("Gus")
    for leaver in [party.ann, party.bo, party.cy] { party.leave(leaver) }
    _ = party.ann.send(Server.invitations.accept(party.code))
    gus.send(Server.moves.start(party.id))
    gus.send(Server.moves.end_early(party.id))
    expect gus.send(Server.games.host(each(none, some(party.id)), soup_hat())) fails e
      and e.message == "Create an account to host a game."

    next = party.ann.send(Server.games.host(party.id, soup_hat()))
    :offered(code) = gus.send(Server.invitations.sequel(party.id)) else panic("there's no offer")
    gus.send(Server.requests.ask(code))
    expect gus.send(Server.board.show(next)).players.size == 2
  })
}

test "staff don't see guests, and can't give one a role or disable them" {
  play_with_guests(() => {
    (party, admin) = (gathered(), signed_in("admin"))
    id = copy party.seen_by(party.asked_by("Gus")).players[3].id
    expect admin.send(Server.people.list()).map(it => it.name) == ["Admin", "ann", "bo", "cy"]
    change = each(Server.people.set_role(id, :staff), Server.people.set_disabled(id, true))
    expect admin.send(change) fails e and e.kind is :not_found
  })
}

test "the server takes only so many guests" {
  expect state.store_options.members.max_guests == 100_000
  play_without_mail(max_guests: 2, () => {
    (_, code) = hosted_by(signed_in("admin"))
    for name in ["Gus", "Hal"] { guest(name, code).send(Server.requests.ask(code)) }
    expect anonymous().send(Server.guests.sign_up(code, "Ida")) fails e
      and e.message == "We can't take more guests. Create an account to play."
  })
}

test "a full disk isn't taken for too many guests" {
  play_with_guests(() => {
    party = gathered()
    scenarios.set_disk_fault(:full)
    expect anonymous().send(Server.guests.sign_up(party.code, "Gus")) fails e
      and e.kind is :unreachable
  })
}
