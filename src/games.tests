import tasks
import test_tabs { css }
import server/scenarios { Call, TestClient, wait }
import ./account { joined }
import ./board
import ./game { soup_hat }
import ./helpers/party { gathered, hosted_by, writing }
import ./invitations
import ./main { play }
import ./moves

test "each person's list has only their own games, newest first" with scenarios, test_tabs {
  play(() => {
    (ann, bo) = (joined("ann"), joined("bo"))
    _ = ann.send(Server.games.host(none, soup_hat()))
    _ = ann.send(Server.games.host(none, Plan { ..soup_hat(), title: "Sock Finder" }))
    expect ann.open_tab("/").texts(css("li h2")) == ["Sock Finder", "Soup Hat"]
    expect bo.send(Server.games.mine()).is_empty()
  })
}

test "a host writes two events, whose pictures follow the words unless one is picked"
    with scenarios, test_tabs {
  play(() => {
    tab = joined("ann").open_tab("/")
    tab.click("Host a game")
    tab.type("Name of the machine", "Cat Alarm")
    tab.type("First event", "The cat yawns")
    tab.click("Picture for Last event")
    tab.click("Trumpet")
    tab.type("Last event", " ")
    tab.click("Create the game")
    expect tab.is_visible("Say what happens, in up to 120 characters.")

    tab.type("Last event", "The dog wakes up")
    tab.click("Create the game")
    expect tab.texts(css(".contraption p")) == ["The cat yawns", "The dog wakes up"]
    expect tab.texts(css(".contraption [role=img]")) == ["🐈", "?", "🎺"]
  })
}

test "a host can use one of the examples" with scenarios, test_tabs {
  play(() => {
    tab = joined("ann").open_tab("/new")
    tab.type("First event", "Um")
    tab.click("Give me an idea")
    tab.click("Replace it")
    tab.click("Give me an idea")
    tab.click("Create the game")
    expect tab.texts(css("h1")) == ["The Sock Reuniter"]
    expect tab.texts(css(".contraption [role=img]")) == ["🌙", "?", "🧦"]
  })
}

test "asking for an idea doesn't wipe out what the host has written" with scenarios, test_tabs {
  play(() => {
    tab = joined("ann").open_tab("/new")
    tab.type("Last event", "The dog wakes up")
    tab.click("Give me an idea")
    expect tab.value("Last event") == "The dog wakes up"
    tab.click("Keep mine")
    expect tab.value("Last event") == "The dog wakes up" and tab.value("First event") == ""
  })
}

test "whatever the host types stays until they agree to replace it" with scenarios, test_tabs {
  set_time_limit(2m)
  play(() => {
    tab = joined("ann").open_tab("/new")
    if each(false, true) { tab.click("Give me an idea") }
    field = each("Name of the machine", "First event", "Last event")
    tab.type(field, "My own words")
    match each("", "reload", "pace", "picture") {
      "reload" => tab.reload()
      "pace" => tab.type(css("[name=pace]"), "tea_break")
      "picture" => for label in ["Picture for First event", "Trumpet"] { tab.click(label) }
      else => {}
    }

    // If a reload can't put the words back in their field, it quotes them in a notice.
    tab.click("Give me an idea")
    expect tab.screen().contains("My own words")
    if tab.value(field) == "My own words" {
      tab.click("Replace it")
      expect not tab.screen().contains("My own words")
    }

    // An untouched example is replaced without a question.
    title = tab.value("Name of the machine")
    tab.click("Give me an idea")
    expect tab.value("Name of the machine") != title
  })
}

test "a player of a finished game can invite the others to the next" with scenarios, test_tabs {
  play(() => {
    party = writing(1)
    hosting = Server.games.host(party.id, soup_hat())
    expect party.bo.send(hosting) fails e and e.message.starts_with("Finish this game")
    party.elect(["A cat", "A bell", "A goat"], 1)
    expect joined("mal").send(hosting) fails e and e.kind is :not_found

    bo = party.open(party.bo)
    for label in ["Host the next game", "Give me an idea", "Create the game"] { bo.click(label) }
    cy = party.open(party.cy)
    for label in ["Join the next game", "Join this game"] { cy.click(label) }
    expect cy.texts(css(".players div")) == ["bo", "cy"]
  })
}

test "if two players each host the next game, the later one is offered" with scenarios {
  play(() => {
    party = writing(1)
    party.elect(["A cat", "A bell", "A goat"], 1)
    for player in [party.bo, party.cy] { _ = player.send(Server.games.host(party.id, soup_hat())) }
    :offered(code) =
      party.ann.send(Server.invitations.sequel(party.id)) else panic("no game is offered")
    expect party.ann.send(Server.invitations.preview(code)).host == "cy"
  })
}

test "the next game isn't offered once its code has been replaced" with scenarios, test_tabs {
  play(() => {
    party = writing(1)
    party.elect(["A cat", "A bell", "A goat"], 1)
    next_id = party.bo.send(Server.games.host(party.id, soup_hat()))
    cy = party.open(party.cy)
    for label in ["Join the next game", "Join this game"] { cy.click(label) }
    cy_id = copy party.bo.send(Server.board.show(next_id)).players[1].id
    party.bo.send(Server.moves.remove_player(next_id, cy_id))

    ann = party.open(party.ann)
    expect not ann.is_visible("Join the next game") and ann.is_visible("Host the next game")

    // Offering the new code instead would let Cy straight back in.
    cy.visit("/games/{party.id}")
    expect not cy.received_text().contains(party.bo.send(Server.board.show(next_id)).code)
  })
}

type Happening = bo_hosts | cy_joins | cy_is_removed | new_code | bo_leaves | cy_leaves | bo_ends_it

test "whatever happens to the next game, it's offered just while its invitation works" (
  happenings: [Happening; 5],
) with scenarios, test_tabs {
  set_time_limit(2m)
  play(() => {
    party = writing(1)
    party.elect(["A cat", "A bell", "A goat"], 1)
    (tab, cy_id) = (party.open(party.ann), copy party.seen_by(party.ann).players[2].id)
    var id = "", code = ""
    for happening in [Happening.bo_hosts] + happenings[..] {
      // Some of these are refused, as when Cy leaves without having joined.
      match happening {
        :bo_hosts => {
          id = party.bo.send(Server.games.host(party.id, soup_hat()))
          code = party.bo.send(Server.board.show(id)).code
        }
        :cy_joins => _ = party.cy.post_call(Server.invitations.accept(code))
        :cy_is_removed => _ = party.bo.post_call(Server.moves.remove_player(id, cy_id))
        :new_code => _ = party.bo.post_call(Server.moves.new_code(id))
        :bo_leaves => _ = party.bo.post_call(Server.moves.leave(id, may_delete: true))
        :cy_leaves => _ = party.cy.post_call(Server.moves.leave(id, may_delete: true))
        :bo_ends_it => _ = party.bo.post_call(Server.moves.end_early(id))
      }

      wait(3s)
      works = party.ann.post_call(Server.invitations.preview(code)).status() == 200
      expect tab.is_visible("Join the next game") == works
      if works {
        expect tab.attribute("Join the next game", "href") == "/join/{code}"
      }
    }
  })
}

test "a game has the length and the pace that its host chose" with scenarios, test_tabs {
  play(() => {
    tab = joined("ann").open_tab("/new")
    tab.type(css("[name=round_count]"), "7")
    tab.type(css("[name=pace]"), "tea_break")
    for label in ["Give me an idea", "Create the game"] { tab.click(label) }
    expect tab.is_disabled("Start the game")

    bo = joined("bo")
    id = bo.send(Server.invitations.accept(tab.texts(css(".invitation strong"))[0]))
    wait(4s)
    tab.click("Start the game")
    expect tab.is_visible("Round 1 of 7")
    tab.close()
    wait(59m)
    expect not bo.send(Server.board.show(id)).is_overdue
    wait(1m)
    expect bo.send(Server.board.show(id)).is_overdue
  })
}

test "a game has 1 to 12 rounds" with scenarios {
  play(() => {
    call = joined("ann").new_call(Server.games.host(none, soup_hat(3)))
    for (count, is_accepted) in [(0, false), (1, true), (12, true), (13, false)] {
      body = call.body.replace(`"round_count":3`, "\"round_count\":{count}")
      reply = Call { ..call, body }.send()
      expect (reply.status() == 200) == is_accepted
      expect reply.contains("Choose from 1 to 12 rounds.") == not is_accepted
    }
  })
}

fn host_many(host: TestClient, count: Int) {
  for _ in 0..count {
    _ = host.send(Server.games.host(none, soup_hat()))
    wait(20ms)  // to stay under the limit on calls
  }
}

test "someone who is in 500 games has to leave one before they host or join another"
    with scenarios, test_tabs {
  set_time_limit(2m)
  play(() => {
    (party, (_, other_code), di) = (gathered(), hosted_by(joined("flo")), joined("di"))
    joining = Server.invitations.accept(other_code)
    hosting = Server.games.host(none, soup_hat())
    party.admit(di)
    host_many(di, 499)
    refusal = "You can be in 500 games at most. Leave an old one to make room."
    for call in [hosting, joining] { expect di.send(call) fails e and e.message == refusal }

    tab = di.open_tab("/new")
    for label in ["Give me an idea", "Create the game"] { tab.click(label) }
    expect tab.is_visible(refusal) and tab.value("First event") == "Someone sneezes"
    tab.close()

    // Their own games go on as before.
    expect di.send(Server.invitations.accept(party.code)) == party.id
    party.ann.send(Server.moves.start(party.id))
    di.send(party.propose("A duck"))

    // Of several calls at once, just one gets the seat that they've freed.
    party.leave(di)
    replies = tasks.map_index(4, i => di.post_call(if i % 2 == 0 { hosting } else { joining }))
    expect replies.any(reply => reply.status() == 200)
    expect di.send(Server.games.mine()).size == 500
  })
}
