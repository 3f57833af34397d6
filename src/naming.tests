import tasks
import test_tabs { css }
import server/scenarios { TestClient, kill, start }
import ./account { joined }
import ./game { soup_hat, started, win_round, write, write_same }
import ./games
import ./helpers/party { Party, gathered, seated }
import ./invitations
import ./main { play, play_with_guests }
import ./moves
import ./requests

// The names that people get, if they arrive in this order.
pub fn names_for(given: [Str]) -> List<Text> {
  var db = State {}
  for i, name in given {
    db.names.put("{i}", state.UserName.of(name) else panic("that's a name"))
    give_name(edit db, "game", "{i}")
  }

  List.filled_by(given.size, i => name_in(db, "game", "{i}"))
}

expect names_for(["Sam", "sam", "Sam", "Sam (3)"]) == ["Sam", "sam (2)", "Sam (3)", "Sam (3) (2)"]
expect names_for(["Sam (3)", "Sam", "Sam", "Sam"]) == ["Sam (3)", "Sam", "Sam (2)", "Sam (4)"]
expect names_for(["Zoë", " ZOË\u{a0}", "Zoe"]) == ["Zoë", "ZOË (2)", "Zoe"]
expect names_for(["x".repeat(100), "x".repeat(100)])[1] == "{"x".repeat(100)} (2)"

// Four people are called Sam. No game has names of its own, as in what an earlier build saved.
fn namesakes() -> State {
  var db = State {}
  for person in ["ann", "bo", "cy", "di"] { db.names.put(person, "Sam") }
  db
}

test "people in a saved game keep their matching names, and a newcomer is numbered" {
  var db = namesakes(), game = started()
  if each(true, false) { win_round(edit game, "bo") }
  game.leave("cy")
  keep_names(edit db, "game", known_people(game))
  for person in ["di", "cy"] { give_name(edit db, "game", person) }
  expect ["ann", "bo", "cy", "di"].map(it => name_in(db, "game", it))
    == ["Sam", "Sam", "Sam", "Sam (2)"]
}

test "someone who left a saved game keeps their name if they're on record as also writing a step" {
  var db = namesakes(), game = started()
  write_same(edit game, ["ann", "bo", "cy"], "A bell")
  game.leave("cy")
  keep_names(edit db, "game", known_people(game))
  give_name(edit db, "game", "cy")
  expect name_in(db, "game", "cy") == "Sam"
}

test "a name doesn't show whether someone who left a saved game has a step on the ballot" {
  var db = namesakes(), game = started()
  for person in ["ann", "bo"] { db.names.put(person, "Other") }
  write(edit game, ["ann", "bo"])
  if each(true, false) {
    write(edit game, ["cy"])
  } else {
    game.move_on("ann", game.turn(), game.due)
  }

  game.leave("cy")
  keep_names(edit db, "game", known_people(game))
  give_name(edit db, "game", "di")
  expect name_in(db, "game", "di") == "Sam"
}

fn Party.names(self, viewer: TestClient) -> List<Text> {
  @seen_by(viewer).players.map(player => player.name)
}

test "namesakes are numbered, and keep their names whoever leaves" with scenarios {
  play(() => {
    (first, second, third) = (joined("a", "Sam"), joined("b", "sam"), joined("c", "Sam"))
    party = seated(joined("ann"), first, second, soup_hat(1))
    party.admit(third)
    expect party.names(party.ann) == ["ann", "Sam", "sam (2)", "Sam (3)"]

    for leaver in [first, second] { party.leave(leaver) }
    kill()
    start([])
    for joiner in [second, joined("d", "Sam (3)"), joined("e", "SAM")] {
      _ = joiner.send(Server.invitations.accept(party.code))
    }

    expect party.names(party.ann) == ["ann", "Sam (3)", "sam (2)", "Sam (3) (2)", "SAM (4)"]

    elsewhere = seated(party.ann, second, joined("di"))
    expect elsewhere.names(second) == ["ann", "sam", "di"]
  })
}

test "a guest is numbered as an account is, and has that name only in that game" with scenarios {
  play_with_guests(() => {
    (party, first) = (gathered(), joined("a", "Sam"))
    party.admit(first)
    second = party.asked_by("sam")
    party.admit(joined("b", "Sam"))
    for leaver in [first, second] { party.leave(leaver) }
    second.send(Server.requests.ask(party.code))
    _ = party.asked_by("Sam (3)")
    expect party.names(second)[3..] == ["Sam (3)", "sam (2)", "Sam (3) (2)"]

    elsewhere = seated(party.ann, party.bo, party.cy)
    second.send(Server.requests.ask(elsewhere.code))
    expect elsewhere.names(second)[3] == "sam"
  })
}

test "names that look the same are numbered, and keep their own spelling" with scenarios {
  play_with_guests(() => {
    party = seated(joined("ann", "Ann"), joined("bo"), joined("cy"))
    for name in ["İpek", "ipek", "Sam Lee", "Sam  Lee", "O'Neil", "O’Neil", "A\u{200b}nn", "Ann."] {
      _ = party.asked_by(name)
    }

    expect party.names(party.ann)[3..] == [
      "İpek",
      "ipek (2)",
      "Sam Lee",
      "Sam  Lee (2)",
      "O'Neil",
      "O’Neil (2)",
      "A\u{200b}nn (2)",
      "Ann.",
    ]
  })
}

test "a numbered name is shown everywhere in its game" with scenarios, test_tabs {
  play(() => {
    party = seated(joined("a", "Sam"), joined("b", "sam"), joined("cy"))
    party.ann.send(Server.moves.start(party.id))
    party.elect(["A cat", "A bell", "A goat"], 1)
    tab = party.open(party.cy)
    expect tab.is_visible("Waiting for Sam, sam (2) and cy.")
    party.all_doubt(0)
    party.leave(party.ann)

    tab.reload()
    expect tab.texts(css(".contraption small")) == ["First event", "by sam (2)", "Last event"]
    expect tab.texts(css(".inventor")) == ["1. sam (2)", "2. cy"]
    expect tab.is_visible("🔧 Picked by 3 votes, this repair cost sam (2) a point.")
    tab.click("Logbook")
    expect tab.texts(css(".logbook li small"))
      == ["by sam (2), 2 votes", "by cy, 1 vote", "by Sam, 0 votes"]
    expect party.cy.send(Server.games.mine())[0].players == ["sam (2)", "cy"]
    expect party.ann.send(Server.invitations.preview(party.code)).host == "sam (2)"
  })
}

test "someone who also wrote a step is named as they are in that game" with scenarios {
  play(() => {
    party = seated(joined("a", "Sam"), joined("b", "sam"), joined("cy"))
    party.ann.send(Server.moves.start(party.id))
    party.all_write(["A cat", "A cat", "A cat"])
    expect party.seen_by(party.cy).reports[0].verdicts[0].also_by == ["sam (2)", "cy"]
  })
}

test "namesakes who join at once get different names" with scenarios {
  play(() => {
    (party, sams) = (gathered(), ["a", "b", "c"].map(address => joined(address, "Sam")))
    joining = Server.invitations.accept(party.code)
    _ = simulate(only: [], () => tasks.map_index(3, i => sams[i].post_call(joining)))
    expect party.names(party.ann)[3..] == ["Sam", "Sam (2)", "Sam (3)"]
  })
}

test "a game's names are deleted with it" {
  var db = namesakes(), game = Game("ann", soup_hat(), "CODE")
  for id in ["game", "other"] { keep_names(edit db, id, known_people(game)) }
  game.leave("ann")
  db.save_game("game", game)
  expect db.player_names.all().keys() == [("other", "ann")]
}
