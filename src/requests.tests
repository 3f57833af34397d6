// A guest asks to join a game that has started. requests_on_the_page.tests has the screens for it.
import tasks
import server/scenarios { TestClient, kill, start, wait }
import ./account { joined }
import ./door { Asked }
import ./game { Stage }
import ./games
import ./guests { guest }
import ./helpers/party { Party, at_stage, hosted_by, writing }
import ./invitations
import ./main { play_with_guests }
import ./moves

with scenarios

fn Party.waiting(self, viewer: TestClient) -> List<Text> {
  @seen_by(viewer).waiting.map(it => it.name)
}

fn Party.ask(self, person: TestClient) { person.send(Server.requests.ask(@code)) }

fn Party.request_of(self, person: TestClient) -> Asked {
  person.send(Server.invitations.preview(@code)).request
}

test "a request changes nothing that a player sees, but for the host's list" {
  play_with_guests(() => {
    party = at_stage(each(Stage.writing, :judging, :doubting))
    before = party.seen_by(party.bo)
    gus = party.asked_by("Gus")
    _ = party.asked_by("Hal")
    party.ask(gus)
    kill()
    start([])
    expect party.seen_by(party.bo) == before
    expect party.waiting(party.ann) == ["Gus", "Hal"] and party.request_of(gus) is :waiting
    expect party.seen_by(gus) fails e and e.kind is :not_found
    expect gus.send(Server.games.mine()).is_empty()
  })
}

test "only the host answers a request, and can't seat someone who isn't waiting" {
  play_with_guests(() => {
    party = writing()
    cy_id = copy party.seen_by(party.ann).players[2].id
    party.leave(party.cy)
    (gus, hal) = (party.asked_by("Gus"), party.asked_by("Hal"))
    for answer in [party.let_in("Gus"), party.turn_away("Gus")] {
      expect party.bo.send(answer) fails e and e.kind is :forbidden
      expect each(gus, hal).send(answer) fails e and e.kind is :not_found
    }

    late = [party.let_in("Hal"), party.turn_away("Hal"), Server.requests.let_in(party.id, cy_id)]
    hal.send(Server.requests.cancel(party.code))
    for answer in late {
      expect party.ann.send(answer) fails e and e.message == "They aren't waiting to join."
    }

    expect party.waiting(party.ann) == ["Gus"] and party.seen_by(party.ann).players.size == 2
    expect party.request_of(hal) is :not_yet
  })
}

test "a guest with a held seat has to ask for it, and gets their step back" {
  play_with_guests(() => {
    party = at_stage(:gathering)
    gus = party.asked_by("Gus")
    party.leave(party.cy)
    party.ann.send(Server.moves.start(party.id))
    gus.send(party.propose("A goat"))
    party.leave(gus)
    for number in 0..9 { party.admit(joined("friend{number}")) }
    expect party.asked_by("Hal") fails e and e.message == "This game is full until the hat closes."

    party.ask(gus)
    expect party.seen_by(gus) fails _
    party.ann.send(party.let_in("Gus"))
    shown = party.seen_by(gus)
    expect shown.players.size == 12 and shown.answers.my_idea?.text == "A goat"
    expect party.waiting(party.ann).is_empty()
  })
}

test "twelve may wait, they keep waiting while it's full, and a new host takes them over" {
  play_with_guests(() => {
    party = at_stage(:doubting)
    for number in 0..8 { party.admit(joined("friend{number}")) }
    guests = List.filled_by(12, number => party.asked_by("g{number}"))
    expect party.asked_by("g12") fails e
      and e.message == "Too many people are waiting. Try again soon."

    party.ann.send(party.let_in("g0"))
    (second, names) = (party.let_in("g1"), List.filled_by(11, number => Text("g{number + 1}")))
    expect party.ann.send(second) fails e and e.message == "This game is full."
    expect party.waiting(party.ann) == names

    party.leave(party.ann)
    expect party.waiting(party.bo) == names
    party.bo.send(second)
    party.bo.send(Server.moves.end_early(party.id))
    expect party.waiting(party.bo).is_empty()
    for person in guests[2..] {
      shown = person.send(Server.invitations.preview(party.code))
      expect shown.admission == :refused("This machine is already finished.")
        and shown.request is :not_yet
      expect party.ask(person) fails e and e.message == "This machine is already finished."
    }
  })
}

test "a new code, a removal or the last vote ends every request" {
  play_with_guests(() => {
    party = writing(1)
    (gus, hal) = (party.asked_by("Gus"), party.asked_by("Hal"))
    letting_in = party.let_in("Gus")
    party.ann.send(party.turn_away("Hal"))
    match each(0, 1, 2) {
      0 => party.ann.send(Server.moves.new_code(party.id))
      1 => party.ann.send(party.remove(2))
      else => party.elect(["A cat", "A bell", "A goat"], 1)
    }

    expect party.waiting(party.ann).is_empty()
    expect party.ann.send(letting_in) fails e and e.message == "They aren't waiting to join."
    code = copy party.seen_by(party.ann).code
    for person in [gus, hal] {
      expect person.send(Server.invitations.preview(code)).request is :not_yet
    }
  })
}

test "a removal that's refused keeps the code and the requests" {
  play_with_guests(() => {
    party = writing()
    (gus, removal) = (party.asked_by("Gus"), party.remove(2))
    party.leave(party.cy)
    expect party.ann.send(removal) fails e and e.message == "They've already left the game."
    expect party.seen_by(party.ann).code == party.code
    expect party.waiting(party.ann) == ["Gus"] and party.request_of(gus) is :waiting
    expect party.bo.send(party.let_in("Gus")) fails e
      and e.message == "Only the host can answer a request to join."
  })
}

test "a guest who is in 500 games is refused as an account is" {
  set_time_limit(2m)
  play_with_guests(() => {
    (party, hosts) = (writing(), [joined("di"), joined("eve")])
    gus = party.asked_by("Gus")
    for number in 0..500 {
      (_, code) = hosted_by(hosts[number % 2])
      gus.send(Server.requests.ask(code))
      wait(30ms)
    }

    expect party.ask(gus) fails e and e.message == too_many_games
    expect party.ann.send(party.let_in("Gus")) fails e and e.message == too_many_games
    expect party.waiting(party.ann) == ["Gus"]
  })
}

test "when a guest cancels as the host lets them in, one of the two happens" {
  play_with_guests(() => {
    party = writing()
    senders = [party.ann, party.asked_by("Gus")]
    sent = [party.let_in("Gus"), Server.requests.cancel(party.code)]
    replies = simulate(only: [], () => tasks.map_index(2, i => senders[i].post_call(sent[i])))
    expect party.seen_by(party.ann).players.size == if replies[0].status() == 200 { 4 } else { 3 }
    expect replies[1].status() == 200 and party.waiting(party.ann).is_empty()
  })
}

test "when fourteen ask at once, twelve wait, and two admissions don't share the last seat" {
  play_with_guests(() => {
    party = writing()
    for number in 0..8 { party.admit(joined("friend{number}")) }
    (guests, asking) = (
      List.filled_by(14, number => guest("g{number}", party.code)),
      Server.requests.ask(party.code),
    )
    replies = tasks.map_index(14, i => guests[i].post_call(asking))
    expect replies.count(reply => reply.status() == 200) == 12

    answers = party.waiting(party.ann)[..2].map(name => party.let_in(name))
    _ = simulate(only: [], () => tasks.map_index(2, i => party.ann.post_call(answers[i])))
    expect party.seen_by(party.ann).players.size == 12 and party.waiting(party.ann).size == 11
  })
}
