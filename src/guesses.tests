// The limit on guessing invitation codes.
import calls { ExportCall }
import tasks
import server/scenarios { TestClient, anonymous, wait }
import ../share/joining { anyone_may_join }
import ./account { joined }
import ./guests { guest }
import ./helpers/party { gathered }
import ./invitations
import ./main { play, play_with_guests }
import ./requests

with scenarios

// How many of 1,000 calls in a hurry get an answer, and not a 429. The senders take turns.
fn answers_to<T: Owned>(call: ExportCall<T>, senders: [TestClient]) -> Int {
  var count = 0
  for _ in 0..100 {
    replies = tasks.map_index(10, i => senders[i % senders.size].post_call(call))
    count += replies.count(reply => reply.status() != 429)
  }

  count
}

test "someone who guesses at codes is slowed down" {
  play(() => {
    (party, mal) = (gathered(), joined("mal"))
    var refusals = 0
    for _ in 0..50 {
      replies = tasks.map_index(10, _ => mal.post_call(Server.invitations.preview("BBBB-BBBB")))
      refusals += replies.count(reply => reply.status() == 429)
    }

    expect refusals > 0
    expect party.seen_by(party.ann).title == "Soup Hat"
  })
}

test "a visitor gets no more guesses than an account, and only wrong ones count" {
  play(() => {
    if not anyone_may_join { return }
    (party, mal) = (gathered(), joined("mal"))
    for_account = answers_to(Server.invitations.accept("BBBB-BBBB"), [mal])
    (right, wrong) =
      (Server.invitations.preview(party.code), Server.invitations.preview("BBBB-BBBB"))
    expect answers_to(right, [anonymous()]) == 1000
    for_visitor = answers_to(wrong, [anonymous()])
    expect for_visitor <= for_account < 1000

    // The right code doesn't stand out from the refusals, and an account isn't held up.
    replies = tasks.map_index(20, i => anonymous().post_call(if i == 19 { right } else { wrong }))
    expect replies[19].status() == 429
    expect party.bo.send(right).title == "Soup Hat"
    wait(1s)
    expect anonymous().send(right).title == "Soup Hat"
  })
}

test "a link is limited as its code is, even with a right code elsewhere in it" {
  play_with_guests(() => {
    party = gathered()
    for_account = answers_to(Server.invitations.accept("BBBB-BBBB"), [party.bo])
    right = Server.invitations.preview("https://soup.example/join/{party.code}?from=chat")
    expect answers_to(right, [anonymous()]) == 1000
    wrong = Server.invitations.preview("{party.code}/join/BBBB-BBBB?{party.code}")
    expect answers_to(wrong, [anonymous()]) <= for_account < 1000
  })
}

test "ten guests get no more guesses between them than one account" {
  play_with_guests(() => {
    party = gathered()
    for_account = answers_to(Server.invitations.accept("BBBB-BBBB"), [party.bo])
    guessers = List.filled_by(10, number => guest("mal{number}", party.code))
    for_guests = match each(0, 1, 2) {
      0 => answers_to(Server.invitations.preview("BBBB-BBBB"), guessers)
      1 => answers_to(Server.requests.ask("BBBB-BBBB"), guessers)
      else => answers_to(Server.guests.sign_up("BBBB-BBBB", "Mal"), [anonymous()])
    }

    expect for_guests <= for_account < 1000
    wait(5s)
    for code in [party.code, "BBBB-BBBB"] {
      expect guessers[0].send(Server.invitations.accept(code)) fails e and e.kind is :forbidden
    }
  })
}
