// Someone who leaves or is removed loses their open vote, so passers-by don't decide a game.
import tasks
import test_tabs { css }
import server/scenarios { wait }
import ./account { joined }
import ./game { Game, Person, Stage, id_of, started, write }
import ./helpers/party { Party, at_stage, writing }
import ./invitations
import ./main { play }
import ./moves

fn Party.answer_count(self) -> Int { @seen_by(@ann).answers.count }

// The first round's steps, best first, as in "bo 3".
fn Party.verdicts(self) -> List<Text> {
  @seen_by(@ann).reports[0].verdicts.map(verdict => "{verdict.author} {verdict.votes}")
}

test "fourteen who join, vote and leave don't outvote the players" with scenarios {
  play(() => {
    (party, di) = (writing(), joined("di"))
    party.admit(di)
    party.all_write(["A cat", "A bell", "A goat"])
    di.send(party.propose("A duck"))
    for number in 0..14 {
      passer_by = joined("friend{number}")
      party.admit(passer_by)
      passer_by.send(party.vote_for("A duck"))
      party.leave(passer_by)
    }

    expect party.answer_count() == 0
    for voter in [party.ann, party.cy, di] { voter.send(party.vote_for("A bell")) }
    party.bo.send(party.vote_for("A cat"))
    expect party.verdicts() == ["bo 3", "ann 1", "cy 0", "di 0"]
    expect party.seen_by(party.ann).steps[1].author == "bo"
  })
}

test "a vote for a gap goes with someone who leaves or is removed" with scenarios {
  play(() => {
    (party, di) = (writing(), joined("di"))
    party.elect(["A cat", "A bell", "A goat"], 1)
    party.admit(di)
    for voter in [party.cy, di] { voter.send(party.doubt(1)) }
    party.ann.send(party.doubt(0))
    expect party.answer_count() == 3
    party.leave(party.cy)
    expect party.answer_count() == 2
    party.ann.send(party.remove(2))
    expect party.answer_count() == 1

    party.bo.send(party.doubt(1))
    shown = party.seen_by(party.ann)
    expect shown.open_gap == 0 and shown.reports[1].doubts == 1
  })
}

test "someone who comes back has yet to vote, and a leaver's step can win" with scenarios {
  play(() => {
    party = writing()
    party.all_write(["A cat", "A bell", "A goat"])
    party.cy.send(party.vote_for("A bell"))
    party.leave(party.cy)
    party.admit(party.cy)
    answers = copy party.seen_by(party.cy).answers
    expect answers.awaited == ["ann", "bo", "cy"] and not answers.ballot.any(it => it.has_my_vote)
    expect party.cy.send(party.vote_for("A goat")) fails e and e.kind is :forbidden

    party.leave(party.cy)
    for voter in [party.ann, party.bo] { voter.send(party.vote_for("A goat")) }
    expect party.verdicts() == ["cy 2", "ann 0", "bo 0"]
    best = copy party.seen_by(party.ann).scores[0]
    expect best.name == "cy" and best.points == 3
  })
}

test "a vote can't be closed on the answer of someone who has left" with scenarios {
  play(() => {
    party = writing()
    party.all_write(["A cat", "A bell", "A goat"])
    (vote, stop_waiting) = (party.vote_for("A cat"), party.move_on())
    party.bo.send(vote)
    wait(3m)
    expect party.seen_by(party.ann).may_move_on
    party.leave(party.bo)
    expect party.ann.send(stop_waiting) fails e and e.message == "Nobody has answered yet."
  })
}

test "leaving and joining again doesn't let someone vote for their own step" with scenarios {
  play(() => {
    party = writing()
    party.all_write(["A cat", "A bell", "A goat"])
    party.leave(party.cy)
    expect party.seen_by(party.ann).answers.ballot.size == 3
    _ = party.cy.send(Server.invitations.accept(party.code))
    expect party.cy.send(party.vote_for("A goat")) fails e and e.kind is :forbidden
  })
}

test "when the host leaves, the next player hosts, and no vote waits for them"
    with scenarios, test_tabs {
  play(() => {
    party = writing()
    party.all_write(["A cat", "A bell", "A goat"])
    for voter in [party.bo, party.cy] { voter.send(party.vote_for("A cat")) }
    tab = party.open(party.ann)
    for label in ["Game menu", "Leave the game", "Leave"] { tab.click(label) }
    expect tab.address() == "/" and tab.is_visible("Your machines")
    shown = party.seen_by(party.bo)
    expect shown.is_host and shown.stage is :doubting
  })
}

test "the questions before leaving and removing warn of a dropped vote, just while one is open"
    with scenarios, test_tabs {
  play(() => {
    stage = each(Stage.gathering, :doubting, :writing, :judging, :finished)
    (party, is_vote_open) = (at_stage(stage), stage is :doubting | :judging)
    bo = party.open(party.bo)
    for label in ["Game menu", "Leave the game"] { bo.click(label) }
    expect bo.has_text(css("dialog"), "Your steps will stay")
    expect bo.has_text(css("dialog"), "your vote will be dropped") == is_vote_open
    if stage is :finished { return }

    host = party.open(party.ann)
    if stage is not :gathering {
      for label in ["Game menu", "Players and invitations"] { host.click(label) }
    }

    host.click("Remove cy")
    expect host.screen().contains("Their steps will stay")
    expect host.screen().contains("their vote will be dropped") == is_vote_open
  })
}

test "when someone leaves as the last vote arrives, theirs counts only if it closed first"
    with scenarios {
  play(() => {
    party = writing()
    party.all_write(["A cat", "A bell", "A goat"])
    party.cy.send(party.vote_for("A bell"))
    party.bo.send(party.vote_for("A goat"))
    senders = [party.ann, party.cy]
    calls = [party.vote_for("A bell"), Server.moves.leave(party.id)]
    replies = simulate(only: [], () => tasks.map_index(2, i => senders[i].post_call(calls[i])))
    expect replies.all(reply => reply.status() == 200)
    expect party.verdicts() == ["bo 2", "cy 1", "ann 0"]
      or party.verdicts() == ["bo 1", "cy 1", "ann 0"]
  })
}

// ## Drawn games, beside a plain record of who is playing and what they've chosen

type Act = answers(choice: u8) | joins | leaves | is_removed | stops_waiting

// Votes are for a gap's number, or for an author.
data Record { players: List<Text>, votes: List<(Text, Text)> = [] }

fn Record.forget_vote(edit self, voter: Str) { @votes.retain(vote => vote.0 != voter) }
fn Record.votes_for(self, choice: Str) -> Int { @votes.count(vote => vote.1 == choice) }

// A move that's refused changes neither the game nor the record.
fn take_turn(edit game: Game, edit record: Record, person: Str, act: Act) {
  if act is not :joins and not record.players.has(person) { return }
  match act {
    :answers(choice) => {
      round = game.round()
      if game.stage is :writing { return write(edit game, [person]) }
      chosen = if game.stage is :doubting {
        game.doubt(person, round, choice % round)
        "{choice % round}"
      } else {
        game.vote(person, round, id_of(choice % 5))
        id_of(choice % 5)
      }

      record.forget_vote(person)
      record.votes.push((person, chosen))
    }
    :joins => {
      game.join(person)
      if not record.players.has(person) { record.players.push(person) }
    }
    :leaves | :is_removed => {
      if record.players.size == 1 { return }
      if act is :leaves {
        game.leave(person)
      } else {
        game.remove(record.players[0], person, "NEW")
      }

      record.players.retain(player => player != person)
      record.forget_vote(person)
    }
    :stops_waiting => game.move_on(person, game.turn(), game.due)
  }
}

test "a vote is decided by those who are playing when it closes, with one vote each" (
  turns: [(Person, Act); 80],
) {
  var game = started(12), record = Record { players: ["ann", "bo", "cy"] }
  for (person, act) in turns {
    turn = game.turn()
    take_turn(edit game, edit record, id_of(person), act) catch _ { continue }
    expect game.players == record.players
    if turn.stage is not :doubting | :judging { continue }

    is_complete = record.votes.size == record.players.size
    if game.turn() == turn {
      expect not is_complete and game.answer_count() == record.votes.size
      continue
    }

    expect is_complete or act is :stops_waiting
    repair = game.repairs[turn.round - 1]
    if turn.stage is :doubting {
      expect repair.doubts == record.votes_for("{repair.gap}")
      for gap in 0..turn.round { expect record.votes_for("{gap}") <= repair.doubts }
    } else {
      for entry in repair.entries { expect entry.votes == record.votes_for(entry.author) }
    }

    record.votes.clear()
  }
}
