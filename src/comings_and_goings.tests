// Plays drawn games in which people keep coming and going, beside a plain record of who is playing
// and what they've chosen.
import ./game { Game, Person, id_of, started, write }

type Act = answers(choice: u8) | joins | leaves | is_removed | stops_waiting

// Votes are for a gap's number, or for an author.
data Record { players: List<Text>, votes: List<(Text, Text)> = [] }

fn Record.forget_vote(edit self, voter: Str) { @votes.retain(vote => vote.0 != voter) }
fn Record.votes_for(self, choice: Str) -> Int { @votes.count(vote => vote.1 == choice) }

// A move that's refused changes neither the game nor the record.
fn take_turn(edit game: Game, edit record: Record, person: Str, act: Act) {
  if act is not :joins and not record.players.has(person) { return }
  match act {
    :answers(choice) => {
      round = game.round()
      if game.stage is :writing { return write(edit game, [person]) }
      chosen = if game.stage is :doubting {
        game.doubt(person, round, choice % round)
        "{choice % round}"
      } else {
        game.vote(person, round, id_of(choice % 5))
        id_of(choice % 5)
      }

      record.forget_vote(person)
      record.votes.push((person, chosen))
    }
    :joins => {
      game.join(person)
      if not record.players.has(person) { record.players.push(person) }
    }
    :leaves | :is_removed => {
      if record.players.size == 1 { return }
      if act is :leaves {
        game.leave(person)
      } else {
        game.remove(record.players[0], person, "NEW")
      }

      record.players.retain(player => player != person)
      record.forget_vote(person)
    }
    :stops_waiting => game.move_on(person, game.turn(), game.due)
  }
}

test "a vote is decided by those who are playing when it closes, with one vote each" (
  turns: [(Person, Act); 80],
) {
  var game = started(12), record = Record { players: ["ann", "bo", "cy"] }
  for (person, act) in turns {
    turn = game.turn()
    take_turn(edit game, edit record, id_of(person), act) catch _ { continue }
    expect game.players == record.players
    if turn.stage is not :doubting | :judging { continue }

    is_complete = record.votes.size == record.players.size
    if game.turn() == turn {
      expect not is_complete and game.answer_count() == record.votes.size
      continue
    }

    expect is_complete or act is :stops_waiting
    repair = game.repairs[turn.round - 1]
    if turn.stage is :doubting {
      expect repair.doubts == record.votes_for("{repair.gap}")
      for gap in 0..turn.round { expect record.votes_for("{gap}") <= repair.doubts }
    } else {
      for entry in repair.entries { expect entry.votes == record.votes_for(entry.author) }
    }

    record.votes.clear()
  }
}
