// What the close of a stage has to do, for the claims on the moves. None of this runs. In each
// function, `self` is the game after a move, and `was` is the game with its last answer in.
part of game

// Everyone who is playing has answered, and so has anyone who left during the writing.
spec fn Game.has_all_answers(self) -> Bool {
  match @stage {
    :doubting => every player in @players { @doubts.has(player) }
    :writing => every player in @players + @leavers { @hat.has_proposal_by(player) }
    :judging => every player in @players { @hat.has_voted(player) }
    :gathering | :finished => false
  }
}

// The stage has closed if everyone had answered, and otherwise nothing more has happened.
spec fn Game.follows(self, was: Game) -> Bool {
  if was.has_all_answers() { @has_closed(was) } else { identical(self, was) }
}

spec fn Game.has_closed(self, was: Game) -> Bool {
  @players == was.players and @code == was.code and match was.stage {
    :gathering | :doubting => @has_picked_gap(was)
    :writing if was.hat.proposal_count() > 1 => @has_opened_ballot(was)
    :writing | :judging => @has_installed_winner(was)
    :finished => false
  }
}

// The gap with the most votes is picked, and of several, the one nearest the start.
spec fn Game.has_picked_gap(self, was: Game) -> Bool {
  cast = was.doubts.values()
  @stage is :writing
    and @machine.steps == was.machine.steps
    and @hat.proposal_count() == 0
    and @leavers.is_empty()
    and @repairs.last() is some(picked)
    and picked.doubts == cast.count(it => it == picked.gap)
    and every other in 0..was.machine.steps.size - 1 {
      cast.count(it => it == other) < picked.doubts
        or (cast.count(it => it == other) == picked.doubts and other >= picked.gap)
    }
}

spec fn Game.has_opened_ballot(self, was: Game) -> Bool {
  @stage is :judging and @machine.steps == was.machine.steps and identical(@hat, was.hat)
}

// The proposal with the most votes goes in the chosen gap, and of several, the earliest. Every
// proposal is then on record with its votes, and the next round begins, unless that was the last.
spec fn Game.has_installed_winner(self, was: Game) -> Bool {
  round = was.machine.steps.size - 1
  @stage == (if round == was.round_count { :finished } else { :doubting })
    and @doubts.is_empty()
    and was.repairs.last() is some(picked)
    and fills_gap(was.machine.steps, @machine.steps, picked.gap)
    and @repairs.last() is some(closed)
    and was.hat.is_counted_in(closed.entries)
    and any i, best in closed.entries {
      closed.winner == best.author
        and @machine.steps[picked.gap + 1] == Step { idea: best.idea, author: best.author, round }
        and every j, other in closed.entries {
          other.votes < best.votes or (other.votes == best.votes and j >= i)
        }
    }
}
