// What each move has to do, for the claims on them. None of this runs. In each function, `self` is
// a game after some change, and `was` is the game before it.
part of game

// ## Recording a move

spec fn Game.adds_doubt(self, was: Game, player: Str, gap: Int) -> Bool {
  identical(self, Game { ..was, doubts: @doubts })
    and @doubts.get(player) == gap
    and tally.adds_only(@doubts, was.doubts, player)
}

spec fn Game.adds_proposal(self, was: Game, proposal: Proposal) -> Bool {
  identical(self, Game { ..was, hat: @hat }) and @hat.has_taken(was.hat, proposal)
}

spec fn Game.adds_vote(self, was: Game, player: Str, proposal_id: Str) -> Bool {
  identical(self, Game { ..was, hat: @hat }) and @hat.has_counted(was.hat, player, proposal_id)
}

spec fn Game.lacks_only_vote_by(self, was: Game, player: Str) -> Bool {
  tally.drops_only(@doubts, was.doubts, player) and @hat.has_dropped(was.hat, player)
}

// Nobody else has gone, and no answer is lost but that player's vote.
spec fn Game.is_without(self, was: Game, player: Str) -> Bool {
  if not was.players.has(player) { return identical(self, was) }
  identical(self, Game { ..was, players: @players, leavers: @leavers, doubts: @doubts, hat: @hat })
    and @players == was.players.filter(other => other != player)
    and @leavers == (if was.stage is :writing { was.leavers + [player] } else { was.leavers })
    and @lacks_only_vote_by(was, player)
}

// A vote that was only waiting for them closes.
spec fn Game.follows_departure(self, was: Game, player: Str) -> Bool {
  opaque
  any rest: Game {
    rest.is_without(was, player)
      and if rest.players.is_empty() { identical(self, rest) } else { @follows(rest) }
  }
}

// ## Closing a stage

// Everyone who is playing has answered, and so has anyone who left during the writing.
spec fn Game.has_all_answers(self) -> Bool {
  match @stage {
    :doubting => every player in @players { @doubts.has(player) }
    :writing => every player in @players + @leavers { @hat.has_proposal_by(player) }
    :judging => every player in @players { @hat.has_voted(player) }
    :gathering | :finished => false
  }
}

// The stage has closed if everyone had answered, and otherwise nothing more has happened.
spec fn Game.follows(self, was: Game) -> Bool {
  if was.has_all_answers() { @has_closed(was) } else { identical(self, was) }
}

spec fn Game.has_closed(self, was: Game) -> Bool {
  opaque
  @players == was.players and @code == was.code and match was.stage {
    :gathering | :doubting => @has_picked_gap(was)
    :writing => was.hat.closed() returns _ and @has_closed_hat(was, was.hat.closed())
    :judging => @has_installed_winner(was, was.hat)
    :finished => false
  }
}

// The gap with the most votes is picked, and of several, the one nearest the start.
spec fn Game.has_picked_gap(self, was: Game) -> Bool {
  cast = was.doubts.values()
  @stage is :writing
    and @machine.steps == was.machine.steps
    and @hat.proposal_count() == 0
    and @leavers.is_empty()
    and @repairs.last() is some(picked)
    and picked.doubts == cast.count(it => it == picked.gap)
    and every other in 0..was.machine.steps.size - 1 {
      cast.count(it => it == other) < picked.doubts
        or (cast.count(it => it == other) == picked.doubts and other >= picked.gap)
    }
}

// The ballot opens, unless there would be just one choice on it.
spec fn Game.has_closed_hat(self, was: Game, closed: Hat) -> Bool {
  if closed.choice_count() <= 1 { return @has_installed_winner(was, closed) }
  @leavers.is_empty()
    and identical(self, Game { ..was, stage: :judging, leavers: @leavers, hat: closed })
}

// The choice with the most votes goes in the chosen gap, and of several, the earliest. Every
// choice is then on record with its votes, and the next round begins, unless that was the last.
spec fn Game.has_installed_winner(self, was: Game, counted: Hat) -> Bool {
  round = was.machine.steps.size - 1
  @stage == (if round == was.round_count { :finished } else { :doubting })
    and @doubts.is_empty()
    and was.repairs.last() is some(picked)
    and fills_gap(was.machine.steps, @machine.steps, picked.gap)
    and @repairs.last() is some(closed)
    and counted.is_counted_in(closed.entries)
    and any i, best in closed.entries {
      closed.winner == best.author
        and @machine.steps[picked.gap + 1] == Step { idea: best.idea, author: best.author, round }
        and every j, other in closed.entries {
          other.votes < best.votes or (other.votes == best.votes and j >= i)
        }
    }
}
