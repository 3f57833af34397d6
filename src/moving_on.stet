// Closing a stage without waiting for everyone, so that one absent friend can't hold up the game.
part of game

// One stage of one round.
pub data Turn { round: Int, stage: Stage }

pub fn Game.turn(self) -> Turn { Turn { round: @round(), stage: @stage } }

pub fn Game.restart_clock(edit self, now: Moment) {
  claim identical(self, Game { ..old self, due: now + @pace.time_limit })

  // For the routes' proofs, since this comes between a move and its saving.
  claim every was: Game {
    every actor: Text {
      if fair_play.is_fair(was, old self, actor) { fair_play.is_fair(was, self, actor) }
    }
  }

  claim every was: Game {
    every actor: Text {
      if fair_play.waits_for_all(was, old self, actor) { fair_play.waits_for_all(was, self, actor) }
    }
  }

  @due = now + @pace.time_limit
}

// Says why `player` can't close the stage, or is none if they can.
pub fn Game.why_wait(self, player: Str, now: Moment) -> Str? {
  waiting_rules(@answer_count(), is_overdue: now >= @due, is_host: @is_host(player))
}

// The host needs two answers, or they could write a step and close the hat on everyone else.
table waiting_rules(answers: Size, is_overdue: Bool, is_host: Bool) -> Str? {
  0 | _     | _     => "Nobody has answered yet."
  _ | true  | _     => none
  _ | false | false => "Only the host can move on before the time is up."
  1 | false | true  => "Wait for a second answer, or until the time is up."
  _ | false | true  => none
}

pub fn Game.move_on(edit self, player: Str, turn: Turn, now: Moment) {
  claim never panics

  // It takes one answer once the time is up. Before that it takes two, and the host.
  spec answers =
    old (@doubts.size + if @stage is :writing { @hat.proposal_count() } else { @hat.vote_count() })
  claim succeeds
    == old (@is_at(turn.round, turn.stage)
      and ((answers >= 1 and now >= @due) or (answers >= 2 and @players.first() == player)))
  claim if fails { identical(self, old self) } else { @has_closed(old self) }

  // The harm that this prevents is a lone step winning while the others still have time. It's
  // claimed by itself so that it still has to hold if the rule above is changed.
  claim if now < old @due and old @stage is :writing and (old @hat).proposal_count() < 2 { fails }

  // For the route's proof.
  claim fair_play.is_fair(old self, self, player)

  @check_open(turn.round, turn.stage, "The game has already moved on.")
  if @why_wait(player, now) is some(reason) { fail calls.forbidden(reason) }
  @close_stage()
}
