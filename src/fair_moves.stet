// Help for the prover, in showing that the moves keep the rules in fair_play.stet. None of this
// runs.
part of game

// If there's a new result, the answers in `was` could lead to it, whoever is taken to be the last.
spec fn Game.has_result_from(self, was: Game) -> Bool {
  @repairs == was.repairs
    or (@repairs.last() is some(outcome) and every voter: Text? {
      if was.stage is :doubting {
        was.could_pick(outcome, voter)
      } else if was.stage is :writing {
        was.hat.closed().could_reveal(outcome.entries, voter)
      } else {
        was.hat.could_reveal(outcome.entries, voter)
      }
    })
}

// `was` becomes `rest` as the player goes, and that becomes `now` if the stage then closes.
proof fn departure_is_fair(was: Game, rest: Game, now: Game, player: Str) {
  // The votes that were left are those that fair_play.stet counts.
  spec counted = fair_play.still_counted(was, now.players)

  require identical(rest.doubts, counted.doubts), identical(rest.hat, counted.hat)
  require rest.is_without(was, player)
  require now.has_result_from(rest), identical(now, rest) or now.follows(rest)

  claim every actor: Text { fair_play.seats_nobody_else(was, now, actor) }
  claim fair_play.drops_leavers_vote(was, now)
  claim every actor: Text { fair_play.keeps_others_answers(was, now, actor) }
  claim every actor: Text { fair_play.closes_on_true_count(was, now, actor) }

  prove now.has_result_from(counted)
}
