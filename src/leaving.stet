// Leaving a game, removing someone from it, and ending it early.
part of game

// Their answers stay. A proposal that left with its author would show whose it was.
pub fn Game.leave(edit self, player: Str) {
  claim never panics
  claim @follows_departure(old self, player)
  claim every actor: Text { fair_play.is_fair(old self, self, actor) }
  claim fair_play.waits_for_all(old self, self, player)

  if @stage is :writing and @players.has(player) { @leavers.push(player) }
  @players.retain(other => other != player)
  if not @players.is_empty() { @close_if_all_answered() }
}

// A vote that was only waiting for them closes.
spec fn Game.follows_departure(self, was: Game, player: Str) -> Bool {
  any rest: Game {
    rest.is_without(was, player)
      and if rest.players.is_empty() { identical(self, rest) } else { @follows(rest) }
  }
}

// The code is replaced, or they could join again at once.
pub fn Game.remove(edit self, host: Str, player: Str, new_code: Str) {
  claim succeeds
    == old (@players.first() == host and @stage is not :finished and @players.has(player))
  claim if fails {
    identical(self, old self)
  } else {
    @follows_departure(Game { ..old self, code: new_code }, player)
  }

  claim fair_play.is_fair(old self, self, host)

  if not @is_host(host) { fail calls.forbidden("Only the host can remove a player.") }
  if @stage is :finished { fail calls.invalid(already_finished) }
  if not @players.has(player) { fail calls.invalid("They've already left the game.") }
  @code = new_code
  @leave(player)
}

pub fn Game.end_early(edit self, player: Str) {
  claim succeeds == ((old @players).first() == player)
  claim if fails {
    identical(self, old self)
  } else {
    @stage is :finished and @machine.steps == old @machine.steps and @players == old @players
  }

  if not @is_host(player) { fail calls.forbidden("Only the host can end the game.") }
  @doubts.clear()
  @hat = Hat()
  @leavers.clear()
  @stage = :finished
}
