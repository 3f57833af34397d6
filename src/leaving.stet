// Leaving a game, removing someone from it or keeping them out, and ending it early.
part of game

// Their vote goes with them, but their proposal stays, or its going would show whose it was.
pub fn Game.leave(edit self, player: Str) {
  claim never panics
  claim @follows_departure(old self, player)

  // For the routes' proofs. The first two repeat part of `follows_departure`, since those proofs
  // aren't found if they have to look inside it.
  claim @players == (old @players).filter(other => other != player) and @code == old @code
  claim if @players.is_empty() and (old @players).has(player) { old @players == [player] }
  claim every actor: Text { fair_play.is_fair(old self, self, actor) }
  claim fair_play.waits_for_all(old self, self, player)

  if @players.has(player) {
    @drop_vote(player)
    if @stage is :writing { @leavers.push(player) }
  }

  @players.retain(other => other != player)
  spec rest = self
  if not @players.is_empty() { @close_if_all_answered() }

  proof departure_is_fair(old self, rest, self, player)
}

// The code is replaced, or they could join again at once.
pub fn Game.remove(edit self, host: Str, player: Str, new_code: Str) {
  claim never panics
  claim succeeds
    == old (@players.first() == host and @stage is not :finished and @players.has(player))
  claim if fails {
    identical(self, old self)
  } else {
    @follows_departure(Game { ..old self, code: new_code }, player)
  }

  // For the route's proof.
  claim every actor: Text { fair_play.is_fair(old self, self, actor) }

  if not @is_host(host) { fail calls.forbidden("Only the host can remove a player.") }
  if @stage is :finished { fail calls.invalid(already_finished) }
  if not @players.has(player) { fail calls.invalid("They've already left the game.") }
  @code = new_code
  @leave(player)
}

pub fn Game.replace_code(edit self, host: Str, new_code: Str) {
  claim succeeds == old (@players.first() == host and @stage is not :finished)
  claim identical(self, if fails { old self } else { Game { ..old self, code: new_code } })

  if not @is_host(host) {
    fail calls.forbidden("Only the host can ask for a new code.")
  }

  if @stage is :finished { fail calls.invalid(already_finished) }
  @code = new_code
}

pub fn Game.end_early(edit self, player: Str) {
  claim succeeds == ((old @players).first() == player)
  claim if fails {
    identical(self, old self)
  } else {
    @stage is :finished and @machine.steps == old @machine.steps and @players == old @players
  }

  // For the route's proof.
  claim fair_play.is_fair(old self, self, player)

  if not @is_host(player) { fail calls.forbidden("Only the host can end the game.") }
  @doubts.clear()
  @hat = Hat()
  @leavers.clear()
  @stage = :finished
}
