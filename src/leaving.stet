// Leaving a game, removing someone from it, and ending it early.
part of game

// Their answers stay. A proposal that left with its author would show whose it was.
pub fn Game.leave(edit self, player: Str) {
  if @stage is :writing and @players.has(player) { @leavers.push(player) }
  @players.retain(other => other != player)
  if not @players.is_empty() { @close_if_all_answered() }
}

// The code is replaced, or they could join again at once.
pub fn Game.remove(edit self, host: Str, player: Str, new_code: Str) {
  claim if succeeds { (old @players).first() == host }

  if not @is_host(host) { fail calls.forbidden("Only the host can remove a player.") }
  if not @players.has(player) { fail calls.invalid("They've already left the game.") }
  @code = new_code
  @leave(player)
}

pub fn Game.end_early(edit self, player: Str) {
  claim succeeds == ((old @players).first() == player)

  if not @is_host(player) { fail calls.forbidden("Only the host can end the game.") }
  @doubts.clear()
  @hat = Hat()
  @leavers.clear()
  @stage = :finished
}
