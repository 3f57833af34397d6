// How a saved game may change. `State.rules` tests these after each mutation, and they're proved
// of every route too. `actor` is whoever made the change.
import ./game { Game }

// A move that can close a stage claims this, which keeps the proof for its route short.
pub spec fn is_fair(was: Game, now: Game, actor: Str) -> Bool {
  keeps_steps_in_order(was, now) and keeps_others_answers(was, now, actor)
}

pub fn is_by_player_or_joiner(was: Game, now: Game, actor: Str) -> Bool {
  if was.players.has(actor) { return true }
  var joined = copy was
  joined.join(actor) catch _ { return false }
  now == joined
}

pub fn keeps_others_unless_host(was: Game, now: Game, actor: Str) -> Bool {
  was.is_host(actor) or was.players.all(player => player == actor or now.players.has(player))
}

pub fn keeps_steps_in_order(was: Game, now: Game) -> Bool {
  (old_steps, new_steps) = (was.machine.steps, now.machine.steps)
  if new_steps == old_steps { return true }

  repair = was.repairs.last() else return false
  at = repair.gap + 1
  repair.winner is none
    and new_steps.size == old_steps.size + 1
    and new_steps[..at] == old_steps[..at]
    and new_steps[at + 1..] == old_steps[at..]
}

// Everyone's answers are cleared together when their stage is over.
pub fn keeps_others_answers(was: Game, now: Game, actor: Str) -> Bool {
  is_over = now.stage != was.stage
  are_doubts_cleared = is_over and now.stage is not :doubting
  is_hat_emptied = is_over and now.hat.proposal_count() == 0
  (are_doubts_cleared or now.doubts_differ_only_for(was, actor))
    and (is_hat_emptied or now.hat.differs_only_for(was.hat, actor))
}
