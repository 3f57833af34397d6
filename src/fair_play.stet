// How a saved game may change. `State.rules` tests these after each mutation, and they're proved
// of every route too. `actor` is whoever made the change.
import ./door { Door }
import ./game { Game, Repair }

// A move that can close a stage claims this, which keeps the proof for its route short. So do the
// `never panics` claims below, and `opaque` on the specs of Game that these rules don't need.
pub spec fn is_fair(was: Game, now: Game, actor: Str) -> Bool {
  opaque
  keeps_steps_in_order(was, now)
    and seats_nobody_else(was, now, actor)
    and drops_leavers_vote(was, now)
    and keeps_others_answers(was, now, actor)
    and keeps_record(was, now)
    and if closes_on_true_count(was, now, actor) returns is_true { is_true }
}

pub type Rule = steps | seats | leavers | answers | count | record

// `State.rules` tests each part of `is_fair` through this, so that a route's proof can go by the
// claim, and needn't look inside that part again. The parts can't make that claim themselves, since
// `is_fair` calls them.
pub fn keeps(rule: Rule, was: Game, now: Game, actor: Str) -> Bool {
  claim if is_fair(was, now, actor) { result }

  match rule {
    :steps => keeps_steps_in_order(was, now)
    :seats => seats_nobody_else(was, now, actor)
    :leavers => drops_leavers_vote(was, now)
    :answers => keeps_others_answers(was, now, actor)
    :count => closes_on_true_count(was, now, actor)
    :record => keeps_record(was, now)
  }
}

pub fn is_by_player_or_joiner(was: Game, now: Game, actor: Str) -> Bool {
  if was.players.has(actor) { return true }
  var joined = copy was
  joined.join(actor) catch _ { return false }
  now == joined
}

// The writing waits for those who have left during it, so nobody is added to them either.
pub fn seats_nobody_else(was: Game, now: Game, actor: Str) -> Bool {
  now.players.all(player => player == actor or was.players.has(player))
    and now.leavers.all(leaver => was.players.has(leaver) or was.leavers.has(leaver))
}

pub fn lets_in_one_who_asked(was: Game, now: Game, actor: Str, door: Door) -> Bool {
  newcomer = now.players.last() else return false
  was.is_host(actor) and door.is_waiting(newcomer) and seats_nobody_else(was, now, newcomer)
}

pub fn takes_no_seat_once_started(was: Game, now: Game, actor: Str) -> Bool {
  was.stage is :gathering or was.players.has(actor) or not now.players.has(actor)
}

pub fn shuts_nobody_out_unless_host(was: Game, now: Game, actor: Str) -> Bool {
  if was.is_host(actor) and was.stage is not :finished { return true }
  now.code == was.code and was.players.all(player => player == actor or now.players.has(player))
}

pub fn keeps_steps_in_order(was: Game, now: Game) -> Bool {
  (old_steps, new_steps) = (was.machine.steps, now.machine.steps)
  if new_steps == old_steps { return true }

  repair = was.repairs.last() else return false
  at = repair.gap + 1
  repair.winner is none
    and at <= old_steps.size
    and new_steps.size == old_steps.size + 1
    and new_steps[..at] == old_steps[..at]
    and new_steps[at + 1..] == old_steps[at..]
}

// One change takes out one player at most, which `still_counted` relies on.
pub fn drops_leavers_vote(was: Game, now: Game) -> Bool {
  leaver = who_left(was, now.players) else return true
  not now.has_voted(leaver)
    and was.players.all(player => player == leaver or now.players.has(player))
}

fn who_left(was: Game, players: [Text]) -> Text? {
  was.players.first_where(player => not players.has(player))
}

// The game as it was, less the vote of whoever is no longer among `players`.
pub fn still_counted(was: Game, players: [Text]) -> Game {
  claim never panics

  if who_left(was, players) is some(leaver) { was.without_vote_by(leaver) } else { copy was }
}

// Everyone's answers are cleared together when their stage is over.
pub fn keeps_others_answers(was: Game, now: Game, actor: Str) -> Bool {
  claim never panics

  counted = still_counted(was, now.players)
  is_over = now.stage != was.stage
  are_doubts_cleared = is_over and now.stage is not :doubting
  is_hat_emptied = is_over and now.hat.proposal_count() == 0
  (are_doubts_cleared or now.doubts_differ_only_for(counted, actor))
    and (is_hat_emptied or now.hat.differs_only_for(counted.hat, actor))
}

// The answer that closes a stage is cleared before it's saved, so this looks at the result. That
// has to come from the answers that still count, and at most the actor's own, if theirs was the
// last.
pub fn closes_on_true_count(was: Game, now: Game, actor: Str) -> Bool {
  claim never panics

  if now.repairs == was.repairs { return true }
  outcome = now.repairs.last() else return false
  counted = still_counted(was, now.players)
  is_last = now.players.has(actor) and have_others_answered(was, now.players, actor)
  voter: Str? = if is_last { actor } else { none }
  match was.stage {
    :gathering | :doubting => counted.could_pick(outcome, voter)
    :writing => counted.hat.closed().could_reveal(outcome.entries, none)
      or (voter is not none and outcome.entries is [only] and was.hat.could_all_match(only, actor))
    :judging => counted.hat.could_reveal(outcome.entries, voter)
    :finished => false
  }
}

// Only the host starts a game or ends it early, or closes a stage on someone who still has time.
pub fn waits_unless_host(was: Game, now: Game, actor: Str, time: Moment) -> Bool {
  claim if waits_for_all(was, now, actor) { result }

  if now.turn() == was.turn() or was.is_host(actor) { return true }
  is_ended_early = now.stage is :finished and now.round() <= now.round_count
  was.stage is not :gathering
    and not is_ended_early
    and (time >= was.due or have_others_answered(was, now.players, actor))
}

// An answer or a departure closes a stage only if nobody else is awaited.
pub spec fn waits_for_all(was: Game, now: Game, actor: Str) -> Bool {
  opaque
  now.turn() == was.turn()
    or (was.stage is not :gathering
      and (now.stage is not :finished or now.round() > now.round_count)
      and have_others_answered(was, now.players, actor))
}

// The scores are worked out from the repairs, so all that may be added to one is its result.
pub fn keeps_record(was: Game, now: Game) -> Bool {
  if was.stage is :finished {
    return now.stage is :finished
      and now.repairs == was.repairs
      and now.machine.steps == was.machine.steps
  }

  if now.repairs.size < was.repairs.size { return false }
  for i, repair in was.repairs {
    kept = now.repairs[i]
    is_open = i == was.repairs.size - 1 and was.stage is :writing | :judging
    with_result = Repair { ..repair, entries: kept.entries, winner: kept.winner }
    if kept != (if is_open { with_result } else { repair }) { return false }
  }

  true
}

fn have_others_answered(was: Game, players: [Text], actor: Str) -> Bool {
  players.all(player => player == actor or not was.is_waiting_for(player))
}
