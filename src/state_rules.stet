// The rules that `State.rules` lists. These find the rows that have changed, and fair_play.stet
// judges what was done inside a game. The routes' proofs need its larger tests to be called through
// `fair_play.keeps`, which says why, and the rest are called directly. They also need `before` and
// `after` to be passed as they are, and weren't found with those in a record.
part of state

// ## Names

fn only_staff_set_anothers_name(before: State, after: State, edit tx: Tx) {
  holds = after.names.all_changes(before.names, (member_id, _, _) => member_id == tx.user_id)
    or tx.role >= Role.staff.rank()
  kept = tx.keeps_rule("only staff can set someone else's name", holds)
  proved require kept
}

fn names_last_as_long_as_their_game(before: State, after: State, edit tx: Tx) {
  holds = after.player_names.all_changes(before.player_names, (key, old_name, new_name) => {
    old_name is none or new_name == old_name or not after.games.has(key.0)
  })

  kept = tx.keeps_rule("a name in a game lasts as long as the game", holds)
  proved require kept
}

// ## Seats

fn only_a_lone_player_creates_or_deletes(before: State, after: State, edit tx: Tx) {
  holds = after.games.all_changes(before.games, (_, old_row, new_row) => {
    match (old_row, new_row) {
      (some(row), none) | (none, some(row)) => opened(row).players == [tx.user_id]
      else => true
    }
  })

  kept = tx.keeps_rule("a game is created or deleted only by its one player", holds)
  proved require kept
}

fn guests_create_no_games(before: State, after: State, edit tx: Tx) {
  holds = not after.is_guest(tx.user_id)
    or after.games.all_changes(before.games, (_, old_row, _) => old_row is not none)
  kept = tx.keeps_rule("a guest doesn't create a game", holds)
  proved require kept
}

fn outsiders_can_only_join(before: State, after: State, edit tx: Tx) {
  holds =
    all_edits(before, after, (was, now) => fair_play.is_by_player_or_joiner(was, now, tx.user_id))
  kept = tx.keeps_rule("all that an outsider can do to a game is join it", holds)
  proved require kept
}

fn guests_dont_seat_themselves_once_started(before: State, after: State, edit tx: Tx) {
  holds = not after.is_guest(tx.user_id)
    or all_edits(
      before,
      after,
      (was, now) => fair_play.takes_no_seat_once_started(was, now, tx.user_id),
    )
  kept = tx.keeps_rule("once a game has started, a guest doesn't seat themselves", holds)
  proved require kept
}

fn nobody_is_seated_without_asking(before: State, after: State, edit tx: Tx) {
  holds = after.games.all_changes(before.games, (id, old_row, new_row) => {
    (some(was), some(now)) = (old_row, new_row) else return true
    fair_play.keeps(:seats, opened(was), opened(now), tx.user_id)
      or fair_play.lets_in_one_who_asked(opened(was), opened(now), tx.user_id, before.door(id))
  })

  kept = tx.keeps_rule("nobody is seated by someone else, unless they asked the host", holds)
  proved require kept
}

fn only_the_host_shuts_others_out(before: State, after: State, edit tx: Tx) {
  holds = all_edits(
    before,
    after,
    (was, now) => fair_play.shuts_nobody_out_unless_host(was, now, tx.user_id),
  )
  kept = tx.keeps_rule(
    "only the host removes someone else or replaces the code, and not in a finished game",
    holds,
  )
  proved require kept
}

// ## Requests to join

fn nobody_asks_for_another(before: State, after: State, edit tx: Tx) {
  holds = after.doors.all_changes(before.doors, (id, _, new_door) => {
    new_door is not some(now) or now.has_nobody_new_but(before.door(id), tx.user_id)
  })

  kept = tx.keeps_rule("nobody asks in someone else's name", holds)
  proved require kept
}

fn requests_end_with_their_code_or_game(before: State, after: State, edit tx: Tx) {
  holds = after.games.all_changes(before.games, (id, old_row, new_row) => {
    match (old_row, new_row) {
      (some(was), some(now)) =>
        not (after.doors.has(id) and opened(now).ends_requests(opened(was).code))
      (some(_), none) => not after.doors.has(id)
      else => true
    }
  })

  kept = tx.keeps_rule("requests end with their code or their game", holds)
  proved require kept
}

// ## Play

fn leavers_take_their_vote(before: State, after: State, edit tx: Tx) {
  holds = all_edits(before, after, (was, now) => fair_play.keeps(:leavers, was, now, tx.user_id))
  kept = tx.keeps_rule("whoever leaves a game takes their vote with them", holds)
  proved require kept
}

fn nobody_answers_for_another(before: State, after: State, edit tx: Tx) {
  holds = all_edits(before, after, (was, now) => fair_play.keeps(:answers, was, now, tx.user_id))
  kept = tx.keeps_rule("nobody votes or writes in someone else's name", holds)
  proved require kept
}

fn a_closing_answer_is_its_senders_own(before: State, after: State, edit tx: Tx) {
  holds = all_edits(before, after, (was, now) => fair_play.keeps(:count, was, now, tx.user_id))
  kept = tx.keeps_rule("the answer that closes a stage is its sender's own", holds)
  proved require kept
}

fn a_machine_only_gains_a_step_in_its_gap(before: State, after: State, edit tx: Tx) {
  holds = all_edits(before, after, (was, now) => fair_play.keeps(:steps, was, now, tx.user_id))
  kept = tx.keeps_rule("a machine changes only by one new step, in the chosen gap", holds)
  proved require kept
}

fn repairs_and_finished_games_stay(before: State, after: State, edit tx: Tx) {
  holds = all_edits(before, after, (was, now) => fair_play.keeps(:record, was, now, tx.user_id))
  kept = tx.keeps_rule("a repair stays as recorded, and a finished game stays finished", holds)
  proved require kept
}

fn only_the_host_hurries_a_game(before: State, after: State, edit tx: Tx) {
  holds = all_edits(
    before,
    after,
    (was, now) => fair_play.waits_unless_host(was, now, tx.user_id, tx.now),
  )
  kept = tx.keeps_rule("only the host starts a game, ends it early or cuts a stage short", holds)
  proved require kept
}

// ## Checked, but not proved

fn only_guests_are_listed_as_guests(before: State, after: State, edit tx: Tx) {
  holds = after.guests.all_changes(before.guests, (id, _, new_row) => {
    (new_row is not none) == (tx.members.get(id)?.guest == true)
  })

  tx.guard_rule("only a guest is listed as one, until they have an account", holds)
}

// Every game has a player, so this also limits what each account can make the server hold. An
// honest request can break it, so it has a message, and the routes leave the refusal to it.
fn nobody_is_in_too_many_games(before: State, after: State, edit tx: Tx) {
  holds = after.games.all_changes(before.games, (_, old_row, new_row) => {
    players_in(new_row).all(player => {
      players_in(old_row).has(player) or after.game_count(player) <= max_games_per_player
    })
  })

  tx.guard_rule("nobody takes a seat in too many games", holds, message: too_many_games)
}

// ## Helpers

// Tests each game that was edited, as it was and as it is now.
fn all_edits(before: State, after: State, is_fair: fn(Game, Game) -> Bool) -> Bool {
  after.games.all_changes(before.games, (_, old_row, new_row) => match (old_row, new_row) {
    (some(was), some(now)) => is_fair(opened(was), opened(now))
    else => true
  })
}

fn players_in(row: SavedGame?) -> List<Text> {
  if row is some(saved) { copy opened(saved).players } else { [] }
}

fn opened(saved: SavedGame) -> Game {
  saved.read(private_rows.read_as(saved.owner)) else panic("a row's owner can read it")
}
