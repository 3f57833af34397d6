// What the server saves, and the rules that it follows. Rows are held in memory, and each change is
// synced to a log on disk before the reply is sent.
part state_rules

import server/members
import server/private_rows { Private }
import server/saved_state { Tx }
import server/store
import ../share/limits { max_games_per_player, max_guests, max_name_length, too_many_games }
import ./door { Door }
import ./fair_play
import ./game { Game }
import ./roles { Role }

// A saved name may be one that NewName would now refuse.
pub type UserName = Text where not it.is_blank() and it.char_count() <= max_name_length

// The owner of each row is the game's own id, since all of its players share it.
pub type SavedGame = Private<Game>

pub data GameIndexes { player: store.Index<Text>, code: store.Index<Text> }

pub GameIndexes is store.Indexes<Text, SavedGame> {
  fn add_keys(edit self, _id: Text, saved: SavedGame) {
    players = copy saved.read_for_index(@player).players
    for player in players { @player.add(player) }
    code = copy saved.read_for_index(@code).code
    @code.add_unique(code)
  }
}

pub type State {
  // By user id. Show these to others, and not email addresses.
  pub names: store.Table<Text, UserName> = store.Table(),
  // When each guest came, by user id. It's here for queries, which can't see the members.
  pub guests: store.Table<Text, Moment> = store.Table(),
  pub games: store.Table<Text, SavedGame, store.InMemory, GameIndexes> = store.Table(),  // by id
  // By game and user id. It's what they're called in that game, and stays if they leave.
  pub player_names: store.Table<(Text, Text), Text> = store.Table(),
  pub doors: store.Table<Text, Door> = store.Table(),  // by game id, if anyone has asked to join
}

pub fn State.is_guest(self, user_id: Str) -> Bool { @guests.has(user_id) }

pub fn State.has_code(self, code: Str) -> Bool { @games.count_by(it => it.code, code) > 0 }

pub fn State.game_count(self, player: Str) -> Int { @games.count_by(it => it.player, player) }

pub fn State.add_game(edit self, id: Str, take game: Game) { @games.insert(id, Private(id, game)) }

// A game that everyone has left is deleted.
pub fn State.save_game(edit self, id: Str, take game: Game) {
  if game.players.is_empty() {
    @games.remove(id)
    @doors.remove(id)
    _ = @player_names.remove_range(:under(id))
  } else {
    @games.put(id, Private(id, game))
  }
}

pub fn State.door(self, id: Str) -> Door { @doors.get(id) else Door() }

pub fn State.save_door(edit self, id: Str, take door: Door) {
  if door.is_empty() { @doors.remove(id) } else { @doors.put(id, door) }
}

pub fn State.forget_request(edit self, id: Str, person: Str) {
  var door = @door(id)
  door.forget(person)
  @save_door(id, door)
}

pub State is store.Tables

pub const database = saved_state.Database<State>.new()

// Users sign in with an email address that they've shown is theirs, or are guests. Their session is
// in a cookie.
pub const store_options: saved_state.Options = saved_state.Options {
  members: members.Options {
    token_transport: :cookie,
    names: :confirmed_emails,
    max_guests,
    // So that an admin who leaves can be removed by another. Any admin can then demote or disable
    // the rest, so say that in your README.
    top_role: Role.admin.rank(),
  },
}

pub State is saved_state.Stored {
  keeps_members = true
  keeps_jobs = true
  staff_role = Role.staff.rank()  // The lowest rank for an export that takes `Staff`.

  // This runs after every change, whichever mutation, job or sign-up made it. If a rule is broken,
  // nothing is saved. state_rules.stet has each of them, in this order.
  fn rules(before: State, after: State, edit tx: Tx) {
    // A new table won't compile until it's listed here. Give it a rule too.
    State { names: _, guests: _, games: _, player_names: _, doors: _ } = after

    // A proved rule has a `proved require`, which shows that no route or job ever breaks it. Stet
    // only passes those on to the routes if this function has such a line too.
    proved require true

    // Proved: names
    only_staff_set_anothers_name(before, after, edit tx)
    names_last_as_long_as_their_game(before, after, edit tx)

    // Proved: seats
    only_a_lone_player_creates_or_deletes(before, after, edit tx)
    guests_create_no_games(before, after, edit tx)
    outsiders_can_only_join(before, after, edit tx)
    guests_dont_seat_themselves_once_started(before, after, edit tx)
    nobody_is_seated_without_asking(before, after, edit tx)
    only_the_host_shuts_others_out(before, after, edit tx)

    // Proved: requests to join
    nobody_asks_for_another(before, after, edit tx)
    requests_end_with_their_code_or_game(before, after, edit tx)

    // Proved: play
    leavers_take_their_vote(before, after, edit tx)
    nobody_answers_for_another(before, after, edit tx)
    a_closing_answer_is_its_senders_own(before, after, edit tx)
    a_machine_only_gains_a_step_in_its_gap(before, after, edit tx)
    repairs_and_finished_games_stay(before, after, edit tx)
    only_the_host_hurries_a_game(before, after, edit tx)

    // Checked, but not proved
    only_guests_are_listed_as_guests(before, after, edit tx)
    nobody_is_in_too_many_games(before, after, edit tx)
  }
}
