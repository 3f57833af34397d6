// What the server saves, and the rules that it follows. Rows are held in memory, and each change is
// synced to a log on disk before the reply is sent.
import server/members
import server/private_rows { Private }
import server/saved_state
import server/store
import ../share/limits { max_games_per_player, max_guests, max_name_length, too_many_games }
import ./door { Door }
import ./fair_play
import ./game { Game }
import ./roles { Role }

// A saved name may be one that NewName would now refuse.
pub type UserName = Text where not it.is_blank() and it.char_count() <= max_name_length

// The owner of each row is the game's own id, since all of its players share it.
pub type SavedGame = Private<Game>

pub data GameIndexes { player: store.Index<Text>, code: store.Index<Text> }

pub GameIndexes is store.Indexes<Text, SavedGame> {
  fn add_keys(edit self, _id: Text, saved: SavedGame) {
    players = copy saved.read_for_index(@player).players
    for player in players { @player.add(player) }
    code = copy saved.read_for_index(@code).code
    @code.add_unique(code)
  }
}

pub type State {
  // By user id. Show these to others, and not email addresses.
  pub names: store.Table<Text, UserName> = store.Table(),
  // When each guest came, by user id. It's here for queries, which can't see the members.
  pub guests: store.Table<Text, Moment> = store.Table(),
  pub games: store.Table<Text, SavedGame, store.InMemory, GameIndexes> = store.Table(),  // by id
  // By game and user id. It's what they're called in that game, and stays if they leave.
  pub player_names: store.Table<(Text, Text), Text> = store.Table(),
  pub doors: store.Table<Text, Door> = store.Table(),  // by game id, if anyone has asked to join
}

pub fn State.is_guest(self, user_id: Str) -> Bool { @guests.has(user_id) }

pub fn State.has_code(self, code: Str) -> Bool { @games.count_by(it => it.code, code) > 0 }

pub fn State.game_count(self, player: Str) -> Int { @games.count_by(it => it.player, player) }

pub fn State.add_game(edit self, id: Str, take game: Game) { @games.insert(id, Private(id, game)) }

// A game that everyone has left is deleted.
pub fn State.save_game(edit self, id: Str, take game: Game) {
  if game.players.is_empty() {
    @games.remove(id)
    @doors.remove(id)
    _ = @player_names.remove_range(:under(id))
  } else {
    @games.put(id, Private(id, game))
  }
}

pub fn State.door(self, id: Str) -> Door { @doors.get(id) else Door() }

pub fn State.save_door(edit self, id: Str, take door: Door) {
  if door.is_empty() { @doors.remove(id) } else { @doors.put(id, door) }
}

pub fn State.forget_request(edit self, id: Str, person: Str) {
  var door = @door(id)
  door.forget(person)
  @save_door(id, door)
}

pub State is store.Tables

pub const database = saved_state.Database<State>.new()

// Users sign in with an email address that they've shown is theirs, or are guests. Their session is
// in a cookie.
pub const store_options: saved_state.Options = saved_state.Options {
  members: members.Options {
    token_transport: :cookie,
    names: :confirmed_emails,
    max_guests,
    // So that an admin who leaves can be removed by another. Any admin can then demote or disable
    // the rest, so say that in your README.
    top_role: Role.admin.rank(),
  },
}

pub State is saved_state.Stored {
  keeps_members = true
  keeps_jobs = true
  staff_role = Role.staff.rank()  // The lowest rank for an export that takes `Staff`.

  // This runs after every change, whichever mutation, job or sign-up made it. If a rule is broken,
  // nothing is saved, and each `proved require` shows that no route or job ever breaks one.
  fn rules(before: State, after: State, edit tx: saved_state.Tx) {
    // A new table won't compile until it's listed here. Give it a rule, or write `name: _`.
    State { names, guests, games, player_names, doors } = after

    only_own_name = names.all_changes(before.names, (member_id, _, _) => member_id == tx.user_id)
    kept_only_own_name = tx.keeps_rule(
      "only staff can set someone else's name",
      only_own_name or tx.role >= Role.staff.rank(),
    )
    proved require kept_only_own_name

    are_guests_true = guests.all_changes(before.guests, (id, _, new_row) => {
      (new_row is not none) == (tx.members.get(id)?.guest == true)
    })

    tx.guard_rule("only a guest is listed as one, until they have an account", are_guests_true)

    names_stay = player_names.all_changes(before.player_names, (key, old_name, new_name) => {
      old_name is none or new_name == old_name or not games.has(key.0)
    })

    kept_names_stay = tx.keeps_rule("a name in a game lasts as long as the game", names_stay)
    proved require kept_names_stay

    actor = copy tx.user_id
    only_own_games = games.all_changes(before.games, (_, old_row, new_row) => {
      match (old_row, new_row) {
        (some(row), none) | (none, some(row)) => opened(row).players == [actor]
        else => true
      }
    })

    kept_only_own_games =
      tx.keeps_rule("a game is created or deleted only by its one player", only_own_games)
    proved require kept_only_own_games

    is_by_guest = guests.has(actor)
    no_guest_creates =
      not is_by_guest or games.all_changes(before.games, (_, old_row, _) => old_row is not none)
    kept_no_guest_creates = tx.keeps_rule("a guest doesn't create a game", no_guest_creates)
    proved require kept_no_guest_creates

    no_guest_walks_in = not is_by_guest
      or all_edits(
        before,
        after,
        (was, now) => fair_play.takes_no_seat_once_started(was, now, actor),
      )
    kept_no_guest_walks_in =
      tx.keeps_rule("once a game has started, a guest doesn't seat themselves", no_guest_walks_in)
    proved require kept_no_guest_walks_in

    only_players =
      all_edits(before, after, (was, now) => { fair_play.is_by_player_or_joiner(was, now, actor) })
    kept_only_players =
      tx.keeps_rule("all that an outsider can do to a game is join it", only_players)
    proved require kept_only_players

    only_willing = games.all_changes(before.games, (id, old_row, new_row) => {
      (some(was), some(now)) = (old_row, new_row) else return true
      fair_play.keeps(:seats, opened(was), opened(now), actor)
        or fair_play.lets_in_one_who_asked(opened(was), opened(now), actor, before.door(id))
    })

    kept_only_willing =
      tx.keeps_rule("nobody is seated by someone else, unless they asked the host", only_willing)
    proved require kept_only_willing

    only_own_request = doors.all_changes(before.doors, (id, _, new_door) => {
      new_door is not some(now) or now.has_nobody_new_but(before.door(id), actor)
    })

    kept_only_own_request = tx.keeps_rule("nobody asks in someone else's name", only_own_request)
    proved require kept_only_own_request

    requests_end = games.all_changes(before.games, (id, old_row, new_row) => {
      match (old_row, new_row) {
        (some(was), some(now)) =>
          not (doors.has(id) and opened(now).ends_requests(opened(was).code))
        (some(_), none) => not doors.has(id)
        else => true
      }
    })

    kept_requests_end = tx.keeps_rule("requests end with their code or their game", requests_end)
    proved require kept_requests_end

    only_host_shuts_out = all_edits(
      before,
      after,
      (was, now) => fair_play.shuts_nobody_out_unless_host(was, now, actor),
    )
    kept_only_host_shuts_out = tx.keeps_rule(
      "only the host removes someone else or replaces the code, and not in a finished game",
      only_host_shuts_out,
    )
    proved require kept_only_host_shuts_out

    vote_goes = all_edits(before, after, (was, now) => fair_play.keeps(:leavers, was, now, actor))
    kept_vote_goes = tx.keeps_rule("whoever leaves a game takes their vote with them", vote_goes)
    proved require kept_vote_goes

    only_own_answers =
      all_edits(before, after, (was, now) => { fair_play.keeps(:answers, was, now, actor) })
    kept_only_own_answers =
      tx.keeps_rule("nobody votes or writes in someone else's name", only_own_answers)
    proved require kept_only_own_answers

    true_count = all_edits(before, after, (was, now) => fair_play.keeps(:count, was, now, actor))
    kept_true_count =
      tx.keeps_rule("the answer that closes a stage is its sender's own", true_count)
    proved require kept_true_count

    in_order = all_edits(before, after, (was, now) => fair_play.keeps(:steps, was, now, actor))
    kept_in_order =
      tx.keeps_rule("a machine changes only by one new step, in the chosen gap", in_order)
    proved require kept_in_order

    on_record = all_edits(before, after, (was, now) => fair_play.keeps(:record, was, now, actor))
    kept_on_record =
      tx.keeps_rule("a repair stays as recorded, and a finished game stays finished", on_record)
    proved require kept_on_record

    time = tx.now
    only_host_hurries =
      all_edits(before, after, (was, now) => fair_play.waits_unless_host(was, now, actor, time))
    kept_only_host_hurries = tx.keeps_rule(
      "only the host starts a game, ends it early or cuts a stage short",
      only_host_hurries,
    )
    proved require kept_only_host_hurries

    // Every game has a player, so this also limits what each account can make the server hold. An
    // honest request can break it, so it has a message, and the routes leave the refusal to it.
    within_limit = games.all_changes(before.games, (_, old_row, new_row) => {
      players_in(new_row).all(player => {
        players_in(old_row).has(player)
          or games.count_by(it => it.player, player) <= max_games_per_player
      })
    })

    tx.guard_rule("nobody takes a seat in too many games", within_limit, message: too_many_games)
  }
}

// Tests each game that was edited, as it was and as it is now.
fn all_edits(before: State, after: State, is_fair: fn(Game, Game) -> Bool) -> Bool {
  after.games.all_changes(before.games, (_, old_row, new_row) => match (old_row, new_row) {
    (some(was), some(now)) => is_fair(opened(was), opened(now))
    else => true
  })
}

fn players_in(row: SavedGame?) -> List<Text> {
  if row is some(saved) { copy opened(saved).players } else { [] }
}

fn opened(saved: SavedGame) -> Game {
  saved.read(private_rows.read_as(saved.owner)) else panic("a row's owner can read it")
}
