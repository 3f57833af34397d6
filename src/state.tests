// These tests break each rule in `State.rules` on purpose. The mutations never do, so nothing else
// would notice if a rule were weakened or removed.
import ./game { all_doubt, soup_hat, started, win_round, write, write_same }

fn is_allowed(user_id: Str, before: State, after: State, role: Role = :member) -> Bool {
  var tx = saved_state.fake_tx(user_id, Moment.epoch(), role.rank())
  saved_state.run_rules(before, after, edit tx)
  tx.broken_rule is none
}

// Returns whether the rules let `user_id` replace one game with another. None stands for no row.
fn may_save(user_id: Str, was: Game?, now: Game?) -> Bool {
  var before = State {}
  if was is some(game) { before.save_game("1", game) }
  var after = copy before
  if now is some(game) { after.save_game("1", game) } else { after.games.remove("1") }
  is_allowed(user_id, before, after)
}

fn may_edit<E>(user_id: Str, was: Game, change: fn(edit Game) fails E) -> Bool {
  var now = copy was
  change(edit now)
  may_save(user_id, was, now)
}

test "only staff can set someone else's name" {
  before = State {}
  var after = copy before
  after.names.put("ann", "Ann")
  expect is_allowed("ann", before, after)
  expect not is_allowed("bo", before, after)
  expect is_allowed("bo", before, after, :staff)
}

test "a name in a game lasts as long as the game" {
  var before = State {}
  before.add_game("1", Game("ann", soup_hat(), "CODE"))
  before.player_names.put(("1", "ann"), "Ann")
  var renamed = copy before, forgotten = copy before
  renamed.player_names.put(("1", "ann"), "Ann (2)")
  forgotten.player_names.remove(("1", "ann"))
  expect not is_allowed("ann", before, renamed) and not is_allowed("ann", before, forgotten)
  forgotten.games.remove("1")
  expect is_allowed("ann", before, forgotten)
}

test "a game is created or deleted only by its one player" {
  alone = Game("ann", soup_hat(), "CODE")
  expect may_save("ann", none, alone) and may_save("ann", alone, none)
  expect not may_save("bo", none, alone) and not may_save("bo", alone, none)
  expect not may_save("ann", none, started()) and not may_save("ann", started(), none)
}

// Gus is a guest, and this is the only game.
fn with_guest(game: Game?) -> State {
  var db = State {}
  db.guests.put("gus", Moment.epoch())
  if game is some(saved) { db.add_game("1", saved) }
  db
}

test "only a guest is listed as one" { expect not is_allowed("gus", State {}, with_guest(none)) }

test "a guest doesn't create a game" {
  (actor, before) = (each("ann", "gus"), with_guest(none))
  var after = copy before
  after.add_game("1", Game(actor, soup_hat(), "CODE"))
  expect is_allowed(actor, before, after) == (actor == "ann")
}

test "once a game has started, a guest doesn't seat themselves" {
  var game = Game("ann", soup_hat(), "CODE")
  for player in ["bo", "gus"] { game.join(player) }
  has_started = each(false, true)
  if has_started { game.start("ann") }
  game.leave("gus")
  before = with_guest(game)
  var after = copy before
  game.join("gus")
  after.save_game("1", game)
  expect is_allowed("gus", before, after) == not has_started
}

test "nobody takes a seat in too many games" {
  count = each(499, 500, 501)
  var before = State {}
  for number in 0..count {
    before.add_game("{number}", Game("di", soup_hat(), "CODE {number}"))
  }

  var others = started()
  before.add_game("others", others)

  var hosted = copy before, joined = copy before, played = copy before
  hosted.add_game("new", Game("di", soup_hat(), "NEW"))
  others.join("di")
  joined.save_game("others", others)
  expect is_allowed("di", before, hosted) == (count < 500)
  expect is_allowed("di", before, joined) == (count < 500)
  expect not is_allowed("ann", before, joined)

  // Someone who was over the limit before there was one can play on.
  var own = Game("di", soup_hat(), "CODE 0")
  own.end_early("di")
  played.save_game("0", own)
  expect is_allowed("di", before, played)
}

test "all that an outsider can do to a game is join it" {
  expect may_edit("mal", started(), game => game.join("mal"))
  expect not may_edit("mal", started(), game => {
    game.join("mal")
    write(edit game, ["mal"])
  })
}

test "nobody is put in a game by someone else" {
  expect may_edit("di", started(), game => game.join("di"))
  actor = each("ann", "bo")
  expect not may_edit(actor, started(), game => game.join("di"))

  // Nor for just long enough that the hat waits for them.
  expect not may_edit(actor, started(), game => {
    game.join("di")
    game.leave("di")
  })

  // Nor brought back once they've left.
  var left = started()
  left.leave("cy")
  expect may_edit("cy", left, game => game.join("cy"))
  expect not may_edit(actor, left, game => game.join("cy"))
}

// Gus has asked to join a game that has started.
fn with_request() -> State {
  var db = with_guest(started()), door = Door()
  door.ask("gus")
  db.save_door("1", door)
  db
}

test "only the host seats someone else, and only one who is waiting" {
  (actor, newcomers) = (each("ann", "bo", "gus"), each(["gus"][..], ["di"][..], ["di", "gus"][..]))
  var game = started(), after = with_request()
  for newcomer in newcomers { game.join(newcomer) }
  after.save_game("1", game)
  expect is_allowed(actor, with_request(), after) == (actor == "ann" and newcomers == ["gus"])
}

test "nobody asks in someone else's name" {
  actor = each("ann", "gus")
  expect is_allowed(actor, with_guest(started()), with_request()) == (actor == "gus")
}

test "requests end with their code or their game" {
  var game = started(), before = with_request()
  for leaver in ["bo", "cy"] { game.leave(leaver) }
  before.save_game("1", game)
  var after = copy before
  match each(0, 1, 2) {
    0 => game.replace_code("ann", "NEW")
    1 => game.end_early("ann")
    else => game.leave("ann")
  }

  after.save_game("1", game)
  after.save_door("1", before.door("1"))
  expect not is_allowed("ann", before, after)
  after.doors.remove("1")
  expect is_allowed("ann", before, after)
}

test "only the host can remove someone else, and not from a finished game" {
  expect may_edit(each("ann", "cy"), started(), game => game.leave("cy"))
  expect not may_edit("bo", started(), game => game.leave("cy"))

  var finished = started(1)
  win_round(edit finished, "bo")
  expect may_edit("cy", finished, game => game.leave("cy"))
  expect not may_edit(each("ann", "bo"), finished, game => game.leave("cy"))
}

test "only the host can replace the code, and not of a finished game" {
  var was = Game("ann", soup_hat(), "OLD"), now = Game("ann", soup_hat(), "NEW")
  was.join("bo")
  now.join("bo")
  expect may_save("ann", was, now) and not may_save("bo", was, now)
  was.end_early("ann")
  now.end_early("ann")
  expect not may_save("ann", was, now)
}

test "nobody votes or writes in someone else's name" {
  var playing = started()
  expect may_edit("bo", playing, game => write(edit game, ["bo"]))
  expect not may_edit("ann", playing, game => write(edit game, ["bo"]))

  write(edit playing, ["ann", "bo", "cy"])
  expect may_edit("bo", playing, game => game.vote("bo", 1, "ann"))
  expect not may_edit("ann", playing, game => game.vote("bo", 1, "ann"))

  playing = started()
  win_round(edit playing, "bo")
  expect may_edit("bo", playing, game => game.doubt("bo", 2, 0))
  expect not may_edit("ann", playing, game => game.doubt("bo", 2, 0))

  // Nor in the name of someone who isn't playing.
  var stuffed = copy playing
  stuffed.join("di")
  stuffed.doubt("di", 2, 0)
  expect not fair_play.keeps_others_answers(playing, stuffed, "ann")
}

// Ann, Bo, Cy and Di are at one of the two votes.
fn voting(is_on_gaps: Bool) -> Game {
  var game = started()
  if is_on_gaps { win_round(edit game, "bo") } else { write(edit game, ["ann", "bo", "cy"]) }
  game.join("di")
  game
}

// They all vote for the second gap, or for Ann's step.
fn cast(edit game: Game, voters: [Str]) {
  for voter in voters {
    if game.stage is :doubting { game.doubt(voter, 2, 1) } else { game.vote(voter, 1, "ann") }
  }
}

test "a departure drops the leaver's vote, and nobody else's" {
  var was = voting(each(true, false))
  cast(edit was, ["bo", "cy"])
  actor = each("ann", "cy")
  expect may_edit(actor, was, game => game.leave("cy"))
  expect not may_save("ann", was, was.without_vote_by("cy"))

  var both_lost = was.without_vote_by("bo")
  both_lost.leave("cy")
  expect not may_save(actor, was, both_lost)

  // The rules only allow for one departure at a time.
  expect not may_edit("ann", was, game => {
    game.leave("di")
    game.leave("cy")
  })
}

test "a vote can't be closed with a leaver's still in the count" {
  var was = voting(each(true, false))
  cast(edit was, ["bo", "cy"])
  actor = each("ann", "cy")
  expect may_edit(actor, was, game => {
    game.leave("cy")
    game.move_on("ann", game.turn(), game.due)
  })

  expect not may_edit(actor, was, game => {
    game.move_on("ann", game.turn(), game.due)
    game.leave("cy")
  })

  // Nor may the last voter leave in the same change.
  was.leave("ann")
  expect not may_edit("di", was, game => {
    cast(edit game, ["di"])
    game.leave("di")
  })
}

test "nobody closes the vote on the proposals in someone else's name" {
  var was = started()
  write(edit was, ["ann", "bo", "cy"])
  was.vote("ann", 1, "bo")
  was.vote("bo", 1, "cy")
  chosen = each("ann", "bo")
  expect may_edit("cy", was, game => game.vote("cy", 1, chosen))
  expect not may_edit(each("ann", "bo"), was, game => game.vote("cy", 1, chosen))

  // Nor may the last voter change another's vote on the way.
  expect not may_edit("cy", was, game => {
    game.vote("bo", 1, "ann")
    game.vote("cy", 1, chosen)
  })
}

test "nobody closes the vote on the gaps in someone else's name" {
  var was = started()
  win_round(edit was, "bo")
  for voter in ["ann", "bo"] { was.doubt(voter, 2, 0) }
  expect may_edit("cy", was, game => game.doubt("cy", 2, each(0, 1)))
  expect not may_edit(each("ann", "bo"), was, game => game.doubt("cy", 2, 0))
  expect not may_edit("cy", was, game => {
    game.doubt("bo", 2, 1)
    game.doubt("cy", 2, 1)
  })
}

test "nobody slips in a lone winner in someone else's name" {
  var was = started()
  win_round(edit was, "bo")
  for player in ["bo", "cy"] { was.leave(player) }
  was.doubt("ann", 2, 0)
  expect may_edit("ann", was, game => write(edit game, ["ann"]))
  expect not may_edit("ann", was, game => {
    game.join("di")
    write(edit game, ["di"])
    game.move_on("ann", game.turn(), game.due)
    game.leave("di")  // so that it isn't refused just for seating her
  })
}

test "nobody closes a hat of matching steps in someone else's name, or out of order" {
  var was = started()
  write_same(edit was, ["ann", "bo"], "A bell")
  expect may_edit("cy", was, game => write_same(edit game, ["cy"], "A bell"))
  expect not may_edit(each("ann", "bo"), was, game => write_same(edit game, ["cy"], "A bell"))

  // Nor may the last writer put Bo ahead of Ann, or change everyone's words to their own.
  (authors, text) = each((["bo", "ann", "cy"], "A bell"), (["ann", "bo", "cy"], "A goat"))
  var forged = started()
  write_same(edit forged, authors, text)
  expect not may_save("cy", was, forged)
}

test "a machine changes only by one new step, in the chosen gap" {
  var was = started()
  win_round(edit was, "bo")
  var other_gap = copy was
  all_doubt(edit was, 0)
  write(edit was, ["ann", "bo", "cy"])
  for voter in ["ann", "bo"] { was.vote(voter, 2, "cy") }
  expect may_edit("cy", was, game => game.vote("cy", 2, "ann"))

  // This has the same votes, so only its gap is wrong.
  all_doubt(edit other_gap, 1)
  win_round(edit other_gap, "cy")
  expect not may_save("cy", was, other_gap)
  expect not may_save("ann", was, started())
  expect not fair_play.keeps_steps_in_order(was, each(other_gap, started()))
}

test "a repair stays as recorded, and a finished game stays finished" {
  var was = started()
  win_round(edit was, "bo")
  var other_gap = copy was
  all_doubt(edit was, 0)
  all_doubt(edit other_gap, 1)
  expect not fair_play.keeps_record(was, each(other_gap, started()))

  // This would take back the point that Bo has just lost.
  var unpicked = started()
  win_round(edit unpicked, "bo")
  unpicked.end_early("ann")
  expect not may_save("ann", was, unpicked)

  var ended = copy was
  ended.end_early("ann")
  expect may_save("ann", was, ended) and not may_save("ann", ended, was)
}

test "only the host starts a game, ends it early or cuts a stage short" {
  var was = Game("ann", soup_hat(), "CODE")
  for player in ["bo", "cy"] { was.join(player) }
  actor = each("ann", "bo")
  is_host = actor == "ann"
  expect may_edit(actor, was, game => game.start("ann")) == is_host

  was.start("ann")
  expect may_edit(actor, was, game => game.end_early("ann")) == is_host

  write(edit was, ["ann", "bo"])
  now = Moment.epoch()  // which is when these changes are made
  was.restart_clock(now)
  expect may_edit(actor, was, game => game.move_on("ann", game.turn(), now)) == is_host

  was.restart_clock(now - 3m)
  expect may_edit(actor, was, game => game.move_on(actor, game.turn(), now))
}
