// One game: who is playing, the machine that they're building, and how far they've got. Only its
// own methods can change it. They're told who is acting and what time it is, and use no ports.
part fair_moves, hidden_moves, leaving, likeness, move_specs, moving_on, rounds

import calls
import server/store
import ../share/limits { NewTitle, max_players, max_rounds, max_title_length, min_players }
import ../share/pace { Pace }
import ./fair_play
import ./hat { Entry, Hat, Proposal }
import ./machine { Idea, Machine, NewIdea, Step }
import ./tally

// A saved title may be one that NewTitle would now refuse.
pub type Title = Text where not it.is_blank() and it.char_count() <= max_title_length

pub type RoundCount = Int where 1 <= it <= max_rounds, "Choose from 1 to 12 rounds."

// What the host decides before anyone joins.
pub data Plan {
  title: NewTitle,
  first: NewIdea,
  last: NewIdea,
  round_count: RoundCount,
  pace: Pace,
}

// Each round has the middle three: a vote on the gaps, the writing, and a vote on the proposals.
pub type Stage = gathering | doubting | writing | judging | finished

// A gap that was picked, with the steps that were on each side and the votes that it got. `entries`
// and `winner` are filled in when the vote on its proposals closes.
pub data Repair {
  gap: Size,
  before: Step,
  after: Step,
  doubts: Size,
  entries: List<Entry> = [],
  winner: Text? = none,
}

pub type Game {
  pub readonly title: Title,
  pub readonly round_count: RoundCount,
  pace: Pace,
  pub readonly code: Text,           // Whoever has this can join.
  pub readonly players: List<Text>,  // Their ids, in the order that they joined. The first hosts.
  pub readonly machine: Machine,
  pub readonly stage: Stage = :gathering,
  pub readonly due: Moment = Moment.epoch(),  // when the stage's time is up
  pub readonly repairs: List<Repair> = [],    // one for each round whose gap has been picked
  pub readonly hat: Hat = Hat(),
  pub readonly sequel_code: Text? = none,  // an invitation to these players' next game
  doubts: Map<Text, Size> = Map(),         // from each voter to the gap that they chose
  pub readonly leavers: List<Text> = [],   // They left during this writing, and hold seats.
}
  // Answers only exist in their own stage, so each round starts with an empty hat and no votes.
  claim @stage is :doubting or @doubts.is_empty()
  claim @stage is :writing | :judging or @hat.proposal_count() == 0
  claim @stage is :judging or @hat.vote_count() == 0
  claim @stage is :writing or @leavers.is_empty()
  // Every doubt is about a real gap, and every voter has someone else's proposal to vote for.
  claim every _, gap in @doubts { gap < @machine.steps.size - 1 }
  claim @stage is not :judging or @hat.choice_count() >= 2
  // The open repair names the two steps that are beside its gap, and reveals no proposal.
  claim @stage is not :writing | :judging
    or (@repairs.last() is some(open) and is_open_in(open, @machine.steps))
  // Each round that's over had one repair, and the open round has one once its gap is picked.
  claim @stage is :finished
    or @repairs.size == @machine.steps.size - if @stage is :writing | :judging { 1 } else { 2 }
  // A game never goes past its last round, or its limit on players.
  claim @stage is :finished or @machine.steps.size - 1 <= @round_count
  claim @players.size <= max_players
  // Nobody has two seats.
  // allow(slow-guard): A game has a dozen players at most.
  claim every later in 0..@players.size {
    every earlier in 0..later { @players[earlier] != @players[later] }
  }
  // A finished game stays finished, with the same machine and the same record.
  claim every pub method {
    if old @stage is :finished {
      @stage is :finished and @machine.steps == old @machine.steps and @repairs == old @repairs
    }
  }
  // A repair is recorded when the writing opens, and at no other time. It's never changed, except
  // that the open one is given its entries and its winner as the new step goes in.
  claim every pub method {
    if old @stage is not :writing and @stage is :writing {
      @repairs.size == (old @repairs).size + 1 and (old @repairs).is_prefix_of(@repairs)
    } else if @machine.steps == old @machine.steps {
      @repairs == old @repairs
    } else {
      old @stage is :writing | :judging and completes_last(old @repairs, @repairs)
    }
  }
  // Every step in the open hat is by someone who is playing, or who has left during the writing.
  claim every pub method {
    if (old self).awaits_its_authors() { @awaits_its_authors() }
  }
  // Every vote in the open stage is by someone who is playing.
  claim every pub method {
    if (old self).counts_only_players() or @turn() != old @turn() { @counts_only_players() }
  }
  // A round never has more than 12 steps to choose from.
  claim every pub method {
    if (old self).fits_its_seats() or @round() != old @round() { @fits_its_seats() }
  }
  // A ballot opens with its matching steps together, and they stay that way.
  claim every pub method {
    if @stage is :judging and (old @stage is not :judging or (old @hat).has_found_echoes()) {
      @hat.has_found_echoes()
    }
  }
  // No move takes a step out or changes their order. All that one can do is fill the chosen gap.
  claim every pub method {
    @machine.steps == old @machine.steps
      or ((old @repairs).last() is some(picked)
        and fills_gap(old @machine.steps, @machine.steps, picked.gap))
  }

// This isn't a plain claim on Game, since a hat that was saved before `leavers` may break it.
spec fn Game.awaits_its_authors(self) -> Bool {
  opaque
  @stage is not :writing or every author: Text {
    if @hat.has_proposal_by(author) { @players.has(author) or @leavers.has(author) }
  }
}

// Nor is this, since a vote that was saved before leavers lost theirs may break it until it closes.
spec fn Game.counts_only_players(self) -> Bool {
  opaque
  every voter: Text {
    if @has_voted(voter) { @players.has(voter) }
  }
}

// Nor is this, since a round that was saved before seats were held may break it until it ends.
spec fn Game.fits_its_seats(self) -> Bool {
  opaque
  @hat.proposal_count() <= 12 and @players.size + @leavers.size <= 12 and @awaits_its_authors()
}

fn is_open_in(repair: Repair, steps: [Step]) -> Bool {
  repair.gap < steps.size - 1
    and repair.before == steps[repair.gap]
    and repair.after == steps[repair.gap + 1]
    and repair.entries.is_empty()
    and repair.winner is none
}

spec fn completes_last(before: [Repair], after: [Repair]) -> Bool {
  before.last() is some(open)
    and after.last() is some(closed)
    and after[..after.size - 1] == before[..before.size - 1]
    and closed == Repair { ..open, entries: closed.entries, winner: closed.winner }
}

spec fn fills_gap(before: [Step], after: [Step], gap: Size) -> Bool {
  gap + 1 < before.size
    and after.size == before.size + 1
    and after[..gap + 1] == before[..gap + 1]
    and after[gap + 2..] == before[gap + 1..]
}

pub Game is store.Row

pub fn Game.new(host: Str, plan: Plan, code: Str) -> Game {
  Game {
    title: plan.title,
    round_count: plan.round_count,
    pace: plan.pace,
    code,
    players: [host],
    machine: Machine(plan.first.accepted(), plan.last.accepted()),
  }
}

pub fn Game.is_host(self, player: Str) -> Bool { @players.first() == player }

// Each round adds a gap, so the gaps count the rounds, starting at 1.
pub fn Game.round(self) -> Size { @machine.gap_count() }

pub fn Game.doubt_by(self, player: Str) -> Size? { @doubts.get(player) }

// In the open stage, for a gap or for a step.
pub fn Game.has_voted(self, player: Str) -> Bool { @doubts.has(player) or @hat.has_voted(player) }

pub fn Game.without_vote_by(self, player: Str) -> Game {
  claim never panics
  claim result.lacks_only_vote_by(self, player)

  var rest = copy self
  rest.drop_vote(player)
  rest
}

fn Game.drop_vote(edit self, player: Str) {
  claim identical(self, Game { ..old self, doubts: @doubts, hat: @hat })
  claim @lacks_only_vote_by(old self, player)
  claim if (old @hat).has_found_echoes() { @hat.has_found_echoes() }

  @doubts.swap_remove(player)
  @hat.drop_vote(player)
}

pub fn Game.doubts_differ_only_for(self, other: Game, player: Str) -> Bool {
  tally.agree_except(@doubts, other.doubts, player)
}

// Whether the doubts could lead to `repair`, if only `voter` might vote again first.
pub fn Game.could_pick(self, repair: Repair, voter: Str?) -> Bool {
  for gap in 0..@machine.gap_count() {
    if tally.count_without(@doubts, gap, voter) > repair.doubts { return false }
  }

  extra = repair.doubts - tally.count_without(@doubts, repair.gap, voter)
  extra == 0 or (extra == 1 and voter is not none)
}

const already_finished = "This machine is already finished."

// Says why someone who isn't playing can't join, or is none if they can. A leaver's seat is held
// whether or not they wrote, since the answer would otherwise show which.
pub fn Game.why_closed_to(self, player: Str) -> Text? {
  if @stage is :finished { return already_finished }
  if @players.size >= max_players { return "This game is full." }
  has_seat = @leavers.has(player) or @players.size + @leavers.size < max_players
  if has_seat { none } else { "This game is full until the hat closes." }
}

// Whether it's now too late for those who asked to join with that code.
pub fn Game.ends_requests(self, code: Str) -> Bool { @code != code or @stage is :finished }

pub fn Game.join(edit self, player: Str) {
  spec is_new = not (old @players).has(player)
  spec is_rest_held = old (@players.size + @leavers.size >= 12 and not @leavers.has(player))
  claim fails == (is_new and (is_rest_held or old (@stage is :finished or @players.size == 12)))
  claim if succeeds and is_new {
    @players == old @players + [player]
      and @leavers == (old @leavers).filter(other => other != player)
      and identical(self, Game { ..old self, players: @players, leavers: @leavers })
  } else {
    identical(self, old self)
  }

  // For the routes' proofs.
  claim fair_play.is_fair(old self, self, player)

  if @players.has(player) { return }
  if @why_closed_to(player) is some(reason) { fail calls.invalid(reason) }
  @players.push(player)
  @leavers.retain(other => other != player)
}

pub fn Game.offer_sequel(edit self, code: Str) {
  if @stage is not :finished {
    fail calls.invalid("Finish this game before you host the next.")
  }

  @sequel_code = code
}
