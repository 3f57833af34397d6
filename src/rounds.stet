// How a game goes from stage to stage. Each move names its round, so that one from a screen that's
// out of date is refused, and not counted in a later round. The claims on each move say when it's
// accepted, that it records that one answer, and that the stage closes just if all are then in.
//
// Every move, here and in the other parts, is laid out in the same way. Its rule comes first, as
// claims. Next are any claims that only serve other proofs, then the work, and last any help for
// the prover. Only the work runs.
part of game

// ## The players' moves

pub fn Game.start(edit self, player: Str) {
  claim never panics
  claim succeeds == old (@players.first() == player and @stage is :gathering and @players.size >= 2)
  claim if fails { identical(self, old self) } else { @has_closed(old self) }

  if not @is_host(player) { fail calls.forbidden("Only the host can start the game.") }
  if @stage is not :gathering { fail calls.invalid("This game has already started.") }
  if @players.size < min_players { fail calls.invalid("Wait for at least one friend to join.") }

  // A new machine has only one gap, so there's nothing to vote on.
  @pick_gap()
}

pub fn Game.doubt(edit self, player: Str, round: Int, gap: Int) {
  require @players.has(player)
  claim never panics
  claim succeeds == old (@is_at(round, :doubting) and 0 <= gap < round)
  claim if fails {
    identical(self, old self)
  } else {
    any answered: Game {
      answered.adds_doubt(old self, player, gap) and @follows(answered)
    }
  }

  // For the route's proof.
  claim fair_play.is_fair(old self, self, player)
  claim fair_play.waits_for_all(old self, self, player)

  @check_open(round, :doubting, "That vote isn't open any more, so yours wasn't counted.")
  if not (0 <= gap < @machine.gap_count()) { fail calls.invalid("The machine has no such gap.") }
  @doubts[player] = gap
  spec answered = self
  @close_if_all_answered()

  // For the prover: the others' votes count as they did.
  prove every it: Size {
    tally.count_without(answered.doubts, it, player) == tally.count_without(old @doubts, it, player)
  }
}

pub fn Game.propose(edit self, round: Int, take proposal: Proposal) {
  require @players.has(proposal.author)
  claim never panics
  claim succeeds == old @is_at(round, :writing)
  claim if fails {
    identical(self, old self)
  } else {
    any answered: Game {
      answered.adds_proposal(old self, old proposal) and @follows(answered)
    }
  }

  // For the route's proof.
  claim fair_play.is_fair(old self, self, old proposal.author)
  claim fair_play.waits_for_all(old self, self, old proposal.author)

  @check_open(round, :writing, "The hat has closed, so your step didn't go in.")
  @hat.submit(proposal)
  spec answered = self
  @close_if_all_answered()

  // For the prover: the hat has room, the others' steps are as they were, and a lone choice ends
  // with this one.
  spec author = old proposal.author
  proof if (old self).fits_its_seats() {
    hat.has_no_more_steps_than(answered.hat, answered.players + answered.leavers)
  }

  prove answered.hat.differs_only_for(old @hat, author)
  prove every other in answered.players {
    other == author or answered.is_waiting_for(other) == (old self).is_waiting_for(other)
  }

  proof if answered.hat.closed() returns closed
      and closed.choice_count() <= 1
      and not identical(answered.hat, old @hat) {
    hat.ends_with_its_writer(closed, old @hat, old proposal)
  }

  prove if fair_play.closes_on_true_count(old self, self, author) returns is_true { is_true }
  prove fair_play.keeps_others_answers(old self, self, author)
}

pub fn Game.vote(edit self, player: Str, round: Int, proposal_id: Str) {
  require @players.has(player)
  claim never panics
  claim succeeds == old (@is_at(round, :judging) and @hat.is_open_to(player, proposal_id))
  claim if fails {
    identical(self, old self)
  } else {
    any answered: Game {
      answered.adds_vote(old self, player, proposal_id) and @follows(answered)
    }
  }

  // For the route's proof.
  claim fair_play.is_fair(old self, self, player)
  claim fair_play.waits_for_all(old self, self, player)

  @check_open(round, :judging, "That vote isn't open any more, so yours wasn't counted.")
  @hat.vote(player, proposal_id)
  spec answered = self
  @close_if_all_answered()

  // For the prover: the others' votes are as they were.
  prove answered.hat.differs_only_for(old @hat, player)
}

spec fn Game.is_at(self, round: Int, stage: Stage) -> Bool {
  round == @machine.steps.size - 1 and stage == @stage
}

fn Game.check_open(self, round: Int, stage: Stage, refusal: Str) {
  claim succeeds == @is_at(round, stage)

  if round != @round() or stage != @stage { fail calls.invalid(refusal) }
}

// ## Closing a stage

pub fn Game.is_waiting_for(self, player: Str) -> Bool {
  match @stage {
    :doubting => not @doubts.has(player)
    :writing => @hat.idea_by(player) is none
    :judging => not @hat.has_voted(player)
    :gathering | :finished => false
  }
}

pub fn Game.answer_count(self) -> Size {
  match @stage {
    :doubting => @doubts.size
    :writing => @hat.proposal_count()
    :judging => @hat.vote_count()
    :gathering | :finished => 0
  }
}

// The writing waits for those who left during it too. Otherwise, whether it closed would show
// whether they had written, and a host could find a step's author by removing the others.
fn Game.close_if_all_answered(edit self) {
  claim @follows(old self)

  // For the moves' claims about fair_play.stet.
  claim fair_play.keeps_steps_in_order(old self, self) and fair_play.keeps_record(old self, self)
  claim @machine.steps == old @machine.steps or completes_last(old @repairs, @repairs)
  claim @has_result_from(old self)

  if not (@players + @leavers).any(player => @is_waiting_for(player)) { @close_stage() }
}

fn Game.close_stage(edit self) {
  claim if old @stage is :gathering | :finished {
    identical(self, old self)
  } else {
    @has_closed(old self)
  }

  match @stage {
    :doubting => @pick_gap()
    :writing => @close_hat()
    :judging => @install_winner()
    :gathering | :finished => {}
  }
}

fn Game.close_hat(edit self) {
  proved require @stage is :writing
  claim @has_closed(old self)

  @hat = @hat.closed()
  if @hat.choice_count() > 1 {
    @leavers.clear()
    @stage = :judging
  } else {
    @install_winner()
  }
}

fn Game.pick_gap(edit self) {
  proved require @stage is :gathering | :doubting
  claim @has_closed(old self)
  claim @repairs.last() is some(picked)
    and every voter: Text? { (old self).could_pick(picked, voter) }

  doubted = @doubts.values()
  votes: List<Size> =
    List.filled_by(@machine.gap_count(), position => doubted.count(it => it == position))
  gap = tally.winner(votes)
  steps = @machine.steps
  @repairs.push(Repair { gap, before: steps[gap], after: steps[gap + 1], doubts: votes[gap] })
  @doubts.clear()
  @stage = :writing
}

fn Game.install_winner(edit self) {
  proved require @stage is :judging or (@stage is :writing and @hat.choice_count() <= 1)
  claim @has_installed_winner(old self, old @hat)
  claim @repairs.last() is some(closed)
    and every voter: Text? { (old @hat).could_reveal(closed.entries, voter) }

  round = @round()
  entries = @hat.tip_out()
  winner = entries[tally.winner(entries.map(entry => entry.votes))]
  edit repair = @repairs[@repairs.size - 1]
  repair.entries = entries
  repair.winner = winner.author
  @machine.bridge(repair.gap, Step { idea: winner.idea, author: winner.author, round })
  @hat = Hat()
  @leavers.clear()
  @stage = if round < @round_count { :doubting } else { :finished }
}
