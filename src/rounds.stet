// How a game goes from stage to stage. Each move names its round, so that one from a screen that's
// out of date is refused, and not counted in a later round.
part of game

// ## The players' moves

pub fn Game.start(edit self, player: Str) {
  claim if succeeds { (old @players).first() == player }

  if not @is_host(player) { fail calls.forbidden("Only the host can start the game.") }
  if @stage is not :gathering { fail calls.invalid("This game has already started.") }
  if @players.size < min_players { fail calls.invalid("Wait for at least one friend to join.") }

  // A new machine has only one gap, so there's nothing to vote on.
  @pick_gap()
}

pub fn Game.doubt(edit self, player: Str, round: Int, gap: Int) {
  @check_open(round, :doubting, "That vote isn't open any more, so yours wasn't counted.")
  if not (0 <= gap < @machine.gap_count()) { fail calls.invalid("The machine has no such gap.") }
  @doubts[player] = gap
  @close_if_all_answered()
}

pub fn Game.propose(edit self, round: Int, take proposal: Proposal) {
  @check_open(round, :writing, "The hat has closed, so your step didn't go in.")
  @hat.submit(proposal)
  @close_if_all_answered()
}

pub fn Game.vote(edit self, player: Str, round: Int, proposal_id: Str) {
  @check_open(round, :judging, "That vote isn't open any more, so yours wasn't counted.")
  @hat.vote(player, proposal_id)
  @close_if_all_answered()
}

fn Game.check_open(self, round: Int, stage: Stage, refusal: Str) {
  claim succeeds == (round == @round() and stage == @stage)

  if round != @round() or stage != @stage { fail calls.invalid(refusal) }
}

// ## Closing a stage

pub fn Game.is_waiting_for(self, player: Str) -> Bool {
  match @stage {
    :doubting => not @doubts.has(player)
    :writing => @hat.idea_by(player) is none
    :judging => not @hat.has_voted(player)
    :gathering | :finished => false
  }
}

pub fn Game.answer_count(self) -> Size {
  match @stage {
    :doubting => @doubts.size
    :writing => @hat.proposal_count()
    :judging => @hat.vote_count()
    :gathering | :finished => 0
  }
}

// The writing waits for those who left during it too. Otherwise, whether it closed would show
// whether they had written, and a host could find a step's author by removing the others.
fn Game.close_if_all_answered(edit self) {
  if not (@players + @leavers).any(player => @is_waiting_for(player)) { @close_stage() }
}

fn Game.close_stage(edit self) {
  match @stage {
    :doubting => @pick_gap()
    :writing if @hat.proposal_count() > 1 => {
      @leavers.clear()
      @stage = :judging
    }
    :writing | :judging => @install_winner()
    :gathering | :finished => {}
  }
}

fn Game.pick_gap(edit self) {
  proved require @stage is :gathering | :doubting

  // The gap with the most votes is picked, and of several, the one nearest the start.
  spec cast = (old @doubts).values()
  claim @repairs.last() is some(picked)
    and picked.doubts == cast.count(it => it == picked.gap)
    and every other in 0..@machine.gap_count() {
      cast.count(it => it == other) < picked.doubts
        or (cast.count(it => it == other) == picked.doubts and other >= picked.gap)
    }

  doubted = @doubts.values()
  votes: List<Size> =
    List.filled_by(@machine.gap_count(), position => doubted.count(it => it == position))
  gap = tally.winner(votes)
  steps = @machine.steps
  @repairs.push(Repair { gap, before: steps[gap], after: steps[gap + 1], doubts: votes[gap] })
  @doubts.clear()
  @stage = :writing
}

fn Game.install_winner(edit self) {
  proved require @stage is :writing | :judging

  // The new step is the proposal with the most votes, and of several, the earliest.
  spec revealed = (old @hat).tip_out()
  claim (old @repairs).last() is some(picked) and any i, best in revealed {
    @machine.steps[picked.gap + 1]
        == Step { idea: best.idea, author: best.author, round: old @round() }
      and every j, other in revealed {
        other.votes < best.votes or (other.votes == best.votes and j >= i)
      }
  }

  // It goes in the chosen gap, and the other steps keep their order.
  claim (old @repairs).last() is some(picked)
    and fills_gap(old @machine.steps, @machine.steps, picked.gap)

  // The authors are revealed only as the vote closes.
  claim @stage is :doubting | :finished

  round = @round()
  entries = @hat.tip_out()
  winner = entries[tally.winner(entries.map(entry => entry.votes))]
  edit repair = @repairs[@repairs.size - 1]
  repair.entries = entries
  repair.winner = winner.author
  @machine.bridge(repair.gap, Step { idea: winner.idea, author: winner.author, round })
  @hat = Hat()
  @leavers.clear()
  @stage = if round < @round_count { :doubting } else { :finished }
}
