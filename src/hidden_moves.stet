// Proves that no move gives away a game's secrets, by a refusal or by what happens next. Each proof
// plays a move in two games that a viewer can't tell apart. Nothing calls this code.
part of game

// Everything that a user can do to a game. If you add a move to Game, add it here.
pub type Move =
  | doubt(round: Int, gap: Int)
  | propose(round: Int, id: Text, idea: Idea)
  | vote(round: Int, proposal_id: Text)
  | join
  | start
  | move_on(turn: Turn, now: Moment)
  | leave
  | remove(player: Text, new_code: Text)
  | replace_code(new_code: Text)
  | end_early
  | offer_sequel(code: Text)

pub fn Move.is_answer(self) -> Bool { self is :doubt(..) | :propose(..) | :vote(..) }

pub type Outcome = accepted(Game) | refused(calls.CallError)

pub fn Game.after(self, actor: Str, move: Move) -> Outcome {
  var next = copy self
  match move {
    :doubt(round, gap) => next.doubt(actor, round, gap)
    :propose(round, id, idea) => next.propose(round, Proposal { id, author: actor, idea })
    :vote(round, proposal_id) => next.vote(actor, round, proposal_id)
    :join => next.join(actor)
    :start => next.start(actor)
    :move_on(turn, now) => next.move_on(actor, turn, now)
    :leave => next.leave(actor)
    :remove(player, new_code) => next.remove(actor, player, new_code)
    :replace_code(new_code) => next.replace_code(actor, new_code)
    :end_early => next.end_early(actor)
    :offer_sequel(code) => next.offer_sequel(code)
  } catch refusal {
    return :refused(refusal)
  }

  :accepted(next)
}

spec fn Game.is_twin_of(self, other: Game, viewer: Str) -> Bool {
  @looks_like(other, viewer) and @awaits_its_authors() and other.awaits_its_authors()
}

// After a move from `was`, the two games are at the same stage, and only two things can tell them
// apart: the result of a vote that has just closed, and the words on a ballot that has just opened.
// If the hat has closed in both, those words may all match in just one, which then skips its vote.
spec fn Game.still_looks_like(self, other: Game, was: Game, viewer: Str) -> Bool {
  has_new_result = was.stage is not :gathering and @repairs != was.repairs
  has_new_words =
    was.stage is :writing and @stage is :judging and not @hat.has_same_ballot(other.hat, viewer)
  @skips_vote_of(other, was)
    or other.skips_vote_of(self, was)
    or (@turn() == other.turn() and (has_new_result or has_new_words or @looks_like(other, viewer)))
}

spec fn Game.skips_vote_of(self, other: Game, was: Game) -> Bool {
  was.stage is :writing and other.stage is :judging and @round() == was.round() + 1
}

// ## Lemmas

proof fn closing_keeps_secrets(first: Game, second: Game, a: Game, b: Game, viewer: Str) {
  about first.is_twin_of(second, viewer), a.follows(first), b.follows(second)
  claim if first.is_twin_of(second, viewer) and a.follows(first) and b.follows(second) {
    a.still_looks_like(b, first, viewer)
  }

  // Both hats wait for the same people and are equally full, so one is complete if the other is.
  if first.is_twin_of(second, viewer) and first.stage is :writing {
    if first.has_all_answers() { hat.have_same_authors(second.hat, first.hat) }
    if second.has_all_answers() { hat.have_same_authors(first.hat, second.hat) }
  }
}

proof fn departures_keep_secrets(
  first: Game,
  second: Game,
  a: Game,
  b: Game,
  viewer: Str,
  leaver: Str,
) {
  require first.is_twin_of(second, viewer)
  require a.follows_departure(first, leaver), b.follows_departure(second, leaver)
  claim a.still_looks_like(b, first, viewer)

  prove every ours: Game {
    every theirs: Game {
      if ours.is_without(first, leaver) and theirs.is_without(second, leaver) {
        ours.is_twin_of(theirs, viewer)
      }
    }
  } by {
    if first.stage is :judging
        and ours.is_without(first, leaver)
        and theirs.is_without(second, leaver) {
      hat.votes_keep_same_ballot(first.hat, second.hat, ours.hat, theirs.hat, viewer)
    }
  }
}

// ## What's proved

// Whatever the viewer tries is refused in the same words in both games, or in neither.
pub proof fn refusals_keep_secrets(first: Game, second: Game, viewer: Str, move: Move) {
  require first.looks_like(second, viewer), first.players.has(viewer) or not move.is_answer()
  claim if first.after(viewer, move) is :refused(a) {
    second.after(viewer, move) is :refused(b) and identical(a, b)
  }

  claim if second.after(viewer, move) is :refused(_) { first.after(viewer, move) is :refused(_) }
}

// Coming and going, a new code, moving on and ending the game give nothing away, whoever does them.
pub proof fn public_moves_keep_secrets(
  first: Game,
  second: Game,
  viewer: Str,
  actor: Str,
  move: Move,
) {
  require first.is_twin_of(second, viewer), not move.is_answer()
  claim if first.after(actor, move) returns :accepted(a)
      and second.after(actor, move) returns :accepted(b) {
    a.still_looks_like(b, first, viewer)
  }

  if first.after(actor, move) returns :accepted(a)
      and second.after(actor, move) returns :accepted(b) {
    if move is :leave { departures_keep_secrets(first, second, a, b, viewer, actor) }
    if move is :remove(player, code) {
      departures_keep_secrets(Game { ..first, code }, Game { ..second, code }, a, b, viewer, player)
    }
  }
}

// Anyone but the viewer may vote differently in the two games.
pub proof fn doubts_keep_secrets(
  first: Game,
  second: Game,
  viewer: Str,
  voter: Str,
  round: Int,
  gaps: (Int, Int),
) {
  require first.is_twin_of(second, viewer), voter != viewer or gaps.0 == gaps.1
  claim if first.after(voter, :doubt(round, gaps.0)) returns :accepted(a)
      and second.after(voter, :doubt(round, gaps.1)) returns :accepted(b) {
    a.still_looks_like(b, first, viewer)
  }

  prove every ours: Game {
    every theirs: Game {
      if ours.adds_doubt(first, voter, gaps.0) and theirs.adds_doubt(second, voter, gaps.1) {
        ours.is_twin_of(theirs, viewer)
      }
    }
  }
}

pub proof fn votes_keep_secrets(
  first: Game,
  second: Game,
  viewer: Str,
  voter: Str,
  round: Int,
  ids: (Text, Text),
) {
  require first.is_twin_of(second, viewer), voter != viewer or ids.0 == ids.1
  claim if first.after(voter, :vote(round, ids.0)) returns :accepted(a)
      and second.after(voter, :vote(round, ids.1)) returns :accepted(b) {
    a.still_looks_like(b, first, viewer)
  }

  prove every ours: Game {
    every theirs: Game {
      if first.stage is :judging
          and ours.adds_vote(first, voter, ids.0)
          and theirs.adds_vote(second, voter, ids.1) {
        ours.is_twin_of(theirs, viewer)
      }
    }
  } by {
    if first.stage is :judging
        and ours.adds_vote(first, voter, ids.0)
        and theirs.adds_vote(second, voter, ids.1) {
      hat.votes_keep_same_ballot(first.hat, second.hat, ours.hat, theirs.hat, viewer)
    }
  }
}

// Different people may write different steps in the two games, unless one of them is the viewer.
// The hat's count does show whether a step is new or rewritten.
pub proof fn proposals_keep_secrets(
  first: Game,
  second: Game,
  viewer: Str,
  round: Int,
  one: Proposal,
  other: Proposal,
) {
  require first.is_twin_of(second, viewer)
  require first.players.has(one.author), first.players.has(other.author)
  require one == other or (one.author != viewer and other.author != viewer)
  require first.hat.has_proposal_by(one.author) == second.hat.has_proposal_by(other.author)
  claim if first.after(one.author, :propose(round, one.id, one.idea)) returns :accepted(a)
      and second.after(other.author, :propose(round, other.id, other.idea)) returns :accepted(b) {
    a.still_looks_like(b, first, viewer)
  }

  // These are the records that `after` builds.
  sent = Proposal { id: one.id, author: one.author, idea: one.idea }
  other_sent = Proposal { id: other.id, author: other.author, idea: other.idea }
  prove every ours: Game {
    every theirs: Game {
      if first.stage is :writing
          and ours.adds_proposal(first, sent)
          and theirs.adds_proposal(second, other_sent) {
        ours.is_twin_of(theirs, viewer)
      }
    }
  }

  if first.after(one.author, :propose(round, one.id, one.idea)) returns :accepted(a)
      and second.after(other.author, :propose(round, other.id, other.idea)) returns :accepted(b) {
    prove first.stage is :writing
    prove any ours: Game { ours.adds_proposal(first, sent) and a.follows(ours) }
    prove any theirs: Game {
      theirs.adds_proposal(second, other_sent) and b.follows(theirs)
    }

    prove every ours: Game {
      every theirs: Game {
        if ours.adds_proposal(first, sent)
            and theirs.adds_proposal(second, other_sent)
            and a.follows(ours)
            and b.follows(theirs) {
          a.still_looks_like(b, first, viewer)
        }
      }
    } by {
      closing_keeps_secrets(ours, theirs, a, b, viewer)
    }
  }
}
