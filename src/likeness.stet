// Which parts of a game are secret from a viewer, for the proofs about moves in hidden_moves.stet
// and about queries in anonymity.stet.
part of game

// The two games differ only in what `viewer` mustn't be told: what each of the others has voted
// for, who has written, and who wrote what, in what order. Until the ballot opens, the others'
// words are secret too.
pub spec fn Game.looks_like(self, other: Game, viewer: Str) -> Bool {
  @title == other.title
    and @round_count == other.round_count
    and @pace == other.pace
    and @code == other.code
    and @sequel_code == other.sequel_code
    and identical(@players, other.players)
    and identical(@leavers, other.leavers)
    and identical(@machine, other.machine)
    and identical(@repairs, other.repairs)
    and @stage == other.stage
    and @due == other.due
    and tally.have_same_voters(@doubts, other.doubts)
    and @doubts.get(viewer) == other.doubts.get(viewer)
    and @hat.looks_like(other.hat, viewer)
    and (@stage is not :judging or @hat.has_same_ballot(other.hat, viewer))
}
