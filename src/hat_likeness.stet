// Which parts of a hat are secret from a viewer, as likeness.stet says of a whole game.
part of hat

// The two hats are equally full, and have the same voters and the same step by `viewer`.
pub spec fn Hat.looks_like(self, other: Hat, viewer: Str) -> Bool {
  @proposals.size == other.proposals.size
    and @idea_by(viewer) == other.idea_by(viewer)
    and tally.have_same_voters(@votes, other.votes)
}

// They have the same words under the same ids, in any order and by any authors, apart from
// `viewer`'s own. An echo's words go under its original's id, and either could have come first.
// `viewer` has also voted the same way. No id is used twice, since ids are random.
pub spec fn Hat.has_same_ballot(self, other: Hat, viewer: Str) -> Bool {
  @has_counterparts_in(other, viewer) and other.has_counterparts_in(self, viewer)
}

// Each choice in this hat has one in the other that `viewer` can't tell from it.
spec fn Hat.has_counterparts_in(self, other: Hat, viewer: Str) -> Bool {
  @originals().all_distinct(it => it.id) and every ours in @originals() {
    any theirs in other.originals() {
      ours.id == theirs.id
        and (every idea: Idea { @has_idea(ours, idea) == other.has_idea(theirs, idea) })
        and @is_by(ours, viewer) == other.is_by(theirs, viewer)
        and (@votes.get(viewer) == ours.author) == (other.votes.get(viewer) == theirs.author)
    }
  }
}

proof fn shows_same_idea(first: Hat, second: Hat, a: Proposal, b: Proposal) {
  claim if every idea: Idea { first.has_idea(a, idea) == second.has_idea(b, idea) } {
    identical(first.shown_idea(a), second.shown_idea(b))
  }
}

pub proof fn ballots_agree(first: Hat, second: Hat, viewer: Str) {
  require first.has_same_ballot(second, viewer)
  claim identical(first.ballot(viewer), second.ballot(viewer))

  prove every a in first.originals() {
    every b in second.originals() {
      if every idea: Idea { first.has_idea(a, idea) == second.has_idea(b, idea) } {
        first.shown_idea(a) == second.shown_idea(b)
      }
    }
  } by {
    shows_same_idea(first, second, a, b)
  }

  (ours, theirs) = (first.ballot(viewer), second.ballot(viewer))
  prove every choice in ours { theirs.has(choice) }
  prove every choice in theirs { ours.has(choice) }
  same_members_sorted(ours, theirs, (a, b) => a.id < b.id)
}

// `a` and `b` are those two hats with other votes. The viewer's is unchanged, gone, or for one id.
pub proof fn votes_keep_same_ballot(first: Hat, second: Hat, a: Hat, b: Hat, viewer: Str) {
  require first.has_same_ballot(second, viewer)
  require identical(a, Hat { ..first, votes: a.votes }),
    identical(b, Hat { ..second, votes: b.votes })

  spec chosen = (a.votes.get(viewer), b.votes.get(viewer))

  require chosen == (first.votes.get(viewer), second.votes.get(viewer))
    or chosen is (none, none)
    or any id: Text { chosen == (first.author_of(id), second.author_of(id)) }

  claim a.has_same_ballot(b, viewer)
}

// If two hats are equally full, and one has all of the other's authors, then it has no others.
pub proof fn have_same_authors(inner: Hat, outer: Hat) {
  require inner.proposal_count() == outer.proposal_count()
  require every author: Text {
    if inner.has_proposal_by(author) { outer.has_proposal_by(author) }
  }

  claim every author: Text {
    if outer.has_proposal_by(author) { inner.has_proposal_by(author) }
  }

  authors = outer.proposals.map(it => it.author)
  prove every proposal in inner.proposals {
    outer.has_proposal_by(proposal.author) and authors.has(proposal.author)
  }

  pigeonhole(inner.proposals, it => it.author, authors)
}
