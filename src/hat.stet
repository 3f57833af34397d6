// A round's proposals, and the votes on them. The hat's fields are private, and main.stet lists who
// may call the methods that would show who wrote what.
part hat_likeness

import calls
import server/store
import ./machine { Idea }
import ./tally

// `id` is random, so it says nothing of who wrote the proposal, or when.
pub data Proposal { id: Text, author: Text, idea: Idea }

// A proposal as one player sees it while the vote is open.
pub data Choice { key id: Text, idea: Idea, is_mine: Bool, has_my_vote: Bool }

// A proposal as everyone sees it once the vote has closed.
pub data Entry { author: Text, idea: Idea, votes: Size }

pub type Hat {
  proposals: List<Proposal> = [],  // in the order that they were submitted
  votes: Map<Text, Text> = Map(),  // from each voter to the author that they chose
}
  // Nobody has voted for their own proposal.
  claim every voter, author in @votes { voter != author }
  // Every vote is for a proposal that's in the hat, so none is lost in the count.
  // allow(slow-guard): A hat has one step from each of a dozen seats.
  claim every _, author in @votes { @proposals.any(proposal => proposal.author == author) }
  // Nobody has two proposals.
  // allow(slow-guard): A hat has one step from each of a dozen seats.
  claim every later in 0..@proposals.size {
    every earlier in 0..later { @proposals[earlier].author != @proposals[later].author }
  }

pub Hat is store.Row

pub fn Hat.new() -> Hat { Hat {} }

pub fn Hat.proposal_count(self) -> Size { @proposals.size }
pub fn Hat.vote_count(self) -> Size { @votes.size }
pub fn Hat.has_voted(self, player: Str) -> Bool { @votes.has(player) }

pub fn Hat.idea_by(self, author: Str) -> Idea? {
  claim (result is not none) == @has_proposal_by(author)
  claim every proposal in @proposals { proposal.author != author or result == proposal.idea }

  @proposals.first_where(proposal => proposal.author == author)?.idea
}

pub fn Hat.differs_only_for(self, other: Hat, player: Str) -> Bool {
  @proposals.filter(it => it.author != player) == other.proposals.filter(it => it.author != player)
    and tally.agree_except(@votes, other.votes, player)
}

// Whether tipping this hat out could give `entries`, if only `voter` might vote again first.
pub fn Hat.could_reveal(self, entries: [Entry], voter: Str?) -> Bool {
  if entries.size != @proposals.size { return false }
  for i, entry in entries {
    if entry.author != @proposals[i].author or entry.idea != @proposals[i].idea { return false }
  }

  // One entry at most has a vote that the others didn't give it.
  chosen = entries.first_where(entry => @extra_votes(entry, voter) != 0) else return true
  voter is not none
    and entries.all(entry => @extra_votes(entry, voter) == Int(entry.author == chosen.author))
}

fn Hat.extra_votes(self, entry: Entry, voter: Str?) -> Int {
  entry.votes - tally.count_without(@votes, entry.author, voter)
}

// A rewritten proposal goes to the back, so that nobody can win ties by sending a placeholder.
pub fn Hat.submit(edit self, take proposal: Proposal) {
  claim @has_taken(old self, old proposal)

  if @proposals.find_where(other => other.author == proposal.author) is some(position) {
    if @proposals[position].idea == proposal.idea { return }
    _ = @proposals.remove(position)
  }

  @proposals.push(proposal)
}

// This is the hat that `was` becomes when `sent` is submitted.
pub spec fn Hat.has_taken(self, was: Hat, sent: Proposal) -> Bool {
  is_repeat = was.proposals.any(it => it.author == sent.author and it.idea == sent.idea)
  in_order = if is_repeat {
    was.proposals
  } else {
    was.proposals.filter(it => it.author != sent.author) + [sent]
  }

  @proposals == in_order
    and identical(@votes, was.votes)
    and @proposals.size == was.proposals.size + Int(not was.has_proposal_by(sent.author))
    and @idea_by(sent.author) == sent.idea
    and every other: Text {
      other == sent.author or @idea_by(other) == was.idea_by(other)
    }
}

pub fn Hat.vote(edit self, voter: Str, proposal_id: Str) {
  claim succeeds == ((old self).author_of(proposal_id) is some(author) and author != voter)
  claim if fails { identical(self, old self) } else { @has_counted(old self, voter, proposal_id) }
  claim every entries: List<Entry> {
    if @is_counted_in(entries) { (old self).could_reveal(entries, voter) }
  }

  found = @proposals.first_where(proposal => proposal.id == proposal_id)
    else fail calls.invalid("That step isn't in this round's hat.")
  if found.author == voter { fail calls.forbidden("You can't vote for your own step.") }
  @votes[voter] = found.author
}

pub spec fn Hat.author_of(self, proposal_id: Str) -> Text? {
  @proposals.first_where(proposal => proposal.id == proposal_id)?.author
}

// This is `was` with that one vote. No other is added, changed or removed.
pub spec fn Hat.has_counted(self, was: Hat, voter: Str, proposal_id: Str) -> Bool {
  @proposals == was.proposals
    and @votes.get(voter) == was.author_of(proposal_id)
    and tally.adds_only(@votes, was.votes, voter)
}

pub fn Hat.drop_vote(edit self, voter: Str) {
  claim @has_dropped(old self, voter)

  @votes.swap_remove(voter)
}

// This is `was` without that one vote. The voter's own step stays, with the votes for it.
pub spec fn Hat.has_dropped(self, was: Hat, voter: Str) -> Bool {
  identical(@proposals, was.proposals) and tally.drops_only(@votes, was.votes, voter)
}

// Sorting by the random ids shuffles the ballot, in the same way for everyone.
pub fn Hat.ballot(self, viewer: Str) -> List<Choice> {
  claim result.size == @proposals.size
  claim every i in 1..result.size { result[i - 1].id <= result[i].id }
  claim every choice in result {
    any proposal in @proposals { identical(choice, @choice(proposal, viewer)) }
  }

  claim every proposal in @proposals { result.has(@choice(proposal, viewer)) }

  choices = @proposals.map(proposal => @choice(proposal, viewer))
  choices.sorted_by(choice => choice.id[..])
}

fn Hat.choice(self, proposal: Proposal, viewer: Str) -> Choice {
  Choice {
    id: proposal.id,
    idea: proposal.idea,
    is_mine: proposal.author == viewer,
    has_my_vote: @votes.get(viewer) == proposal.author,
  }
}

// Reveals every proposal, in the order that they were submitted.
pub fn Hat.tip_out(self) -> List<Entry> {
  claim @is_counted_in(result)
  claim every voter: Text? { @could_reveal(result, voter) }

  chosen_authors = @votes.values()
  @proposals.map(proposal => Entry {
    author: proposal.author,
    idea: proposal.idea,
    votes: chosen_authors.count(author => author == proposal.author),
  })
}

pub spec fn Hat.is_counted_in(self, entries: [Entry]) -> Bool {
  entries.size == @proposals.size and every i, entry in entries {
    entry.author == @proposals[i].author
      and entry.idea == @proposals[i].idea
      and entry.votes == @votes.values().count(author => author == entry.author)
  }
}

pub spec fn Hat.has_proposal_by(self, author: Str) -> Bool {
  any proposal in @proposals { proposal.author == author }
}

pub proof fn has_no_more_steps_than(hat: Hat, authors: [Text]) {
  require every author: Text {
    if hat.has_proposal_by(author) { authors.has(author) }
  }

  claim hat.proposal_count() <= authors.size

  prove every proposal in hat.proposals {
    hat.has_proposal_by(proposal.author) and authors.has(proposal.author)
  }

  pigeonhole(hat.proposals, it => it.author, authors)
}
