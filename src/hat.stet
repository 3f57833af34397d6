// A round's proposals, and the votes on them. The hat's fields are private, and main.stet lists who
// may call the methods that would show who wrote what.
part hat_echoes, hat_likeness

import calls
import server/store
import ./machine { Idea }
import ./matching
import ./tally

// `id` is random, so it says nothing of who wrote the proposal, or when.
pub data Proposal { id: Text, author: Text, idea: Idea }

// A proposal, or several that match, as one player sees it while the vote is open.
pub data Choice { key id: Text, idea: Idea, is_mine: Bool, has_my_vote: Bool }

// A choice as everyone sees it once the vote has closed. It's the earliest of its proposals, and
// `also_by` has the authors of the rest, in the order that they wrote.
pub data Entry { author: Text, idea: Idea, votes: Size, also_by: List<Text> = [] }

// A proposal that matches an earlier one is an echo, and the others are originals. The echoes are
// found as the hat closes, and saved, so a ballot that opened before that rule has none.
pub type Hat {
  proposals: List<Proposal> = [],   // in the order that they were submitted
  votes: Map<Text, Text> = Map(),   // from each voter to the author of the original that they chose
  echoes: Map<Text, Text> = Map(),  // from the author of each echo to the author of its original
}
  // Nobody has voted for their own proposal, or for the one that theirs echoes.
  claim every voter, author in @votes { voter != author }
  claim every voter, author in @votes { @echoes.get(voter) != author }
  // Every vote is for a proposal that's in the hat, so none is lost in the count.
  // allow(slow-guard): A hat has one step from each of a dozen seats.
  claim every _, author in @votes { @proposals.any(proposal => proposal.author == author) }
  claim every _, author in @votes { not @echoes.has(author) }
  // Nobody has two proposals.
  // allow(slow-guard): A hat has one step from each of a dozen seats.
  claim every later in 0..@proposals.size {
    every earlier in 0..later { @proposals[earlier].author != @proposals[later].author }
  }

pub Hat is store.Row

pub fn Hat.new() -> Hat { Hat {} }

pub fn Hat.proposal_count(self) -> Size { @proposals.size }
pub fn Hat.choice_count(self) -> Size { @originals().size }
pub fn Hat.vote_count(self) -> Size { @votes.size }
pub fn Hat.has_voted(self, player: Str) -> Bool { @votes.has(player) }

// There's one for each choice on the ballot.
fn Hat.originals(self) -> List<Proposal> { @proposals.filter(it => not @echoes.has(it.author)) }

fn Hat.echoes_of(self, original: Proposal) -> List<Proposal> {
  @proposals.filter(it => @echoes.get(it.author) == original.author)
}

fn Hat.also_by(self, original: Proposal) -> List<Text> { @echoes_of(original).map(it => it.author) }

// Whether `player` wrote that original, or an echo of it.
fn Hat.is_by(self, original: Proposal, player: Str) -> Bool {
  original.author == player or @echoes.get(player) == original.author
}

pub fn Hat.idea_by(self, author: Str) -> Idea? {
  claim (result is not none) == @has_proposal_by(author)
  claim every proposal in @proposals { proposal.author != author or result == proposal.idea }

  @proposals.first_where(proposal => proposal.author == author)?.idea
}

pub fn Hat.differs_only_for(self, other: Hat, player: Str) -> Bool {
  @proposals.filter(it => it.author != player) == other.proposals.filter(it => it.author != player)
    and tally.agree_except(@votes, other.votes, player)
}

// Whether tipping this hat out could give `entries`, if only `voter` might vote again first.
pub fn Hat.could_reveal(self, entries: [Entry], voter: Str?) -> Bool {
  originals = @originals()
  if entries.size != originals.size { return false }
  for i, entry in entries {
    if entry.author != originals[i].author or entry.idea != originals[i].idea { return false }
    if entry.also_by != @also_by(originals[i]) { return false }
  }

  // One entry at most has a vote that the others didn't give it.
  chosen = entries.first_where(entry => @extra_votes(entry, voter) != 0) else return true
  voter is not none
    and entries.all(entry => @extra_votes(entry, voter) == Int(entry.author == chosen.author))
}

fn Hat.extra_votes(self, entry: Entry, voter: Str?) -> Int {
  entry.votes - tally.count_without(@votes, entry.author, voter)
}

// Whether `entry` could be all that comes out of this hat, if `writer` put a step in last.
pub fn Hat.could_all_match(self, entry: Entry, writer: Str) -> Bool {
  others = @proposals.filter(it => it.author != writer)
  [entry.author] + entry.also_by == others.map(it => it.author) + [writer]
    and others.all(it => matching.step_key(it.idea) == matching.step_key(entry.idea))
    and (others.is_empty() or others[0].idea == entry.idea)
}

// A rewritten proposal goes to the back, so that nobody can win ties by sending a placeholder.
pub fn Hat.submit(edit self, take proposal: Proposal) {
  claim @has_taken(old self, old proposal)

  if @proposals.find_where(other => other.author == proposal.author) is some(position) {
    if @proposals[position].idea == proposal.idea { return }
    _ = @proposals.remove(position)
  }

  @proposals.push(proposal)
}

// This is the hat that `was` becomes when `sent` is submitted.
pub spec fn Hat.has_taken(self, was: Hat, sent: Proposal) -> Bool {
  is_repeat = was.proposals.any(it => it.author == sent.author and it.idea == sent.idea)
  in_order = if is_repeat {
    was.proposals
  } else {
    was.proposals.filter(it => it.author != sent.author) + [sent]
  }

  @proposals == in_order
    and identical(@votes, was.votes)
    and @proposals.size == was.proposals.size + Int(not was.has_proposal_by(sent.author))
    and @idea_by(sent.author) == sent.idea
    and every other: Text {
      other == sent.author or @idea_by(other) == was.idea_by(other)
    }
}

// The same proposals with their echoes found, and so ready for the vote.
pub fn Hat.closed(self) -> Hat {
  claim never panics
  claim identical(result.proposals, @proposals) and result.votes.is_empty()
  claim result.has_found_echoes()
  claim (result.choice_count() == 0) == @proposals.is_empty()

  keys = @proposals.map(proposal => matching.step_key(proposal.idea))
  var echoes = Map<Text, Text>()
  for i, proposal in @proposals {
    invariant every author, _ in echoes { @proposals[..i].any(it => it.author == author) }
    invariant every done in 0..i {
      echoes.get(@proposals[done].author)
        == keys[..done].find(keys[done]).map(earliest => @proposals[earliest].author)
    }

    if keys[..i].find(keys[i]) is some(earliest) {
      echoes[proposal.author] = @proposals[earliest].author
    }
  }

  Hat { proposals: copy @proposals, votes: Map(), echoes }
}

pub fn Hat.vote(edit self, voter: Str, proposal_id: Str) {
  claim succeeds == (old self).is_open_to(voter, proposal_id)
  claim if fails { identical(self, old self) } else { @has_counted(old self, voter, proposal_id) }
  claim every entries: List<Entry> {
    if @is_counted_in(entries) { (old self).could_reveal(entries, voter) }
  }

  originals = @originals()
  found = originals.first_where(proposal => proposal.id == proposal_id)
    else fail calls.invalid("That step isn't in this round's hat.")
  if @is_by(found, voter) { fail calls.forbidden("You can't vote for your own step.") }
  @votes[voter] = found.author
}

pub spec fn Hat.author_of(self, proposal_id: Str) -> Text? {
  @originals().first_where(proposal => proposal.id == proposal_id)?.author
}

// That choice is on the ballot, and none of its steps is the voter's.
pub spec fn Hat.is_open_to(self, voter: Str, proposal_id: Str) -> Bool {
  @author_of(proposal_id) is some(author) and author != voter and @echoes.get(voter) != author
}

// This is `was` with that one vote. No other is added, changed or removed.
pub spec fn Hat.has_counted(self, was: Hat, voter: Str, proposal_id: Str) -> Bool {
  identical(self, Hat { ..was, votes: @votes })
    and @votes.get(voter) == was.author_of(proposal_id)
    and tally.adds_only(@votes, was.votes, voter)
}

pub fn Hat.drop_vote(edit self, voter: Str) {
  claim @has_dropped(old self, voter)
  claim if (old self).has_found_echoes() { @has_found_echoes() }

  @votes.swap_remove(voter)
}

// This is `was` without that one vote. The voter's own step stays, with the votes for it.
pub spec fn Hat.has_dropped(self, was: Hat, voter: Str) -> Bool {
  identical(self, Hat { ..was, votes: @votes }) and tally.drops_only(@votes, was.votes, voter)
}

// Sorting by the random ids shuffles the ballot, in the same way for everyone.
pub fn Hat.ballot(self, viewer: Str) -> List<Choice> {
  claim result.size == @choice_count()
  claim every i in 1..result.size { result[i - 1].id <= result[i].id }
  claim every choice in result {
    any original in @originals() { identical(choice, @choice(original, viewer)) }
  }

  claim every original in @originals() { result.has(@choice(original, viewer)) }

  choices = @originals().map(original => @choice(original, viewer))
  choices.sorted_by(choice => choice.id[..])
}

// The id is the original's, which is as random as any other. The lowest of several would put
// matching steps near the top of the ballot.
fn Hat.choice(self, original: Proposal, viewer: Str) -> Choice {
  Choice {
    id: original.id,
    idea: @shown_idea(original),
    is_mine: @is_by(original, viewer),
    has_my_vote: @votes.get(viewer) == original.author,
  }
}

// This is the one that sorts first. Always showing the original would tell its authors which of
// them was the earliest.
fn Hat.shown_idea(self, original: Proposal) -> Idea {
  claim @has_idea(original, result)
  claim every idea: Idea {
    if @has_idea(original, idea) { not sorts_before(idea, result) }
  }

  var shown = copy original.idea
  echoes = @echoes_of(original)
  for i, echo in echoes {
    invariant @has_idea(original, shown) and not sorts_before(original.idea, shown)
    invariant every seen in echoes[..i] { not sorts_before(seen.idea, shown) }

    if sorts_before(echo.idea, shown) { shown = echo.idea }
  }

  shown
}

spec fn Hat.has_idea(self, original: Proposal, idea: Idea) -> Bool {
  original.idea == idea or any echo in @echoes_of(original) { echo.idea == idea }
}

fn sorts_before(first: Idea, second: Idea) -> Bool {
  if first.text == second.text {
    Int(first.prop) < Int(second.prop)
  } else {
    first.text < second.text
  }
}

// Reveals every choice, in the order that their originals were submitted.
pub fn Hat.tip_out(self) -> List<Entry> {
  claim @is_counted_in(result)
  claim every voter: Text? { @could_reveal(result, voter) }

  chosen_authors = @votes.values()
  @originals().map(original => Entry {
    author: original.author,
    idea: original.idea,
    votes: chosen_authors.count(author => author == original.author),
    also_by: @also_by(original),
  })
}

pub spec fn Hat.is_counted_in(self, entries: [Entry]) -> Bool {
  originals = @originals()
  entries.size == originals.size and every i, entry in entries {
    entry.author == originals[i].author
      and entry.idea == originals[i].idea
      and entry.also_by == @also_by(originals[i])
      and entry.votes == @votes.values().count(author => author == entry.author)
  }
}

pub spec fn Hat.has_proposal_by(self, author: Str) -> Bool {
  any proposal in @proposals { proposal.author == author }
}

pub proof fn has_no_more_steps_than(hat: Hat, authors: [Text]) {
  require every author: Text {
    if hat.has_proposal_by(author) { authors.has(author) }
  }

  claim hat.proposal_count() <= authors.size

  prove every proposal in hat.proposals {
    hat.has_proposal_by(proposal.author) and authors.has(proposal.author)
  }

  pigeonhole(hat.proposals, it => it.author, authors)
}
