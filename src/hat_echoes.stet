// What's proved of matching steps. Nothing calls this code.
part of hat

// Each proposal is an echo of the earliest that it matches, unless it's that one itself.
pub spec fn Hat.has_found_echoes(self) -> Bool {
  opaque
  (every proposal in @proposals { matching.step_key(proposal.idea) returns _ })
    and (every author, _ in @echoes { @has_proposal_by(author) })
    and every i in 0..@proposals.size { @has_placed(i) }
}

spec fn Hat.has_placed(self, i: Int) -> Bool {
  require 0 <= i < @proposals.size

  proposal = @proposals[i]
  if @echoes.get(proposal.author) is some(author) {
    not @echoes.has(author) and any earlier in 0..i {
      @proposals[earlier].author == author and steps_match(@proposals[earlier], proposal)
    }
  } else {
    every earlier in 0..i { not steps_match(@proposals[earlier], proposal) }
  }
}

spec fn steps_match(a: Proposal, b: Proposal) -> Bool {
  matching.step_key(a.idea) == matching.step_key(b.idea)
}

// ## Lemmas

proof fn originals_differ(hat: Hat) {
  require hat.has_found_echoes()
  claim hat.originals().all_distinct(it => matching.step_key(it.idea))
  claim every a in hat.originals() {
    every b in hat.originals() { not steps_match(a, b) or a == b }
  }
}

proof fn has_an_original(hat: Hat, proposal: Proposal) {
  require hat.has_found_echoes(), hat.proposals.has(proposal)
  claim any original in hat.originals() {
    hat.is_by(original, proposal.author) and steps_match(original, proposal)
  }
}

proof fn shows_a_matching_step(hat: Hat, original: Proposal) {
  require hat.has_found_echoes(), hat.originals().has(original)
  claim any shown in hat.proposals {
    identical(shown.idea, hat.shown_idea(original)) and steps_match(shown, original)
  }

  prove every echo in hat.echoes_of(original) {
    hat.proposals.has(echo) and steps_match(echo, original)
  } by {
    bars_just_its_authors(hat, original, echo.author)
  }
}

// ## What's proved

// No two choices match, each shows a step that's in the hat, and every step matches one of them.
pub proof fn lists_each_step_once(hat: Hat, viewer: Str) {
  require hat.has_found_echoes()

  spec ballot = hat.ballot(viewer)
  claim ballot.all_distinct(choice => matching.step_key(choice.idea))
  claim every choice in ballot { hat.proposals.any(proposal => proposal.idea == choice.idea) }
  claim every proposal in hat.proposals {
    any choice in ballot {
      matching.step_key(choice.idea) == matching.step_key(proposal.idea)
    }
  }

  originals_differ(hat)
  prove every original in hat.originals() {
    any shown in hat.proposals {
      identical(shown.idea, hat.shown_idea(original)) and steps_match(shown, original)
    }
  } by {
    shows_a_matching_step(hat, original)
  }

  prove every proposal in hat.proposals {
    any original in hat.originals() { steps_match(original, proposal) }
  } by {
    has_an_original(hat, proposal)
  }

  prove every choice in ballot {
    any shown in hat.proposals { identical(choice.idea, shown.idea) }
  }

  prove every choice in ballot { matching.step_key(choice.idea) returns _ }
  prove every original in hat.originals() {
    any choice in ballot { identical(choice.idea, hat.shown_idea(original)) }
  }

  prove every original in hat.originals() {
    any choice in ballot {
      matching.step_key(choice.idea) == matching.step_key(original.idea)
    }
  }

  // The ballot has every original's key, and no room for any to be there twice.
  keys = ballot.map(choice => matching.step_key(choice.idea))
  prove every original in hat.originals() { keys.has(matching.step_key(original.idea)) }
  pigeonhole(hat.originals(), original => matching.step_key(original.idea), keys)
}

// A choice is someone's own, so that they can't vote for it, just if their step matches it.
pub proof fn bars_just_its_authors(hat: Hat, original: Proposal, voter: Str) {
  require hat.has_found_echoes(), hat.originals().has(original)
  claim hat.is_by(original, voter)
    == any own in hat.proposals { own.author == voter and steps_match(own, original) }

  prove if hat.is_by(original, voter) { hat.has_proposal_by(voter) }

  originals_differ(hat)
  prove every own in hat.proposals {
    hat.is_by(original, own.author) == steps_match(own, original)
  } by {
    has_an_original(hat, own)
  }
}

// No vote in the hat is for a step that matches the voter's own.
pub proof fn has_no_vote_for_own_words(hat: Hat, own: Proposal, chosen: Proposal) {
  require hat.has_found_echoes(), hat.proposals.has(own), hat.proposals.has(chosen)
  claim hat.votes.get(own.author) != chosen.author or not steps_match(own, chosen)

  if hat.votes.get(own.author) == chosen.author { bars_just_its_authors(hat, chosen, own.author) }
}

// A result names everyone else whose step matches it, in the order that they wrote.
pub proof fn names_the_others_in_order(hat: Hat, original: Proposal) {
  require hat.has_found_echoes(), hat.originals().has(original)

  spec others =
    hat.proposals.filter(it => it.author != original.author and steps_match(it, original))
  claim hat.also_by(original) == others.map(it => it.author)

  prove every it in hat.proposals {
    (hat.echoes.get(it.author) == original.author)
      == (it.author != original.author and steps_match(it, original))
  } by {
    bars_just_its_authors(hat, original, it.author)
  }

  filter_same(
    hat.proposals,
    it => hat.echoes.get(it.author) == original.author,
    it => it.author != original.author and steps_match(it, original),
  )
}

// If no steps match, each is a choice and a result by itself, with its own words and picture.
pub proof fn keeps_different_steps_apart(hat: Hat) {
  require hat.has_found_echoes(), hat.proposals.all_distinct(it => matching.step_key(it.idea))
  claim hat.echoes.is_empty() and hat.originals() == hat.proposals
  claim every proposal in hat.proposals {
    hat.shown_idea(proposal) == proposal.idea and hat.also_by(proposal).is_empty()
  }
}

// There's one choice, and so no vote, just if every step matches the first.
pub proof fn has_one_choice_if_all_match(hat: Hat) {
  require hat.has_found_echoes(), hat.proposals.size > 0

  spec first = hat.proposals[0]
  claim hat.originals().first() == first
  claim (hat.choice_count() == 1)
    == every proposal in hat.proposals { steps_match(proposal, first) }

  prove not hat.echoes.has(first.author) by { prove hat.has_placed(0) }
  originals_differ(hat)
  if hat.choice_count() > 1 {
    prove hat.proposals.has(hat.originals()[1]) and not steps_match(hat.originals()[1], first)
  } else {
    prove every proposal in hat.proposals { steps_match(proposal, first) } by {
      has_an_original(hat, proposal)
    }
  }
}

// If a new step closes the hat with no vote, the result is one that fair_play allows.
pub proof fn ends_with_its_writer(hat: Hat, was: Hat, sent: Proposal) {
  require hat.has_found_echoes(), hat.choice_count() <= 1
  require hat.proposals == was.proposals.filter(it => it.author != sent.author) + [sent]
  claim every entries: List<Entry> {
    if hat.is_counted_in(entries) {
      entries is [only] and if was.could_all_match(only, sent.author) returns is_fair { is_fair }
    }
  }

  has_one_choice_if_all_match(hat)
  first = hat.proposals[0]
  prove hat.originals() == [first]
  prove every i in 1..hat.proposals.size {
    hat.echoes.get(hat.proposals[i].author) == first.author
  } by {
    prove hat.has_placed(i)
  }

  filter_all(hat.proposals[1..], it => hat.echoes.get(it.author) == first.author)
  filter_join([first], hat.proposals[1..], it => hat.echoes.get(it.author) == first.author)
  prove hat.proposals == [first] + hat.proposals[1..]
  prove hat.echoes_of(first) == hat.proposals[1..]
  prove [first.author] + hat.also_by(first) == hat.proposals.map(it => it.author)
}
