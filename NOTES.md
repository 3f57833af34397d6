# Notes

## Open questions
The brief leaves these open. Each has the answer that the game gives today.

- **May one person play with several accounts?** Nothing stops it, so they can vote for their own
  step. Answers stay when someone leaves, so the 12 seats don't limit it: 280 accounts that each
  joined, voted and left were all counted. The host could admit each newcomer instead, or the votes
  of those who leave could be dropped.
- **How does a host keep out someone who has already left?** They can't. Only a removal replaces the
  code, so someone who joins, answers and leaves at once can keep coming back. A "New code" button
  would stop that.
- **Is the host trusted?** Yes. By removing the others, a host can learn who wrote a step, or play
  the remaining rounds alone and win them all. They can also remove someone from a finished game,
  though the page doesn't offer it. Instead, removals could wait for the end of the round, and a game
  could pause while it has one player.
- **Should two people be able to play?** They can, but each knows who wrote the other step and has
  to vote for it, so the faster writer wins every round. The alternative is a minimum of three.
- **Is 500 games for each person enough?** Without a limit, one account could fill the server. Old
  games are never cleared away, and someone with many accounts can still fill it slowly.
- **Should the hat wait for someone who leaves during the writing?** Yes, until a player stops
  waiting. If it closed as soon as the rest had written, that would show whether the leaver had, and
  a host could find a step's author by removing the others. Anonymity was put before pace.
- **What is a winning step worth?** Three points, so a step is still worth having after two repairs.
- **Does the host lose points beside the first and last events?** No. Those earned nothing, and the
  first round has no other gap to pick.
- **What if one person wrote the steps on both sides of the gap?** They lose one point, not two.
- **What breaks a tie between gaps?** The one nearest the start of the machine is repaired.
- **Is a rewritten proposal still "earliest"?** No. It counts from when it was rewritten, or a
  placeholder would win every tie.

## Rules that always hold
Who may see and do what:

- A visitor can only sign in, create an account or reset a password.
- Anyone signed in can host a game. With a game's invitation code, they can see its title, its host,
  its first and last events and how many are playing, and can join it.
- Only a game's players can see any more of it, or change it. Staff and admins look after accounts,
  and get no special view of games.
- Only the host starts a game, ends it early or removes someone else from it.
- Nobody votes or writes in someone else's name.

The game:

- Until the vote on them closes, nobody is told who wrote another's proposal, who has written one,
  what order they came in, or how the votes stand.
- Nobody can vote for their own proposal.
- Each player has one vote for a gap, one proposal and one vote for a proposal in each round.
- The gap with the most votes is the one that's repaired.
- The proposal with the most votes wins, and a tie goes to the earliest submission.
- The winner goes exactly between the two chosen steps, and all other steps keep their order.
- An author scores for each winning step, and loses a point whenever a gap beside one is picked.
- A vote or a proposal that was meant for one round never counts in another.
- Each round starts with an empty hat and no votes, and a finished game stays finished.

## Other rules
- A game starts with 2 to 12 players, and goes on even if only one is left. It has 1 to 12 rounds.
  A step is up to 120 characters, with one picture.
- A person can be in 500 games at most, finished ones included. Leaving one makes room.
- An example premise replaces what the host has typed only if they agree.
- The first round has only one gap, so it begins with the writing.
- Each stage of a round closes once every player has answered. Until then, answers can be changed.
  The writing also waits for anyone who has left during it, but neither vote does.
- The host can close a stage early once two answers are in. When the stage's time is up, any player
  can close it if one is in. Nothing closes by the clock alone, and a late answer still counts.
- A lone proposal wins without a vote.
- The point for a repair is lost as soon as the gap is picked, even if the game is then ended early.
  The proposals of a round that's cut short are thrown away unseen.
- Who voted for what is never shown. Who has yet to vote is.
- Friends can join until the game is over, and play from the stage that it's in.
- When someone leaves or is removed, their steps, their score and the answers that they've given stay.
  Removing someone replaces the invitation code.
- If the host leaves, whoever joined next is the host. When the last player leaves, the game is deleted.
  If they weren't yet the last when the page asked them, they're refused and have to choose again.
- Players with equal points share a place.
- Any player of a finished game can host the next, and the others are offered its invitation. If
  several do, the latest is offered. The offer ends if that game is deleted, or if someone is removed
  from it, since they would be shown the new code.
