# Notes

## Open questions
None.

## Rules that always hold
Who may see and do what:

- With a game's invitation code, anyone can see its title, its host, its first and last events, how
  many are playing and whether there's room. Someone with an account can join it, and so can a guest
  while it's in the lobby. A visitor can become a guest, sign in, create an account or reset a
  password, and nothing else.
- Once a game has started, a guest gets a seat only by asking and being let in by its host, even if
  they were in it before. Only the host sees who is waiting.
- Until they're seated, a person sees only the invitation and their own request, holds no new seat,
  and affects no count or closing of a stage.
- Creating an account never loses a guest's games, and always needs the code that was mailed to that
  address.
- Only someone with an account can create a game. Every other rule for players applies to guests.
- Where accounts are by invitation only, there are no guests, and a visitor sees no invitation.
- Only a game's players can see any more of it, or change it. Staff and admins look after accounts,
  and get no special view of games.
- Only the host starts a game, ends it early, removes someone else from it or replaces its code.
  Once a game is finished, its code stays and nobody can be removed, though they can still leave.
- Nobody is ever seated who didn't ask, and nobody asks, votes or writes in someone else's name.

The game:

- Until the vote on them closes, nobody is told who wrote another's proposal, who has written one,
  what order they came in, or how the votes stand. No departure, refusal, new code, request,
  admission or name shows it, and nor does the way that matching steps are listed.
- A person's name in a game is set when they're first seated, and never changes, whoever leaves.
- Nobody can vote for their own proposal, or for the choice that it's part of. On a new ballot, that's
  the one choice that matches it.
- When a ballot opens, no two of its choices match, and every step in the hat matches one of them.
- A round with no matching steps plays and scores as if there were no rule about them.
- Each player has one vote for a gap, one proposal and one vote for a proposal in each round.
- A vote is decided only by those who are playing when it closes.
- A round never has more than 12 steps to choose from.
- The gap with the most votes is the one that's repaired.
- The choice with the most votes wins, and a tie goes to the one with the earliest submission.
- The winner goes exactly between the two chosen steps, and all other steps keep their order.
- An author scores for each winning step, and loses a point whenever a gap beside one is picked.
- A vote or a proposal that was meant for one round never counts in another.
- Each round starts with an empty hat and no votes, and a finished game stays finished.
- Saved games and accounts keep working, even with text that would now be refused.

## Other rules
- A game starts with 2 to 12 players, and goes on even if only one is left. It has 1 to 12 rounds.
  A step is up to 120 characters, with one picture.
- A new step, event, title or name with only spaces and invisible characters is refused as a blank one
  is. Everything is saved as it was typed.
- Two can play, though each knows who wrote the other step, and the faster writer wins every round.
- The host is trusted. A removal takes effect at once, so a host could remove the others and win the
  remaining rounds alone.
- A person can be in 500 games at most, finished ones included. Leaving one makes room.
- An example premise replaces what the host has typed only if they agree.
- The first round has only one gap, so it begins with the writing.
- Each stage of a round closes once every player has answered. Until then, answers can be changed.
  The writing also waits for anyone who has left during it, since closing without them would show
  whether they had written. Neither vote waits for them.
- The host can close a stage early once two answers are in. When the stage's time is up, any player
  can close it if one is in. Nothing closes by the clock alone, and a late answer still counts.
- A tie between gaps goes to the one nearest the start of the machine.
- A rewritten proposal counts from when it was rewritten, or a placeholder would win every tie.
- A lone proposal wins without a vote. So does the earliest, if every step in the hat matches.
- A winning step is worth three points. Nobody loses a point for the first and last events, and
  someone who wrote the steps on both sides of a gap loses one point, not two.
- The point for a repair is lost as soon as the gap is picked, even if the game is then ended early.
  The proposals of a round that's cut short are thrown away unseen.
- Who voted for what is never shown. Who has yet to vote is.
- Friends can join until the game is over, and play from the stage that it's in.
- When someone leaves or is removed, their vote in the open stage goes, and if they come back they
  have yet to vote. Their steps and their score stay, and so does their proposal, which keeps the
  votes that others gave it and can win. A vote that has closed never changes.
- Someone who leaves or is removed during the writing holds their seat until the hat closes, whether
  or not they wrote, and can take it back with the working code. While players and held seats make
  12, anyone else is told "This game is full until the hat closes."
- A stage that was open at the upgrade to those two rules plays on as it was saved. Those who had
  already left keep their votes in it, or their seats in its writing, so that one ballot may have
  over 12 steps.
- An invitation's link works wherever its code does, and is refused and limited as that code is. The code
  is what follows the first "/join/", up to any "/", "?" or "#". The page stays on this site.
- Removing someone replaces the invitation code. So does the host's "New code", which asks first and
  changes nothing else. The old code and link then stop working.
- One person can hold several accounts, or be several guests, and so vote for their own step. Those only
  have to be among the players as the vote closes. An account can join just before that and leave just
  after, so the host may never notice it.
- If the host leaves, whoever joined next is the host. When the last player leaves, the game is deleted.
  If they weren't yet the last when the page asked them, they're refused and have to choose again.
- Players with equal points share a place.
- No name, step or title makes a page scroll sideways, from 320 to 1600 wide. A long word wraps, and the
  top bar shortens a name with "…". What a browser won't break, such as one letter with a hundred
  marks, is cut off.
- A name, a step or a title runs in its own direction, which is its first letter's, and never reorders
  the words around it. A list of names runs from left to right.
- Any player of a finished game can host the next, and the others are offered its invitation. If
  several do, the latest is offered. The offer ends if that game is deleted, or if its code is
  replaced, since whoever was being kept out would be shown the new one.

Matching steps:

- Two steps match if their words are the same, ignoring case, spaces at the start, repeated spaces,
  and any spaces and full stops at the end. Other punctuation counts, and pictures don't.
- A line break, a tab or a no-break space is a space. Case is ignored in any alphabet, and I, i, İ and
  ı are one letter. Other accents count, but not how they were typed.
- ‘ and ’ count as ', “ and ” as ", and … as three full stops. Only "." is a full stop, so "。" counts.
- Invisible characters are ignored. Those are Unicode's default-ignorable ones, and control characters
  that aren't spaces.
- Only one round's steps are compared, as they stand when the hat closes. None is refused for matching.
- Matching steps are one choice, which looks like any other, and is marked "Yours" for each of their
  authors. It shows the words and picture of whichever sorts first, since always showing the
  earliest's would tell its authors who wrote first.
- If it wins, its earliest step goes into the machine, with its own words, picture and author. That
  author alone gets the points, and loses one for a repair beside it.
- The results and the logbook list it once, as its earliest step, with all of its votes. They name the
  others in the order that they wrote, as in "by Bob, also written by Cat and Dan, 3 votes".
- A ballot that was already open at an upgrade to these rules plays on with the choices that it had,
  since votes may have been cast on them. Rounds that had closed keep their results and scores.

Guests and names:

- A guest gives only a name, under the rules for an account's, and their browser keeps them signed
  in. The list of players marks them "Guest".
- A guest's request is refused whenever joining would be, in the same words, and when 12 are already
  waiting. Asking twice keeps their place. They can cancel, and ask again if they're turned away.
- The host sees the requests oldest first, and a new host takes them over. "Let in" is refused as
  that guest's own join would be, and they then keep waiting.
- All requests end when the code is replaced, by a removal too, or when the game finishes.
- Names match as steps do, except that all of their full stops count.
- If a name has been used in a game, the next person with one that matches keeps their own spelling and
  gets the lowest free number from 2, as in "Sam (2)". Those who were in a game before these rules keep
  their names, even if they match.
- A guest can create an account at any time, and keeps their name, games, seats, answers and points.
- If a browser has become a guest's since "Create an account" was opened in it, that form makes the
  guest the account. The name that was typed there isn't used.
- A guest who signs out, or in as someone else, can't get their games back, and is asked first. Their
  seats stay.
- The server takes 100,000 guests, including those who have signed out. Creating an account frees a
  place. One address can make 600 an hour, as it can accounts.
- Staff's list of people leaves guests out, and staff can't disable one or give them a role.
- If a site changes to accounts by invitation only, its guests are signed out, and their seats stay.
- The visitors and guests at one address share one account's allowance of wrong codes, which is 50 a
  second. While that's used up, a right code is refused too.
- A guest who opens the link to a game that they're in goes straight to it.
- Someone who creates an account while they're waiting keeps their request, and can also just join.
- The host's list shows a guest's own name, or the one that they already have in that game.
- In a game that was saved before names were numbered, someone who had left with no step on record
  counts as new. That's so even if their step is on the open ballot, or a number could show it.
- On a narrow screen, the vote on the gaps shows only who won the last round, until "Show results".
