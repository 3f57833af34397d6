# Notes

README.md tells how a game goes, explains the words that are used here, and lists the known limits.

## Rules that always hold
Who may see and do what:

- With a game's invitation code, anyone can see its title, its host, its first and last events, how
  many are playing and whether there's room. Only its players can see any more of it, or change it.
  Staff and admins look after accounts, and get no special view of games.
- A visitor can also become a guest, sign in, create an account or reset a password, and nothing else.
  Where accounts are by invitation only, there are no guests, and a visitor sees no invitation.
- Only someone with an account can create a game. Creating an account always needs the code that was
  mailed to that address, and never loses a guest's games.
- The invitation code seats someone with an account, or a guest while the game is in the lobby. After
  that, a guest gets a seat only by asking and being let in by the host, even if they were in it before.
- Only the host sees who is waiting. Someone who is waiting sees only the invitation and their own
  request, holds no new seat, and affects no count or closing of a stage.
- Only the host starts a game, ends it early, removes someone else from it or replaces its code.
  Once a game is finished, its code stays and nobody can be removed, though they can still leave.
- Nobody is ever seated who didn't ask, and nobody asks, votes or writes in someone else's name.

The game:

- Until the vote on them closes, nobody is told who wrote another's step, who has written one, what
  order they came in, or how the votes stand. No departure, refusal, new code, request, admission or
  name shows it, and nor does the way that matching steps are listed.
- Each player has one vote for a gap, one step and one vote for a step in each round. A round starts
  with an empty hat and no votes, and an answer that was meant for one never counts in another.
- A round never has more than 12 steps to choose from. When its ballot opens, no two choices match,
  and every step in the hat matches one of them.
- Nobody can vote for their own step, or for the choice that it's part of.
- A vote is decided only by those who are playing when it closes, and never changes after that.
- The gap with the most votes is repaired. The choice with the most votes wins, and a tie goes to the
  one with the earliest step.
- The winner goes exactly between the two chosen steps, and all other steps keep their order.
- An author scores for each winning step, and loses a point whenever a gap beside one is picked.
- A person's name in a game is set when they're first seated, and never changes, whoever leaves.
- A finished game stays finished.
- Saved games and accounts keep working after an upgrade, even with text that would now be refused.

## Other rules
Rounds and scores:

- Answers can be changed until their stage closes. Nothing closes by the clock alone, and a late answer
  still counts. Everyone sees who has yet to vote, but never who voted for what.
- A tie between gaps goes to the one nearest the start of the machine.
- A rewritten step counts from when it was rewritten, or a placeholder would win every tie.
- A lone step wins without a vote. So does the earliest, if every step in the hat matches.
- The point for a repair is lost as soon as the gap is picked. Nobody loses one for the first and last
  events, and someone who wrote the steps on both sides loses one point, not two.
- If a game is ended early, its points stand, and the steps in the hat are thrown away unseen.
- Players with equal points share a place.

Joining and leaving:

- A latecomer plays from the stage that the game is in. A person can be in 500 games at most, finished
  ones included, and leaving one makes room.
- An invitation's link works wherever its code does, and is refused and limited as that code is. The
  code is what follows the first "/join/", up to any "/", "?" or "#". The page stays on this site.
- Removing someone replaces the invitation code. So does the host's "New code", which asks first and
  changes nothing else. The old code and link then stop working.
- Someone who leaves or is removed loses their vote in the open stage, and neither vote waits for them.
  Their steps and their score stay, and so does their step in the hat, which keeps its votes and can
  win. If they go during the writing, their seat is held whether or not they wrote, and they can take
  it back with the working code. While players and held seats make 12, anyone else is told "This game
  is full until the hat closes."
- If the host leaves, whoever joined next is the host. A game goes on with one player, and is deleted
  when that one leaves. If they weren't yet the last when the page asked them, they're refused and
  have to choose again.
- Any player of a finished game can host the next, and the others are offered its invitation. If
  several do, the latest is offered. The offer ends if that game is deleted, or if its code is
  replaced, since whoever was being kept out would be shown the new one.

Guests:

- A guest plays by the same rules as anyone, and the list of players marks them "Guest". Their browser
  keeps them signed in, and the link to a game that they're in takes them straight to it.
- A guest's request is refused whenever joining would be, in the same words, and when 12 are already
  waiting. Asking twice keeps their place. They can cancel, and ask again if they're turned away.
- The host sees the requests oldest first, and a new host takes them over. "Let in" is refused as
  that guest's own join would be, and they then keep waiting.
- All requests end when the code is replaced, or when the game finishes.
- A guest can create an account at any time, and keeps their name, games, seats, answers and points.
  One who is waiting keeps their request, and can then also just join. If a browser has become a
  guest's since "Create an account" was opened in it, that form makes the guest the account, and the
  name that was typed there isn't used.
- A guest is asked before they sign out, or in as someone else. Their seats stay if they do, or if the
  site changes to accounts by invitation only, which signs them out.
- One address can make 600 guests an hour, as it can accounts. A guest who creates an account no longer
  counts toward the server's limit on guests.
- Staff's list of people leaves guests out, and staff can't disable one or give them a role.

Steps, titles and names:

- A step or an event is up to 120 characters, with one picture. A title is up to 60, and a name up to
  100, for a guest too. One with only spaces and invisible characters is refused as a blank one is.
  Each is saved as it was typed.
- Two steps, or two names, match if their words are the same, ignoring case, invisible characters, and
  spaces that are repeated or at either end. A step's picture and its final full stops are ignored
  too. Other punctuation counts.
  - Case is ignored in any alphabet, and I, i, İ and ı are one letter. Other accents count, but not how
    they were typed.
  - A line break, a tab or a no-break space is a space. The invisible characters are Unicode's
    default-ignorable ones, and control characters that aren't spaces.
  - ‘ and ’ count as ', “ and ” as ", and … as three full stops. Only "." is a full stop, so "。" counts.
- Only one round's steps are compared, as they stand when the hat closes. None is refused for matching.
  Their choice looks like any other, and is marked "Yours" for each author. It shows the words and
  picture of whichever sorts first, since the earliest's would tell its authors who wrote first.
- After the vote, such a choice counts as its earliest step. That one goes into the machine if it wins,
  and its author alone gains and loses the points. The results and the logbook list it once, with all
  of its votes, and name the others in the order that they wrote, as in "by Bob, also written by Cat
  and Dan, 3 votes".
- If a newcomer's name matches one that has been used in the game, they keep their own spelling and
  get the lowest free number from 2, as in "Sam (2)". Until a guest is seated, the host's list shows
  their own name, or the one that they already have in that game.

The page:

- A name, a step or a title runs in its own direction, which is its first letter's, and never reorders
  the words around it. A list of names runs from left to right.
- None of them makes a page scroll sideways, from 320 to 1600 wide. A long word wraps, and the top bar
  shortens a name with "…". What a browser won't break, such as one letter with a hundred marks, is
  cut off.
- On a narrow screen, the vote on the gaps shows only who won the last round, until "Show results".
- An example premise replaces what the host has typed only if they agree.

Games that were saved before an upgrade:

- A stage that was open plays on as it was saved, and closed rounds keep their results and scores. So
  those who had left may keep a vote or a seat in that stage, and its ballot may have over 12 steps, or
  list matching steps apart.
- People keep the names that they had, even if those match. But someone who had left before names were
  numbered, with no step on record, counts as new. That's so even if their step is on the open ballot,
  or a number could show it.
