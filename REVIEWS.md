# Reviews

The four bugs below have since been fixed, as have the questions on look-alike steps and names and on a
pasted link. The owner has settled the other questions: those things stay as they are.

## 2027-01-09, at e72e308
One bug can change who wins a round, and three are small faults in the page. I saw no lost data,
no panic, and nobody seeing or changing a game that wasn't theirs.

### What I tried
On the built server, with Chromium for the page, and in a few scenes that aren't committed:
- 48 random games (168 rounds, 6,778 moves) beside a model written from NOTES.md, with joins,
  requests, departures, removals, rewrites, ties and matching steps. Every refusal, name, result
  and score agreed.
- Twenty namesakes joining at once. Then 12 players and 12 rounds of 120-character steps, with all
  answering at once, each vote sent twice, and the server killed for 40 seconds during a vote.
- A visitor and an admin as outsiders, ended sessions, two tabs, a reload while typing, the real
  three-minute clock, odd text in steps and names, and the longest of each on a phone.

I didn't try a site that's by invitation only, a proxy, or data from an older build.

### Bugs, worst first
1. **Turkish steps that differ only in case don't match, so they split the vote.**
   - Input: five play. In this order, Ann writes "Zil çalar", Bob "İnek bayılır", Cat "inek bayılır",
     Dan "Kedi uyanır" and Eve "Su kaynar". İ is the Turkish capital of i.
   - Right: four choices, with Bob's and Cat's as one that neither can vote for. NOTES.md says "Case
     is ignored in any alphabet."
   - Seen: five choices. Ann and Eve voted for Bob's, Bob for Cat's, and Cat and Dan for Ann's. Bob's
     vote for his own words was accepted. The two shared 3 votes, and Ann's step won with 2.
   - "Işık yanar" and "ışık yanar" also stay apart. So do the names "İpek" and "ipek", and the second
     gets no number.
2. **A Hebrew or Arabic name scrambles its line in the results.**
   - Input: a guest named "דנה" writes a step, which gets one vote.
   - Right: "by", the name, and then ", 1 vote", as for any other name.
   - Seen: from left to right, the line reads "by 1 ,NAME vote". A name after "also written by" does
     the same. The "!" that ends a Hebrew step is also drawn at its start.
3. **Creating an account is a dead end if the browser has become a guest's meanwhile.**
   - Input: a visitor opens an invitation, chooses "Create an account" and sends the form. While
     waiting for the mail, they open the link in a second tab and play as a guest. They then enter
     the mailed code in the first tab, and press "Join".
   - Right: they get their account and keep their seat, or are told how to. NOTES.md says "A guest
     can create an account at any time."
   - Seen: "The server refused that.", on every try. They're still the same guest.
4. **A long word pushes the page off the screen.**
   - Input: open the invitation to a game named "Rindfleischetikettierungsmaschine", 360 wide.
   - Right: the title wraps, as it does on the game's own screen.
   - Seen: it's cut off, and the page is 512 wide. Also, a name of 100 Ws makes its owner's front page
     1,685 wide in a window of 900, with "Sign out" out of view.

### For the owner to decide
Each of these follows NOTES.md or README.md. I tried each, and it could hurt a player.
- **Extra accounts can decide a vote without the host noticing.** They only have to be there as it
  closes. Dan waited until the other three had voted. Four more accounts of his joined and voted for
  his step, he cast the closing vote, and they left. His step beat Bob's by 4 to 3. A script did
  that in 28 ms, the host's page showed them for 0.3 seconds, and the board keeps no trace of them.
  NOTES.md relies on the host seeing them. Should a newcomer wait for the next vote, or be on record?
- **A step that most players wrote can't win.** None of its authors may vote for it. Eleven wrote
  "A bell" and one "asdf", which won by 11 to 1. With three players, the odd one out always wins if
  everyone votes. The ticket's aim was that the step which most people liked shouldn't lose.
- **Steps that look the same can still be listed twice.** "The cat's tail" and "The cat’s tail" are
  two choices, and many phones type the second. So are "…" and "...", Greek in capitals (which has no
  accents) and in small letters, and steps that differ by an invisible character.
- **So can names.** "Ann" with a zero-width space gets no number beside "Ann", and nor does "Sam Lee"
  with two spaces. A name can also be one invisible character, U+3164.
- **A host who can't come back can't be replaced.** A guest who had become the host signed out in the
  lobby. They stayed the host, so the other player couldn't start. Later in a game, only that host
  could let a guest in, remove anyone or close a stage before its time.
- **Any player can learn a vote, and not just the host.** Only Bo had voted when the time ran out, as
  the list of those awaited showed. Cy stopped waiting, and the result gave Bo's choice.
- **An author can tell that their step matched.** Ann wrote "a bell", and her choice said "A bell."
- **A guest who signs out uses a place for good.** With a limit of two, both signed out, and a new
  guest was still refused 500 days later. At 600 an hour, one address could use all 100,000 in a
  week, and staff can't remove guests.
- **A guest who has been let in can be told that there's no such game.** Gus was away from the page
  while the host let him in and then replaced the code. His link then said "No game has that code."
  He had his seat, but nothing there said so.

### What README.md called proved
I made these four slips together in a copy, and `stet prove` still proved all 202 claims. Tests
catch each, and README.md now calls these only tested.
- A guest's request is accepted though the game is full or finished.
- Every player's board has the list of who is waiting.
- One guest's cancel ends everyone's requests.
- The board shows each player's wins as their points.

## 2027-01-09, a second review, at 239796d
I looked where the review above didn't, and found no new bug. The code hasn't changed, so its four
bugs stand.

### What I tried
On built servers, with Chromium for the page:
- Data from four older builds (df5586a, c9255f9, e7e1e68 and a74d302), each killed with 30 random
  games at every stage. Every board read the same after the upgrade, and every game played to its
  end. Each old build then refused to open the newer data.
- A site changed to invitation only, in a copy. A TLS proxy, with forged addresses and a restart, and
  plain http under a local name.
- Invitations, resets, a player disabled while writing, staff trying to delete a guest, and two
  admins demoting each other at once. A mail relay that was down, stalled or refused an address.
- A data file cut short, emptied or with one bit changed, and two servers on one folder. The server
  warned of the cut, and refused to start for the rest.
- One person in 500 games, each of 12 players and 12 full rounds (198,000 moves). Their list took
  0.12 s, and a restart 0.7 s.
- Double clicks and taps, eight tabs, the keyboard, dark mode, reloads while rewriting, replayed
  requests, and whether the first step comes first on a ballot (159 times in 300).

I couldn't try out/backup, since `stet deploy docker` needs a tool that this toolchain lacks.

### For the owner to decide
None of these is plainly against the rules. I saw each, and it could hurt a player.
- **A guest whom staff have also invited can't keep their games under that address.** Staff invited
  Ivy, who played as a guest before accepting. "Create an account" told her "That address already has
  an account." The invitation's link then led to "you can't get your games back. To keep them, create
  an account first." Should creating the account accept the invitation?
- **An outage uses up a stage's time.** The server was down as a three-minute writing ran out. When it
  came back, Cy wrote "asdf" and stopped waiting at once. That won 3 points with no vote.
- **A pasted link is taken for a wrong code.** "Copy the link" is the only way that the page offers to
  copy an invitation. Pasted into "Invitation code", a working link gets "No game has that code."
- **The next game's offer can end while that game is still gathering.** Ann and then Bo each hosted
  the next game. Bo joined Ann's and left his own, which deleted it. Cy was then offered neither.
- **"Let in" moves to the next guest, and doesn't ask.** A double click is safe, but two taps 0.6 s
  apart seated both Gus and Hal. A press a second after Gus canceled also seated Hal. Undoing that
  takes a removal, which replaces the code and ends everyone's requests.
- **One guesser holds up the guests at their address.** While one sent 300 wrong codes a second, 15 of
  20 tries of a right code from there were refused. Another address had none refused.
- **Changing to invitation only strands a game whose host is a guest.** Gus stayed the host though he
  was signed out, so the two accounts in his lobby couldn't start.
- **A tab left open over the last upgrade misreports matching steps.** After three wrote the same step,
  it said "It was the only step in the hat.", named no other author, and didn't ask for a reload.
