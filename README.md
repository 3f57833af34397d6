# The Soup Hat Machine

A relay invention game for 2 to 12 friends. The host writes a first event and a last. Each round, the
players vote on the leap that's hardest to believe, everyone writes a step to bridge it, and a second
vote picks the best. The app draws the contraption as it grows, and keeps the score. NOTES.md has the
full rules, and the choices that SPEC.md left open.

    stet run --watch    # serves it at http://127.0.0.1:8081, and needs Node 22.15 or later
    stet test           # runs the tests, which need Chromium too
    stet prove          # proves the claims

It needs no settings. Create an account, with the code that the server prints in place of an email.
Then host a game, and open its invitation link in another browser, where a name is enough to play as
a guest.

## What's proved
These are proved of the server, for every call that returns. They trust Stet's store and sign-in.
Except under "Every route", they're proved of the game's rules. That each route uses the right rule
for the right person, and that the board and the page show its answer, is mostly just tested.

A stage that was already open when the server was upgraded plays on as it was saved. So it may have
leavers' votes, over 12 steps, or matching steps listed apart, and its anonymity may not be proved.

**The moves** (src/game.stet and its parts, and hat.stet)
- A player's vote or proposal is accepted exactly when it names the open round and stage, and a vote
  is for a real gap or for a choice that their own step isn't part of. It's recorded in their name,
  in place of their last, and changes nobody else's. A refused one changes nothing.
- An answer or a departure closes a stage exactly when everyone has answered. In the writing, that
  includes those who have left during it. A player can close it sooner exactly as NOTES.md says.
- Someone who leaves or is removed loses their open vote, before any count. Their step and everyone
  else's answers stay. Every vote in an open stage is by someone who is playing, and a round has 12
  steps at most.
- A game refuses a newcomer exactly when it's finished, or players and others' held seats fill it.
- The host can replace the code until the game is finished, and nothing else in the game changes.
- The gap with the most votes is picked, and of several, the one nearest the start.
- The choice with the most votes wins, and of several, the one with the earliest step. A rewritten
  step counts as new.
- The winner goes exactly in the chosen gap, and no move removes, changes or reorders a step.
- Each round starts with an empty hat and no votes. The last round ends the game, and a finished
  game stays finished.
- A repair records the two steps that stood beside its gap. After that, it only gains its result.
- Every player, and everyone with a step in the machine, is ranked once, best first. Equal points
  share a place. A score is three points for each of their steps, less one for each repair beside one.

**Matching steps** (src/hat_echoes.stet). Which words match (matching.stet) is only tested.
- When a ballot opens, no two of its choices match, each has the words and picture of a step in the
  hat, and every step matches one of them. That holds until the vote closes.
- A choice is someone's own exactly when their step matches it, so nobody votes for a step that
  matches theirs.
- A choice wins and goes on record as its earliest step, with the other authors in the order that
  they wrote. The vote is skipped exactly when all the steps match.
- If no steps match, each is a choice and a result by itself, with its own words and picture.

**Requests and names** (src/door.stet, access.stet and naming.stet)
- Twelve guests at most wait for a game, each once, in the order that they asked.
- Only the host can turn someone away, and that takes out just that one. That a cancel takes out
  just the sender, and that only the host is shown who is waiting, are only tested.
- Once a game has started, a guest's request changes nothing in it. That a request is refused when
  there's no room is only tested.
- A newcomer keeps their own name if it's free in that game, and otherwise gets one that is. Which
  names match, finding those that are taken, and picking the lowest number are only tested.

**Anonymity.** Take two games that differ only in what the others have voted for, who has written,
and who wrote what in which order, even among matching steps. Until the ballot opens, the others'
words may differ too.
- A user gets the same board from both, and the same summary, invitation and offer of a next game
  (src/anonymity.stet).
- In both, a guest has to ask or not, is refused room in the same words, and is named from the same
  list of people.
- Any move that they try is refused in the same words in both, or in neither.
- After an answer, a join or a "Let in", a departure, a removal, a new code, a move on or an early
  end, the games still look the same, but for the words on a ballot that has just opened and the
  result of a vote that has just closed (src/hidden_moves.stet). When the hat closes in both, one
  may also skip its vote, if all of its steps match.

The proof covers the queries and moves that those two files list, and says nothing of timing. It
assumes that the choices' random ids all differ, and are the same in both games. Some things can
still be worked out:
- Everyone sees how many answers are in and who has yet to vote, which can give away an author or a
  vote by elimination. With two players that's certain. A host can bring it about by removing people
  or closing a vote on two answers. So can any player once the time is up, by closing a vote on one.
- A short ballot shows that some steps matched. An author whose choice has another's spelling or
  picture can tell that theirs did.
- Whoever runs the server can read its disk, and its log says who sent each move and when.

**Every route,** including any that's added later (src/state.stet and fair_play.stet). These are also
checked as each change is saved.
- An outsider can do nothing to a game but join it. A guest can't create one, or seat themselves in
  one that has started.
- Nobody is seated by someone else, except that the host can seat one person who is waiting. Nobody
  asks in another's name, and replacing the code or ending the game ends every request.
- A name that has been given in a game never changes while the game exists.
- Nobody answers in another's name. The answer that closes a stage isn't saved, so there the result
  has to follow from the answers that were in, and at most the sender's own.
- A change takes out one player at most. Their vote goes, and isn't in any result of that change.
- Only the host starts a game, ends it early, removes someone else, replaces its code, or closes a
  stage on a player who still has time. In a finished game, nobody can remove another or replace the
  code.
- A machine changes only by one step in the chosen gap, a repair stays as it was recorded, and a
  finished game stays finished.

Those rules go by a game's saved deadline, and wouldn't stop a new route from moving it. Who is a
guest is read from a table, whose rows are checked against the accounts as they're added or removed.

**Leaving** never saves a game with no players, which deletes it, unless the request allows that
(src/moves.stet).

The compiler also checks that only src/access.stet and the store's rules and indexes can open a
saved game, that only access.stet can list who is waiting, that only the closing of a stage can tip
the authors out of the hat or look for matching steps, and that only the board can ask the hat for
someone's step or ballot. Any code with a game can ask whether a player has answered, so a new query
still has to be listed in src/anonymity.stet.

## What's only tested
- Anonymity through the real server. src/secrecy.tests plays each scene with different authors,
  orders and votes, while people leave, are removed, join late, ask as guests, get a new code or end
  the game. It compares what the host, another player and someone with the invitation are sent,
  refusals included. That's the only check that a proposal's id hides its author, and that a closed
  vote hides who voted for what.
- That a new code differs from the old one, which then finds no game. That the invitation gives the
  same answer as joining, and the words of each refusal.
- That a game which was saved with leavers' votes, with over 12 steps in its hat, or with matching
  steps apart on its ballot, plays on. src/old_data.tests starts the server on an older build's data,
  with look-alike names and text that would now be refused.
- Which words and names match. src/matching.tests draws ways to type them, and src/matching_on_the_ballot.tests plays
  drawn rounds beside a plain record of them.
- That a new step, event, title or name is refused if there's nothing to see in it. Its type is checked
  on every call.
- That a pasted link is answered and limited as its code is.
- The limit of 500 games for each person, which is checked on every save, and as a guest asks.
- Becoming a guest, staying signed in, creating an account, the warning before a guest's session
  ends, the limit on guests, and the limit on guessing codes. That includes creating an account in a tab
  that was opened before the browser became a guest's.
- That everyone who is seated is given a name, and that people in older games keep theirs.
- That the next game is offered just while its invitation works, and that the page asks before it
  deletes a machine, drops a vote, or replaces a code or a host's words.
- That the routes accept valid requests, find the right games and restart each stage's clock.
- That the board has the right names, counts, scores and logbook, and everything that the page shows,
  including the drawing's arrows and buttons on screens from 320 to 1600 wide.
- That names, steps and titles run in their own direction, and make no page scroll sideways. Both are
  tried on the screens that src/helpers/tour.tests goes round, and only in Chromium.
- Races, lost replies, crashes and restarts.

Matching goes by the characters, and not by how they look or what they mean. So some look-alikes stay
apart, such as a Latin and a Cyrillic "A", or Greek with its accents and in capitals without them. And
some different words match, such as the Turkish "kır" and "kir", or two that only a joiner tells apart.

Nothing stops someone with a game's code from joining it with more accounts, or as more guests in the
lobby, and so voting for their own step. Those only have to be among the players as the vote closes.
An account can join just before that and leave just after, so the host may never notice it.

## Reading the code
- src/game.stet and its parts have the rules, with hat.stet, matching.stet, machine.stet and
  scores.stet. Of those parts, move_specs.stet says what each move must do, and likeness.stet what's
  secret.
- A game's requests (door.stet) and names (naming.stet) are saved beside it, and not in it.
- src/state.stet says what's saved, and src/access.stet who may open it. After changing a saved type,
  run `stet accept`.
- In src/, games, invitations, guests, requests, board and moves.stet are what the page calls. The
  files for accounts are from Stet's starter. Staff can invite and disable members, and admins give
  roles and can demote or disable each other.
- site/src/ is the page. drawing/ has the contraption, and stages/ has what a player does next.

The page uses Stet's look, data table, tabs, menus, dialogs, toasts, avatars and icons. It leaves out
extra/zoomable, since the drawing winds to fit the window and is always large enough to read.

## Putting it online
Stet's pages are experimental, and `stet doc KNOWN.pages` lists their known bugs.

For a hosting service, run `stet release --verify --target x86_64-linux-gnu` and then `stet deploy docker`, which adds a Dockerfile and out/backup. Ship everything in out/, and give it these settings. `stet doc DEPLOY BACKUPS` has the rest.
- HOST=0.0.0.0 serves other machines, and PORT is 8080 by default. HOSTS lists the names that people call it by, separated by commas, such as notes.example.com or a router's nas.lan or nas.fritz.box. The server refuses any other, apart from an address or a local name such as localhost.
- STET_BEHIND_PROXY=https says that a proxy in front of it handles TLS. With no proxy, as on a local network, set it to `none`. Passwords and cookies then travel unencrypted. Visitors and guests are limited by their address, so the proxy has to pass that on in X-Forwarded-For.
- DATA is the folder that it saves in, which has to be on a disk that lasts. After the first start, set DATA_THERE=1, so that it won't start empty if that disk is missing. Back it up with `out/backup --from FOLDER --to NEW_FOLDER`, and never with cp.
- ADMIN_EMAIL and ADMIN_PASSWORD add an admin. Use an address that's yours, since its mail can reset the password. If no admin can sign in, a new address adds another.
- SMTP is the mail relay's HOST:PORT, and SMTP_LOGIN is user:password@HOST if it needs a login. MAIL_FROM is the sender's address, and SITE_URL is where a mail's links lead. With no mail, the admin can still host, and friends can play as guests.
