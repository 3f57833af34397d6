# The Soup Hat Machine

This is a web game for 2 to 12 friends, written in Stet. Together they build a ridiculous machine: a
chain of steps from a first event, such as a sneeze, to a last, such as a hat serving soup.

## How a game goes
The *host* writes the two events and sends friends an invitation, as a code or a link. A friend can
play with an account, or as a *guest*, who gives only a name. They wait in the *lobby* until the host
starts. A game has 1 to 12 rounds, and a round has three *stages*:

1. The players vote on which *gap* between two neighboring steps is hardest to believe. That gap is
   the round's *repair*. The first round has only one gap, so it skips this vote.
2. Everyone writes a step to bridge the gap, and drops it in the *hat*, which hides who wrote what.
3. The hat closes, and its steps are shuffled into a list of choices, the *ballot*. Steps with the same
   words *match*, and are one choice. Everyone votes for a choice that isn't their own. The winner goes
   into the gap, and the authors are revealed.

A winning step earns three points, and its author loses one for each later repair beside it. A stage
closes when everyone has answered. The host can stop waiting once two answers are in, and when the
stage's time is up, any player can if one is in.

People can join and leave until the game is over, though after the lobby a guest has to ask the host.
Someone who leaves during the writing has a *held seat*. Until the hat closes, nobody else can take it
and the hat still waits for them, so nobody learns whether they wrote. NOTES.md has the finer rules.

## Play a first game
You need Stet, and Node 22.15 or later. Start the server from this folder:

    stet run --watch

1. Open http://127.0.0.1:8081 and choose "Create an account". Enter ann@example.com, the name Ann and
   the password soup-in-a-hat, and press "Join". The server prints a code in place of sending an email.
   Enter that code, and press "Join" again.
2. Choose "Host a game", and then "Give me an idea". Set "Rounds" to "1 round", and press "Create the
   game".
3. Press "Copy the link", and open the link in a private window. Enter the name Bob there, and press
   "Play as a guest".
4. As Ann, press "Start the game", write "A cat wakes up", and press "Drop it in the hat". As Bob, do
   the same with "A bell rings".
5. In each window, vote for the other's step. A tie goes to the earlier step, so Ann's goes into the
   machine, and she is "Chief inventor, with 3 points".

## What's proved
`stet prove` shows that these hold for every call that returns. The proofs trust Stet's store and
sign-in.

**The rules of the game**
- An answer is accepted exactly when it's for the open round and stage, and a vote only for a real gap
  or for a choice that isn't the voter's own. It replaces that player's last answer and nobody else's.
  A refused answer changes nothing.
- A stage closes exactly as described above. Someone who leaves loses their open vote, and every other
  answer stays. A round has 12 steps at most.
- The most doubted gap is repaired, and a tie goes to the one nearest the start. The choice with the
  most votes wins, and a tie goes to the earliest step. The winner goes exactly in the gap.
- No two choices on a ballot match, every step in the hat is part of one, and the vote is skipped
  exactly when all the steps match. Which words match is only tested.
- Each round starts with an empty hat and no votes, and the last round ends the game. The scores and
  places follow from the winning steps and the repairs.
- A newcomer is refused exactly when the game is finished, or players and others' held seats fill it.
  At most 12 guests wait to join, in the order that they asked, and only the host turns one away.
- A newcomer keeps their name if it's free in that game, and otherwise gets one that is. Finding the
  names that are taken is only tested.

**Anonymity.** Take two games that differ only in how the others have voted, who has written, and who
wrote what in which order. Until the ballot opens, the others' words may differ too. A player is sent
the same view of both, and is refused in the same words. After a move the two still look the same, but
for a ballot that has just opened or been skipped, or a result that has just come in. This covers only
the views that src/anonymity.stet lists and the moves in src/hidden_moves.stet. It assumes that the
choices' random ids all differ and are the same in both games, and says nothing about timing.

**Every change that the server saves** keeps these rules, even if it's by code that's added later.
- An outsider can only join a game. A guest can't create one, or seat themselves after the lobby.
- Nobody votes, writes or asks to join in another's name. Only the host can seat someone else, and only
  one who has asked. Those requests end when the code is replaced or the game is over.
- Only the host starts a game, ends it early, removes someone, replaces its code, or closes a stage
  before its saved deadline on someone who hasn't answered. A leaver's vote isn't counted.
- A machine only ever gains one step, in the chosen gap. A name in a game never changes, a repair stays
  as it was recorded, and a finished game stays finished.

Those rules wouldn't stop new code from moving a deadline. They also rely on the server's list of
guests, which is checked against the accounts as it changes, but isn't proved.

## What's only tested
`stet test` runs the tests, which need Chromium. They are the only check of these things:
- The page shows the right names, scores and results, asks before anything is lost, and fits windows
  from 320 to 1600 wide, even with long words or text that runs from right to left.
- The server applies the right rule for the right person, beyond what's proved of every change, and
  restarts the clock for each stage.
- The real server's replies keep the secrets. In particular, a step's id hides its author, a closed vote
  hides who voted for what, and only the host sees who is waiting.
- Accounts, guests' sessions, invitation codes and links work as NOTES.md says, as do the limits on
  text, guests, games and guesses at codes.
- Games survive races, lost replies, crashes, restarts and upgrades. A stage that was open during an
  upgrade plays on as it was saved, so the proofs about votes, ballots and anonymity may not cover it.

## Known limits
Hosts and players should know these:
- **An absent host can't be replaced,** unless they leave. Without them nobody can start the game, let a
  guest in or remove anyone, though a stage can still be closed when its time is up.
- **The odd step out wins if all the others match,** since their authors can't vote for their own.
  With just two players, each knows who wrote the other step, and the faster writer always wins.
- **The players are trusted.** Anyone with the code can join with more accounts, or as more guests in
  the lobby, and vote for their own step. An account can come and go so quickly that the host never
  notices. A host could remove the others and win alone.
- **Some secrets can be worked out.** Everyone sees how many answers are in and who has yet to vote, so
  closing a stage early or removing people can give away a vote or an author. A short ballot shows that
  some steps matched, and an author may see their choice in another's spelling.
- **Matching goes by characters,** and not by looks or meaning. A Latin and a Cyrillic "A" stay apart,
  and the Turkish "kır" and "kir" match.
- **A guest who signs out can't get their games back.** One who is let in while they're away finds the
  game on their front page, since their link fails if the code has been replaced.
- **"Let in" doesn't ask first,** so a second press can seat the next guest who is waiting.
- **If several players host the next game,** the others are offered only the latest, and none if that
  one is deleted.

Whoever runs the server should also know these:
- **The clock runs during an outage.** If a stage's time runs out then, the first player back can answer
  and close it alone.
- **You can see the secrets,** since they're on the disk, and the log says who sent each move and when.
- **The server takes 100,000 guests,** including those who have signed out, and staff can't remove them.
- **Visitors and guests at one address share an allowance of 50 wrong codes a second.** While someone
  there uses it up, a right code is refused too.
- **Changing to accounts by invitation only** (in share/joining.stet) signs the guests out, which leaves
  any game that one hosts with an absent host. And a guest can't make an address that staff have
  invited into their account.
- **After an upgrade,** open tabs may need a reload, and an older build may refuse the newer data.
- **Stet's pages are experimental,** and `stet doc KNOWN.pages` lists their bugs. The layout has only
  been tried in Chromium, and the Docker files and out/backup below haven't been tried.

## Putting it online
For a hosting service, run `stet release --verify --target x86_64-linux-gnu` and then `stet deploy docker`, which adds a Dockerfile and out/backup. Ship everything in out/, and give it these settings. `stet doc DEPLOY BACKUPS` has the rest.
- HOST=0.0.0.0 serves other machines, and PORT is 8080 by default. HOSTS lists the names that people call it by, separated by commas, such as notes.example.com or a router's nas.lan or nas.fritz.box. The server refuses any other, apart from an address or a local name such as localhost.
- STET_BEHIND_PROXY=https says that a proxy in front of it handles TLS. With no proxy, as on a local network, set it to `none`. Passwords and cookies then travel unencrypted. Visitors and guests are limited by their address, so the proxy has to pass that on in X-Forwarded-For.
- DATA is the folder that it saves in, which has to be on a disk that lasts. After the first start, set DATA_THERE=1, so that it won't start empty if that disk is missing. Back it up with `out/backup --from FOLDER --to NEW_FOLDER`, and never with cp.
- ADMIN_EMAIL and ADMIN_PASSWORD add an admin. Use an address that's yours, since its mail can reset the password. If no admin can sign in, a new address adds another. Staff can invite and disable members. Admins also give roles, and can demote or disable each other.
- SMTP is the mail relay's HOST:PORT, and SMTP_LOGIN is user:password@HOST if it needs a login. MAIL_FROM is the sender's address, and SITE_URL is where a mail's links lead. With no mail, the admin can still host, and friends can play as guests.

## Reading the code
The server is in src/, where game.stet is the place to start, and the page is in site/src/. AGENTS.md
says how to change them. The page uses Stet's look, data table, tabs, menus, dialogs, toasts, avatars
and icons. It leaves out extra/zoomable, since the drawing winds to fit the window.
