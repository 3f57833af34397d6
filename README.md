# The Soup Hat Machine

A relay invention game for 2 to 12 friends. The host writes a first event and a last. Each round, the
players vote on the leap that's hardest to believe, everyone writes a step to bridge it, and a second
vote picks the best. The app draws the contraption as it grows, and keeps the score. NOTES.md has the
full rules, and the choices that SPEC.md left open.

    stet run --watch    # serves it at http://127.0.0.1:8081, and needs Node 22.15 or later
    stet test           # runs the tests, which need Chromium too
    stet prove          # proves the claims

It needs no settings. Create an account, with the code that the server prints in place of an email.
Then host a game, and open its invitation link in another browser.

## What's proved
These are proved of the server's game logic, for every call that returns.

- Nobody has a vote for their own proposal, or two proposals in a round. The hat takes a vote for
  anyone else's.
- When a gap is picked, it's the one with the most votes.
- When a winner is chosen, it's the proposal with the most votes, and of several, the first in the
  hat. A new or rewritten proposal goes in last, behind the others in their order.
- The winner goes exactly in the chosen gap, and no move removes, changes or reorders a step.
- A score is three points for each of a player's steps, less one for each repair that's on record
  beside one. Recording a repair's neighbors, and ranking the scores, are only tested.
- Only the host can start a game, end it early or remove someone.

The compiler also checks that only src/access.stet and the store's rules and indexes can open a saved
game, and that only the closing of a vote can tip the authors out of the hat.

## What's checked on every save
An outsider can do nothing to a game but join it, nobody answers in another player's name, only the
host removes others, and a machine changes only by one step in the chosen gap (src/fair_play.stet).
The answer that closes a vote is cleared before it's saved, so whose name that's in is only tested.

## What's only tested
- Anonymity. src/secrecy.tests plays the same scene with different authors, orders and votes, and
  compares what the host can get from the server. In a small game, people can still work out an
  author by elimination, and whoever runs the server can read its disk.
- That each route passes on the right user and keeps strangers out, and when each stage closes.
- Races, lost replies, crashes and restarts.
- Everything that the page shows.

Nothing stops someone with a game's code from joining it with a second account.

## Reading the code
- src/game.stet and its parts have the rules, with hat.stet, machine.stet and scores.stet.
- src/state.stet says what's saved, and src/access.stet who may open it. After changing a saved type,
  run `stet accept`.
- In src/, games, invitations, board and moves.stet are what the page calls. The files for accounts
  are from Stet's starter. Staff can invite and disable members, and admins give roles and can demote
  or disable each other.
- site/src/ is the page. drawing/ has the contraption, and stages/ has what a player does next.

The page uses Stet's look, data table, tabs, menus, dialogs, toasts, avatars and icons. It leaves out
extra/zoomable, since the drawing winds to fit the window and is always large enough to read.

## Putting it online
Stet's pages are experimental, and `stet doc KNOWN.pages` lists their known bugs.

For a hosting service, run `stet release --verify --target x86_64-linux-gnu` and then `stet deploy docker`, which adds a Dockerfile and out/backup. Ship everything in out/, and give it these settings. `stet doc DEPLOY BACKUPS` has the rest.
- HOST=0.0.0.0 serves other machines, and PORT is 8080 by default. HOSTS lists the names that people call it by, separated by commas, such as notes.example.com or a router's nas.lan or nas.fritz.box. The server refuses any other, apart from an address or a local name such as localhost.
- STET_BEHIND_PROXY=https says that a proxy in front of it handles TLS. With no proxy, as on a local network, set it to `none`. Passwords and cookies then travel unencrypted.
- DATA is the folder that it saves in, which has to be on a disk that lasts. After the first start, set DATA_THERE=1, so that it won't start empty if that disk is missing. Back it up with `out/backup --from FOLDER --to NEW_FOLDER`, and never with cp.
- ADMIN_EMAIL and ADMIN_PASSWORD add an admin. Use an address that's yours, since its mail can reset the password. If no admin can sign in, a new address adds another.
- SMTP is the mail relay's HOST:PORT, and SMTP_LOGIN is user:password@HOST if it needs a login. MAIL_FROM is the sender's address, and SITE_URL is where a mail's links lead.
