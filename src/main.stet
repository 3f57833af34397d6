// Starts the server, which embeds the built page. Its settings are HOST, PORT, HOSTS, DATA,
// STET_BEHIND_PROXY, ADMIN_EMAIL, ADMIN_PASSWORD and those in mail_settings.stet.

import cores
import settings
import system
import server/backend
import server/built_page
import server/compression
import server/config
import server/earlier_pages
import server/http
import server/private_rows
import server/saved_state
import ./access
import ./anonymity
import ./board
import ./door
import ./game
import ./hat
import ./people
import ./routes
import ./state { database }

// Nothing else can look inside a saved game.
claim never uses private_rows.read_as except [
  access.open_as_player,
  access.open_with_code,
  state.State.rules,
]

// Nothing else can list who is waiting to join a game.
claim never uses door.Door.queue except [access.waiting_guests]

// The hat is tipped out, which reveals its authors, only by the step that closes the vote.
claim never uses hat.Hat.tip_out except [game.Game.install_winner]

// Nothing else can learn whether any steps match while the writing is still open.
claim never uses hat.Hat.closed except [game.Game.close_hat, state.State.rules]

// These tell whoever they're asked about which step is theirs, so they'd give away anyone's. Only
// the board, which anonymity.stet covers, and the test of who is awaited may ask.
claim never uses hat.Hat.ballot except [board.as_seen_by]
claim never uses hat.Hat.idea_by except [board.as_seen_by, game.Game.is_waiting_for]

// These would confirm a guess at who wrote or chose what, so they're only for checking a change.
claim never uses hat.Hat.differs_only_for except [state.State.rules]
claim never uses hat.Hat.could_reveal except [state.State.rules]
claim never uses hat.Hat.could_all_match except [state.State.rules]
claim never uses game.Game.doubts_differ_only_for except [state.State.rules]
claim never uses game.Game.could_pick except [state.State.rules]
claim never uses game.Game.without_vote_by except [state.State.rules]

fn main() { serve(state.store_options) }

fn serve(options: saved_state.Options) {
  system.private_file_modes()  // so that this machine's other users can't read what it saves
  host = settings.host("HOST") else "127.0.0.1"
  port = settings.port("PORT") else 8080
  routes.config().validate(host)  // so that a bad setting stops it before it upgrades the data
  var page = built_page.load()
  with saved_state.Store = database.open(options) {
    // After a deploy, a returning visitor then downloads only what has changed in the scripts.
    earlier_pages.remember(edit page, database.upload_folder().path)
    people.add_first_admin()

    // Up to four cores serve requests. They share what's provided above, and each has its own
    // copy of anything that's created inside this call (stet doc SERVICE.cores).
    cores.each(config.core_count(port), _ => {
      http.serve(
        host,
        port,
        routes.config(),
        routes.identify,
        backend.error_response,
        store: database.upkeep(),
        router => {
          routes.add(edit router)

          router.public_page("GET /*", page)
          router.health("/healthz", () => true)
        },
        order: compression.Gzipped(),
      )
    })
  }
}
