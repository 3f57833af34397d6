// The server's routes.
import server/backend
import server/http
import server/verbs { Verbs }
import ../share/joining { anyone_may_join }
import ./account
import ./account_mail
import ./board
import ./games
import ./guesses
import ./guests
import ./invitations
import ./moves
import ./people
import ./requests
import ./reset
import ./state { database }

pub fn config() -> http.Config {
  http.Config {
    logged_params: ["id"],  // The log shows each mutation's id, so it mustn't be a secret.
    calls_per_tenant_per_second: guesses.per_second,  // This limits an account's guesses at codes.
  }
}

// A file's add_routes serves its queries and mutations.
pub fn add(edit router: backend.Router) {
  account.add_routes(edit router)
  board.add_routes(edit router)
  games.add_routes(edit router)
  guests.add_routes(edit router)
  invitations.add_routes(edit router)
  moves.add_routes(edit router)
  people.add_routes(edit router)
  requests.add_routes(edit router)
  reset.add_routes(edit router)
  router.read("GET /is-guest", guests.is_guest)
  backend.add_sign_out(edit router, database)
  router.background(() => account_mail.send_codes(database))
  router.background(() => account_mail.send_links(database))
}

// Says who sent each request. If accounts have since been made by invitation only, guests are out.
pub fn identify(request: backend.Credentials) -> backend.Identity {
  identity = backend.identify(request, database.members())
  if anyone_may_join { return identity }
  if identity is :known(caller) and database.state().is_guest(caller.caller_id) {
    :expired
  } else {
    identity
  }
}
