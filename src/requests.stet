// How a guest gets a seat.
import calls
import server/backend { After, Request, Tx, User }
import ./access
import ./guesses
import ./invitations
import ./state { State }

// The limit on guesses needs a port, which a transaction can't use, so Asking's `save` does the rest.
export mutation ask(request: Request, user: User, code: Text) -> After<Asking, ()> {
  guesses.limit(request, user, code)
  After(Asking { code })
}

data Asking { code: Text }

Asking is backend.Change {
  fn save(self, user: User, edit db: State, edit _tx: Tx) {
    (id, game) = access.invited_game(db, @code)
    if access.must_ask(db, game, user.id) { fail calls.invalid("This game has already started.") }
    invitations.seat(edit db, id, game, user.id)
  }
}
