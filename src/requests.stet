// How a guest gets a seat: at once in the lobby, and after that by asking the host.
import calls
import server/backend { After, Request, Tx, User }
import ../share/limits { max_games_per_player, too_many_games }
import ./access
import ./door { Door }
import ./game { Game }
import ./guesses
import ./invitations
import ./state { State }

// The limit on guesses needs a port, which a transaction can't use. Asking's `save` does the rest.
export mutation ask(request: Request, user: User, code: Text) -> After<Asking, ()> {
  guesses.limit(request, user, code)
  After(Asking { code })
}

data Asking { code: Text }

Asking is backend.Change {
  fn save(self, user: User, edit db: State, edit _tx: Tx) {
    (id, game) = access.invited_game(db, @code)
    if not access.must_ask(db, game, user.id) {
      return invitations.seat(edit db, id, game, user.id)
    }

    check_has_room(db, game, user.id)
    var door = db.door(id)
    door.ask(user.id)
    db.save_door(id, door)
  }
}

// A request is refused whenever joining would be.
fn check_has_room(db: State, game: Game, guest: Str) {
  if game.why_closed_to(guest) is some(reason) { fail calls.invalid(reason) }
  if db.game_count(guest) >= max_games_per_player { fail calls.invalid(too_many_games) }
}

// If the code has stopped working, the request is already over. Saying so would help a guesser.
export mutation cancel(user: User, edit db: State, code: Text) {
  (id, _) = access.invited_game(db, code) catch _ { return }
  db.forget_request(id, user.id)
}

export mutation let_in(user: User, edit db: State, id: Text, guest_id: Text) {
  game = access.hosted_game(db, user, id)
  db.door(id).check_is_waiting(guest_id)
  invitations.seat(edit db, id, game, guest_id)
}

export mutation turn_away(user: User, edit db: State, id: Text, guest_id: Text) {
  claim before Door.turn_away(_, _) { access.hosted_game(_, user, id) returned _ }

  _ = access.hosted_game(db, user, id)
  var door = db.door(id)
  door.turn_away(guest_id)
  db.save_door(id, door)
}
