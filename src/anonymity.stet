// Proves that a game's secrets make no difference to what anyone is told. Nothing calls this code.
// likeness.stet says which parts are secret. If you add a query that shows a game, add it here.
import server/backend { Now, User }
import ./access
import ./board
import ./game { Game }
import ./games
import ./invitations
import ./naming
import ./state { State }

type Outcome<T, E> = replied(T) | refused(E)

fn outcome<T, E>(call: fn() -> T fails E) -> Outcome<T, E> {
  :replied(call() catch refusal { return :refused(refusal) })
}

// Whichever of the two games is saved, the user gets the same board, or the same refusal.
pub fn board_keeps_secrets(
  edit db: State,
  user: User,
  now: Now,
  id: Text,
  first: Game,
  second: Game,
) -> ProofOnly<Bool> fails nothing {
  claim result

  db.save_game(id, first)
  spec first_db = db
  first_reply = outcome(() => board.show(user, now, db, id))
  db.save_game(id, second)
  second_reply = outcome(() => board.show(user, now, db, id))
  proof if first.looks_like(second, user.id) and not first.players.is_empty() {
    board.boards_agree(first_db, db, id, first, second, user.id, now)
  }

  proof_only(not first.looks_like(second, user.id) or identical(first_reply, second_reply))
}

// The other queries look games up by an index, so this is about what they show of each one.
pub proof fn summaries_keep_secrets(db: State, id: Str, first: Game, second: Game, viewer: Str) {
  require first.looks_like(second, viewer), not first.players.is_empty()
  claim identical(games.summary(db, id, first, viewer), games.summary(db, id, second, viewer))
  claim identical(
    invitations.invitation(db, id, first, viewer),
    invitations.invitation(db, id, second, viewer),
  )

  claim identical(invitations.sequel_to(db, first), invitations.sequel_to(db, second))
}

// These people are all that naming.stet is told of a game, so a name gives nothing away.
pub proof fn names_keep_secrets(first: Game, second: Game, viewer: Str) {
  require first.looks_like(second, viewer)
  claim identical(naming.known_people(first), naming.known_people(second))
}

// These are all that a request depends on in a game. "Let in" is refused for the same reasons as a
// request, and is otherwise a join, which hidden_moves.stet covers.
pub proof fn requests_keep_secrets(db: State, first: Game, second: Game, viewer: Str, guest: Str) {
  require first.looks_like(second, viewer)
  claim access.must_ask(db, first, guest) == access.must_ask(db, second, guest)
  claim first.why_closed_to(guest) == second.why_closed_to(guest)
}
