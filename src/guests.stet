// People who play with only a name. A guest's session is their only way in.
import calls
import server/backend { Request, Session }
import server/members
import ../share/joining { anyone_may_join }
import ./access
import ./guesses
import ./state { database, UserName }

// If the reply is lost, the next try makes another guest, and nobody can reach the first. So this
// gives them no seat, and the page that loads next asks for one.
export mutation sign_up(edit session: Session, code: Text, name: UserName) by anyone {
  safe to repeat

  if not anyone_may_join { fail calls.forbidden("You need an invitation to join.") }
  guesses.limit(session.request, none, code)
  _ = access.invited_game(database.state(), code)
  session.response = members.sign_up_as_guest(
    session.request,
    members.allow_guests(),
    database,
    (draft, guest) => {
      draft.state.names.insert(guest.id, name)
      draft.state.guests.insert(guest.id, draft.tx.now)
      backend.signed_in(guest.id)
    },
  ) catch refusal {
    if refusal.status != 507 or refusal.cause is :full { fail refusal }  // That's the disk.
    fail calls.forbidden("We can't take more guests. Create an account to play.")
  }
}
