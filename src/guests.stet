// People who play with only a name. A guest's session is their only way in.
import calls
import json
import server/backend { Password, Session, User }
import server/email_codes
import server/http
import server/members
import ../share/joining { anyone_may_join }
import ../share/limits { NewName }
import ./access
import ./account_mail
import ./guesses
import ./state { database }

// If the reply is lost, the next try makes another guest, and nobody can reach the first. So this
// gives them no seat, and the page that loads next asks for one.
export mutation sign_up(edit session: Session, code: Text, name: NewName) by anyone {
  safe to repeat

  if not anyone_may_join { fail calls.forbidden("You need an invitation to join.") }
  guesses.limit(session.request, none, code)
  _ = access.invited_game(database.state(), code)
  session.response = members.sign_up_as_guest(
    session.request,
    members.allow_guests(),
    database,
    (draft, guest) => {
      draft.state.names.insert(guest.id, name)
      draft.state.guests.insert(guest.id, draft.tx.now)
      backend.signed_in(guest.id)
    },
  ) catch refusal {
    if refusal.status != 507 or refusal.cause is :full { fail refusal }  // That's the disk.
    fail calls.forbidden("We can't take more guests. Create an account to play.")
  }
}

// The page calls this twice, as it does account.join. The guest keeps their id, and so their games.
export mutation create_account(
  edit session: Session,
  user: User,
  email: Text,
  password: Password,
  code: Text?,
) {
  if not database.state().is_guest(user.id) { fail calls.invalid("You already have an account.") }
  account_mail.check_can_send()
  typed = code else return email_codes.request(session.request, email, database)

  // This comes first, so that only an address's owner can learn whether it has an account.
  if not email_codes.is_valid(email, typed, database) {
    fail calls.invalid("That code is wrong or has expired.", field: "code")
  }

  session.response = members.upgrade_guest(
    session.request,
    user.http_caller(),
    members.Login(email, password),
    database,
    (draft, _) => {
      email_codes.confirm(edit draft.tx, user.owner(), typed, database)
      draft.state.guests.remove(user.id)
      backend.signed_in(user.id)
    },
  ) catch refusal {
    if refusal.server_kind() is not :name_taken { fail refusal }
    fail calls.invalid("That address already has an account.", field: "email")
  }
}

// This isn't a query, since those are answered as whoever the page was loaded for.
pub fn is_guest(asker: http.IfSignedIn<Text>) -> http.Response {
  http.json(200, json.encode(asker.caller is some(caller) and database.state().is_guest(caller.id)))
}
