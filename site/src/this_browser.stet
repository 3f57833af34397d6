// Another tab may have signed this browser in since the page was loaded, perhaps as a guest.
// `Server` calls as whoever the page was loaded for, and these call as whoever has the session now.
import calls { CallError }
import json { Json }

pub port ThisBrowser at "/" {
  is_guest() -> Bool at "GET /is-guest"
  create_account(email: Str, password: Str, code: Str?) within 60s
    at "POST /_calls/guests/create_account"
}

// The status of a sign-up that's refused because the browser already has a session.
pub const already_signed_in = 409

// Does what `Server.guests.create_account` does, for the guest who has this browser now.
pub fn create_guests_account(email: Text, password: Text, code: Text?) {
  await ThisBrowser.create_account(email, password, code) catch error {
    fail with_reason_from_reply(error)
  }
}

data Refusal { message: Text, field: Text? }
Refusal is Json

// A call through a port fails with stock words, such as "The server refused that." The server's own
// reason, and the field that it's about, are in the reply's body.
fn with_reason_from_reply(error: CallError) -> CallError {
  said = json.try_decode<Refusal>(error.reply else "") else return copy error
  CallError { ..error, message: said.message, field: said.field }
}
