// How someone with no account gets from an invitation into its game.
import router
import ../../share/limits { NewName }
import ../../src/guests
import ../../src/invitations { Invitation }
import ../../src/requests
import ./layout { Field }
import ./this_browser
import ./typed_text { Typed }

// Becoming a guest loads the page afresh, and this key tells the next page which game to ask for.
// If that were in the address, a link could seat someone who hadn't asked.
const wanted_game = "wanted game"

pub view GuestForm(code: Text) {
  fn sign_up(name: NewName) {
    _ = Storage.set(:tab, wanted_game, code)
    await Server.guests.sign_up(code, name) catch error {
      if error.status == this_browser.already_signed_in { return Nav.reload() }
      if error.kind is not :uncertain { _ = Storage.set(:tab, wanted_game, none) }
      fail error
    }
  }

  <form class="card" on.submit={await sign_up(form)}>
    <Field label="Your name" name="name" dir="auto" required autocomplete="nickname"/>
    <button class="primary">"Play as a guest"</button>
    <small class="muted">"A name is all you need. If you have an account, sign in below."</small>
  </form>
}

// Someone who creates an account while they're waiting keeps their request, so this is for them
// too.
pub view GuestEntry(invitation: Invitation, is_guest: Bool) {
  var has_waited = false

  task ask_if_just_arrived {
    wanted = Storage.get(:tab, wanted_game)
    _ = Storage.set(:tab, wanted_game, none)
    if is_guest and wanted == invitation.code { await Server.requests.ask(invitation.code) }
  }

  task open_game_once_seated {
    restart on invitation.admission, invitation.request

    if invitation.request is :waiting { @has_waited = true }
    if invitation.admission is :already_playing(id) and (is_guest or @has_waited) {
      router.replace("/games/{id}")
    }
  }

  if invitation.request is :waiting {
    <section class="card row">
      <p role="status">"Waiting for "<Typed text={invitation.host}/>" to let you in…"</p>
      <button class="end" on.click={await Server.requests.cancel(invitation.code)}>"Cancel"</button>
    </section>
  } else if is_guest {
    if invitation.request is :turned_away {
      <p class="alert warning" role="alert">"The host didn't let you in."</p>
    }
    if invitation.admission is :open | :must_ask {
      <p>
        <button class="primary" on.click={await Server.requests.ask(invitation.code)}>
          if invitation.admission is :open { "Join this game" } else { "Ask to join" }
        </button>
      </p>
    }
  }
}
