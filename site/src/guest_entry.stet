// How someone with no account gets from an invitation into its game.
import router
import ../../src/account
import ../../src/guests
import ../../src/invitations { Invitation }
import ../../src/requests
import ./layout { Field }

// Becoming a guest loads the page afresh, and this key tells the next page which game to ask for.
// If that were in the address, a link could seat someone who hadn't asked.
const wanted_game = "wanted game"

pub view GuestForm(code: Text) {
  fn sign_up(name: account.UserName) {
    _ = Storage.set(:tab, wanted_game, code)
    await Server.guests.sign_up(code, name) catch error {
      if error.kind is not :uncertain { _ = Storage.set(:tab, wanted_game, none) }
      fail error
    }
  }

  <form class="card" on.submit={await sign_up(form)}>
    <Field label="Your name" name="name" required autocomplete="nickname"/>
    <button class="primary">"Play as a guest"</button>
    <small class="muted">"A name is all you need. If you have an account, sign in below."</small>
  </form>
}

pub view GuestEntry(invitation: Invitation) {
  task ask_if_just_arrived {
    wanted = Storage.get(:tab, wanted_game)
    _ = Storage.set(:tab, wanted_game, none)
    if wanted == invitation.code { await Server.requests.ask(invitation.code) }
  }

  task open_game_once_seated {
    restart on invitation.admission

    if invitation.admission is :already_playing(id) { router.replace("/games/{id}") }
  }

  if invitation.admission is :open | :must_ask {
    <p>
      <button class="primary" on.click={await Server.requests.ask(invitation.code)}>"Join this game"</button>
    </p>
  }
}
