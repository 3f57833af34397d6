// What a guest sees in place of an account.
import widgets/toasts
import ../../src/guests
import ./account_form { AccountFields }
import ./sign_in { PasswordSignIn }

pub view GuestAccount() {
  var is_signing_in = false

  if @is_signing_in {
    <div class="card"><PasswordSignIn/></div>
  } else {
    <GuestAccountForm/>
  }
  <p>
    <button on.click={@is_signing_in = not @is_signing_in}>
      if @is_signing_in { "Create an account instead" } else { "I already have an account" }
    </button>
  </p>
}

view GuestAccountForm() {
  var needs_code = false

  action create(email: Text, password: Text, code: Text?) {
    skip if running

    progress =
      await account_form.send(code, () => await Server.guests.create_account(email, password, code))
    match progress {
      :code_mailed => @needs_code = true
      :account_created => toasts.show("Your account is ready.", kind: :success)
    }
  }

  <p>
    "You're playing as a guest. With an account, you keep your games and points, can play from any browser, and can host."
  </p>
  <form class="card" on.submit={create(form)}>
    <AccountFields needs_code={@needs_code}/>
    <footer>
      if @needs_code {
        <button type="button" on.click={@needs_code = false}>"Use another address"</button>
      }
      <button class="primary">"Create an account"</button>
    </footer>
  </form>
}
