// What a guest sees in place of an account.
import calls
import widgets/toasts
import ../../src/guests
import ./layout { Field }
import ./sign_in { MailedCode, PasswordSignIn }

pub view GuestAccount() {
  var is_signing_in = false

  if @is_signing_in {
    <div class="card"><PasswordSignIn/></div>
  } else {
    <NewAccountForm/>
  }
  <p>
    <button on.click={@is_signing_in = not @is_signing_in}>
      if @is_signing_in { "Create an account instead" } else { "I already have an account" }
    </button>
  </p>
}

view NewAccountForm() {
  var needs_code = false

  // The server first answers by mailing a code. The form is then sent again with that.
  action create(email: Text, password: Text, code: Text?) {
    skip if running

    await Server.guests.create_account(email, password, code) catch error {
      if error.kind is :uncertain and code is not none {
        fail calls.invalid("Your account may have been created. If you can't sign in, try again.")
      }

      fail error
    }

    if code is none {
      @needs_code = true
    } else {
      toasts.show("Your account is ready.", kind: :success)
    }
  }

  <p>
    "You're playing as a guest. With an account, you keep your games and points, can play from any browser, and can host."
  </p>
  <form class="card" on.submit={create(form)}>
    <Field
      label="Email"
      name="email"
      type="email"
      required
      readonly={@needs_code}
      autocomplete="username"
    />
    <Field label="Password" name="password" type="password" required autocomplete="new-password"/>
    <MailedCode is_sent={@needs_code}/>
    <footer>
      if @needs_code {
        <button type="button" on.click={@needs_code = false}>"Use another address"</button>
      }
      <button class="primary">"Create an account"</button>
    </footer>
  </form>
}
