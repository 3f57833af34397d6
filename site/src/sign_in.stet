// Signing in, signing out and joining. Each one loads the page afresh, at the same address.
import calls { CallError }
import json { Json }
import widgets/dialog
import ../../share/joining { anyone_may_join }
import ../../src/account
import ./layout { Field }

// Another tab may have made this browser a guest's since the page was loaded. `Server` calls as
// whoever the page was loaded for, and these call as whoever has the session now.
pub port ThisBrowser at "/" {
  is_guest() -> Bool at "GET /is-guest"
  create_account(email: Str, password: Str, code: Str?) within 60s
    at "POST /_calls/guests/create_account"
}

pub view SignInForm() {
  var is_joining = false

  <div class="card stack sign-in">
    <h2>"Welcome, inventor"</h2>
    if @is_joining {
      <JoinForm/>
    } else {
      <PasswordSignIn/>
    }
    if anyone_may_join {
      <button on.click={@is_joining = not @is_joining}>
        if @is_joining { "Back" } else { "Create an account" }
      </button>
    }
  </div>
}

pub view PasswordSignIn() {
  fn sign_in(email: Text, password: Text) {
    if await ThisBrowser.is_guest()
        and not await is_guest_sure("Sign in as someone else?", "Sign in anyway") {
      return
    }

    await Server.account.sign_in(email, password)
  }

  <form on.submit={await sign_in(form)}>
    <Field label="Email" name="email" type="email" required autocomplete="username"/>
    <Field
      label="Password"
      name="password"
      type="password"
      required
      autocomplete="current-password"
    />
    <button class="primary">"Sign in"</button>
    // This loads a new page, so that SignInAgain doesn't stay over it.
    <a href="/forgot-password" rel="external">"Forgot your password?"</a>
  </form>
}

pub fn sign_out(is_guest: Bool) {
  if is_guest and not await is_guest_sure("Sign out?", "Sign out anyway") { return }
  Server.sign_out("/")
}

// A guest's session is their only way in.
fn is_guest_sure(question: Str, accept: Str) -> Bool {
  await dialog.confirm(
    question,
    detail: "You're a guest, so you can't get your games back. To keep them, create an account first.",
    accept: accept,
    is_destructive: true,
  )
}

// The server first answers by mailing a code. The form is then sent again with that.
view JoinForm() {
  var needs_code = false

  action join(name: account.NewName, email: Text, password: Text, code: Text?) {
    skip if running

    await join_or_upgrade(name, email, password, code) catch error {
      if error.kind is :uncertain and code is not none {
        fail calls.invalid("Your account may have been created. If you can't sign in, try again.")
      }

      fail error
    }

    if code is none { @needs_code = true }
  }

  <form on.submit={join(form)}>
    <Field
      label="Email"
      name="email"
      type="email"
      required
      readonly={@needs_code}
      autocomplete="username"
      autofocus
    />
    <Field label="Name" name="name" dir="auto" required autocomplete="name"/>
    <Field label="Password" name="password" type="password" required autocomplete="new-password"/>
    <MailedCode is_sent={@needs_code}/>
    <button class="primary">"Join"</button>
  </form>
}

// The server won't put a new account in a guest's place, which would lose their games. So that
// guest becomes the account, and keeps the name that they have.
fn join_or_upgrade(name: account.NewName, email: Text, password: Text, code: Text?) {
  await Server.account.join(name, email, password, code) catch error {
    if error.status != 409 or not await ThisBrowser.is_guest() { fail error }
    await ThisBrowser.create_account(email, password, code) catch refusal {
      fail in_servers_words(refusal)
    }

    if code is not none { Nav.reload() }
  }
}

data Refusal { message: Text, field: Text? }
Refusal is Json

fn in_servers_words(error: CallError) -> CallError {
  said = json.try_decode<Refusal>(error.reply else "") else return copy error
  CallError { ..error, message: said.message, field: said.field }
}

pub view MailedCode(is_sent: Bool) {
  <fieldset name="code">
    if is_sent {
      <p role="status">"We've emailed you a code."</p>
      <Field label="Code" name="code" required autocomplete="one-time-code" autofocus/>
    }
  </fieldset>
}

// For a session that ends while a screen is open. The same member signs in with no reload.
pub view SignInAgain() {
  // Escape does nothing, since there's no screen to go back to.
  <dialog aria-label="Sign in again" class="sign-in-again" on.cancel={}>
    <SignInForm/>

    // This follows the form so that it doesn't get the focus, where a typed space would press it.
    <div class="row">
      <p>"Your session has ended."</p>
      <button class="end" on.click={Nav.reload()}>"Continue as a visitor"</button>
    </div>
  </dialog>
}
