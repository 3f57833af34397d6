// Signing in and signing out. Each one loads the page afresh, at the same address.
import widgets/dialog
import ../../share/joining { anyone_may_join }
import ../../src/account
import ./layout { Field }
import ./this_browser { ThisBrowser }
import ./visitor_account { VisitorAccountForm }

pub view SignInForm() {
  var is_joining = false

  <div class="card stack sign-in">
    <h2>"Welcome, inventor"</h2>
    if @is_joining {
      <VisitorAccountForm/>
    } else {
      <PasswordSignIn/>
    }
    if anyone_may_join {
      <button on.click={@is_joining = not @is_joining}>
        if @is_joining { "Back" } else { "Create an account" }
      </button>
    }
  </div>
}

pub view PasswordSignIn() {
  fn sign_in(email: Text, password: Text) {
    if await ThisBrowser.is_guest()
        and not await is_guest_sure("Sign in as someone else?", "Sign in anyway") {
      return
    }

    await Server.account.sign_in(email, password)
  }

  <form on.submit={await sign_in(form)}>
    <Field label="Email" name="email" type="email" required autocomplete="username"/>
    <Field
      label="Password"
      name="password"
      type="password"
      required
      autocomplete="current-password"
    />
    <button class="primary">"Sign in"</button>
    // This loads a new page, so that SignInAgain doesn't stay over it.
    <a href="/forgot-password" rel="external">"Forgot your password?"</a>
  </form>
}

pub fn sign_out(is_guest: Bool) {
  if is_guest and not await is_guest_sure("Sign out?", "Sign out anyway") { return }
  Server.sign_out("/")
}

// A guest's session is their only way in.
fn is_guest_sure(question: Str, accept: Str) -> Bool {
  await dialog.confirm(
    question,
    detail: "You're a guest, so you can't get your games back. To keep them, create an account first.",
    accept: accept,
    is_destructive: true,
  )
}

// For a session that ends while a screen is open. The same member signs in with no reload.
pub view SignInAgain() {
  // Escape does nothing, since there's no screen to go back to.
  <dialog aria-label="Sign in again" class="sign-in-again" on.cancel={}>
    <SignInForm/>

    // This follows the form so that it doesn't get the focus, where a typed space would press it.
    <div class="row">
      <p>"Your session has ended."</p>
      <button class="end" on.click={Nav.reload()}>"Continue as a visitor"</button>
    </div>
  </dialog>
}
