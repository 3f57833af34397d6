// How a visitor creates an account.
import ../../share/limits { NewName }
import ../../src/account
import ./account_form { AccountFields }
import ./layout { Field }
import ./this_browser { ThisBrowser }

pub view VisitorAccountForm() {
  var needs_code = false

  action join(name: NewName, email: Text, password: Text, code: Text?) {
    skip if running

    progress = await account_form.send(code, () => await sign_up(name, email, password, code))
    if progress is :code_mailed { @needs_code = true }
  }

  <form on.submit={join(form)}>
    <AccountFields needs_code={@needs_code} takes_focus>
      <Field label="Name" name="name" dir="auto" required autocomplete="name"/>
    </AccountFields>
    <button class="primary">"Join"</button>
  </form>
}

// If the browser has become a guest's meanwhile, the server won't put a new account in their place,
// which would lose their games. So that guest becomes the account, and keeps their name.
fn sign_up(name: NewName, email: Text, password: Text, code: Text?) {
  await Server.account.join(name, email, password, code) catch error {
    is_now_guest = error.status == this_browser.already_signed_in and await ThisBrowser.is_guest()
    if not is_now_guest { fail error }
    await this_browser.create_guests_account(email, password, code)
    if code is not none { Nav.reload() }  // The page is still a visitor's.
  }
}
