// What a visitor's form for a new account shares with a guest's. Each is sent twice: the server
// first answers by mailing a code, and the form is then sent again with that.
import calls
import ./layout { Field }

// `children` go between the address and the password.
pub view AccountFields(needs_code: Bool, takes_focus: Bool = false, children: view() = view() {}) {
  <Field
    label="Email"
    name="email"
    type="email"
    required
    readonly={needs_code}
    autocomplete="username"
    autofocus={takes_focus}
  />
  children()
  <Field label="Password" name="password" type="password" required autocomplete="new-password"/>
  <fieldset name="code">
    if needs_code {
      <p role="status">"We've emailed you a code."</p>
      <Field label="Code" name="code" required autocomplete="one-time-code" autofocus/>
    }
  </fieldset>
}

pub type Progress = code_mailed | account_created

// Makes either sending, by `call`. `code` is none for the first.
pub fn send(code: Text?, call: fn() fails calls.CallError) -> Progress {
  await call() catch error {
    if error.kind is :uncertain and code is not none {
      fail calls.invalid("Your account may have been created. If you can't sign in, try again.")
    }

    fail error
  }

  if code is none { :code_mailed } else { :account_created }
}
