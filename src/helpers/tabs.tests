// What people do in a tab: pressing a button, and filling in the forms that let them in.
import test_tabs { BrowserTab }
import server/scenarios { checkpoint, wait }
import ../../share/joining { anyone_may_join }
import ../account { mailed_code }
import ../people { invited }

// The page ignores a click on a button that someone else's change has only just moved, so this
// waits first. The other tabs then get a second to follow.
pub fn press(tab: BrowserTab, target: Str) {
  wait(2s)
  tab.click(target)
  wait(1s)
}

pub fn play_by_form(tab: BrowserTab, name: Str) {
  tab.type("Your name", name)
  tab.click("Play as a guest")
}

pub fn sign_in_by_form(tab: BrowserTab, name: Str, password: Str) {
  tab.type("Email", "{name}@example.com")
  tab.type("Password", password)
  tab.click("Sign in")
}

pub fn join_by_form(tab: BrowserTab, name: Str) {
  if not anyone_may_join {
    _ = invited(name)
    return sign_in_by_form(tab, name, "a-password")
  }

  visitors_form(tab, name).complete()
}

// Either form for a new account, filled in but not yet sent. `name` is the start of its address.
pub type AccountForm { pub readonly tab: BrowserTab, button: Text, name: Text }

// Opens the form too. `called` is what goes in "Name", if that isn't `name`.
pub fn visitors_form(tab: BrowserTab, name: Str, called: Str? = none) -> AccountForm {
  tab.click("Create an account")
  tab.type("Name", called else name)
  filled_in(tab, "Join", name)
}

// The tab has to be at "Your account".
pub fn guests_form(tab: BrowserTab, name: Str) -> AccountForm {
  filled_in(tab, "Create an account", name)
}

fn filled_in(tab: BrowserTab, button: Str, name: Str) -> AccountForm {
  tab.type("Email", "{name}@example.com")
  tab.type("Password", "a-password")
  AccountForm { tab, button, name }
}

// Returns the code that's mailed to them.
pub fn AccountForm.ask_for_code(self) -> Text {
  since = checkpoint()
  press(@tab, @button)
  mailed_code(@name, since)
}

pub fn AccountForm.send_code(self, code: Str) {
  @tab.type("Code", code)
  press(@tab, @button)
}

pub fn AccountForm.complete(self) { @send_code(@ask_for_code()) }
