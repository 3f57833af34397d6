// What the screens share.
import avatar { Avatar }
import widgets/dialog
import widgets/toasts
import ../../src/account
import ./sign_in { SignInAgain }

// Goes around every screen.
pub view Layout(children: view()) {
  <title>"The Soup Hat Machine"</title>
  if Server.session_ended { <SignInAgain/> }

  // An invisible screen keeps its typing and its scroll position.
  <div class.signed-out={Server.session_ended}>children()</div>

  // The last title wins, and the screen's may be private.
  if Server.session_ended { <title>"Sign in again"</title> }
}

pub view NarrowLayout(children: view()) in Layout { <main class="flow narrow">children()</main> }

// Goes around the screens that need an account.
pub view Shell(children: view()) in Layout {
  live name = await Server.account.my_name()

  <Frame name={@name}>children()</Frame>
}

pub view NarrowShell(children: view()) in Shell { <main class="flow narrow">children()</main> }

// Goes around a screen that's for visitors too.
pub view OpenShell(children: view()) in Layout {
  live viewer = await Server.account.viewer()

  <Frame name={if @viewer is :signed_in(me) { me.name } else { none }}>
    <main class="flow narrow">children()</main>
  </Frame>
}

// A visitor has no name.
view Frame(name: Text?, children: view()) {
  task live { await Server.follow_changes() }

  <div class="shell">
    <header>
      <a class="brand" href="/"><img src="/icon.svg" alt=""/>"The Soup Hat Machine"</a>
      if name is some(own) {
        <div class="row end">
          <a href="/account" class="account-link" aria-label="Your account">
            <Avatar name={own}/>
            <span class="wide-only">{own}</span>
          </a>
          <button class="ghost small" on.click={Server.sign_out("/")}>"Sign out"</button>
        </div>
      }
    </header>
    children()
  </div>
  <dialog.ConfirmDialog/>
  <toasts.ToastList/>
}

// An input and its label. If what's typed is refused, Stet puts the reason after the label, inside
// the div.
pub view Field(label: Str, ...input) {<div><label>{label} <input .../></label></div>}
