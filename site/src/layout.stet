// What the screens share.
import avatar { Avatar }
import widgets/dialog
import widgets/toasts
import ../../src/account { Me }
import ./sign_in { SignInAgain, sign_out }
import ./typed_text { Typed }

// Goes around every screen.
pub view Layout(children: view()) {
  <title>"The Soup Hat Machine"</title>
  if Server.session_ended { <SignInAgain/> }

  // An invisible screen keeps its typing and its scroll position.
  <div class.signed-out={Server.session_ended}>children()<dialog.ConfirmDialog/></div>

  // The last title wins, and the screen's may be private.
  if Server.session_ended { <title>"Sign in again"</title> }
}

pub view NarrowLayout(children: view()) in Layout { <main class="flow narrow">children()</main> }

// Goes around the screens for those who are signed in, with an account or as a guest.
pub view Shell(children: view()) in Layout {
  live me = await Server.account.me()

  <Frame me={@me}>children()</Frame>
}

pub view NarrowShell(children: view()) in Shell { <main class="flow narrow">children()</main> }

// Goes around a screen that's for visitors too.
pub view OpenShell(children: view()) in Layout {
  live viewer = await Server.account.viewer()

  <Frame me={if @viewer is :signed_in(me) { me } else { none }}>
    <main class="flow narrow">children()</main>
  </Frame>
}

// `me` is none for a visitor.
view Frame(me: Me?, children: view()) {
  task live { await Server.follow_changes() }

  <div class="shell">
    <header>
      <a class="brand" href="/"><img src="/icon.svg" alt=""/>"The Soup Hat Machine"</a>
      <div class="row end">
        if me is some(own) {
          <a href="/account" class="account-link" aria-label="Your account">
            <Avatar name={own.name}/>
            <span class="wide-only"><Typed text={own.name}/></span>
          </a>
          <button class="ghost small" on.click={await sign_out(own.is_guest)}>"Sign out"</button>
        }
      </div>
    </header>
    children()
  </div>
  <toasts.ToastList/>
}

// An input and its label. If what's typed is refused, Stet puts the reason after the label, inside
// the div.
pub view Field(label: Str, ...input) {<div><label>{label} <input .../></label></div>}
