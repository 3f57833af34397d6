// Before the first round, while friends are arriving.
import browser
import icons { Icon }
import widgets/toasts
import ../../../src/board { Board }

pub view Gathering(board: Board) {
  <h2>"Gather your inventors"</h2>
  <p class="muted">"Two can play, but it's best with three or more."</p>
  <InvitationCode code={board.code}/>
}

pub view InvitationCode(code: Str) {
  fn copy_link() {
    if await Clipboard.write("{window.location.origin}/join/{code}") {
      toasts.show("The link is copied. Send it to your friends.", kind: :success)
    } else {
      toasts.show("This browser wouldn't copy it. Give them the code instead.", kind: :warning)
    }
  }

  <div class="invitation">
    <small class="muted">"Invitation code"</small>
    <strong>{code}</strong>
    <button on.click={await copy_link()}><Icon name={icons.link}/>"Copy the link"</button>
  </div>
}
