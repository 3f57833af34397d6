// Before the first round, while friends are arriving.
import avatar { Avatar }
import browser
import icons { Icon }
import widgets/toasts
import ../../../share/limits { min_players }
import ../../../src/board { Board }
import ../../../src/moves

pub view Gathering(board: Board) {
  <p class="muted">"Two can play, but it's best with three or more."</p>
  <InvitationCode code={board.code}/>
  <Players board={board}/>
  if board.is_host {
    <button
      class="primary"
      disabled={board.players.size < min_players}
      on.click={await Server.moves.start(board.id)}
    >
      "Start the game"
    </button>
  } else {
    <p role="status" class="muted">"The host will start the game when everyone is here."</p>
  }
}

pub view Players(board: Board) {
  <ul class="list players" aria-label="Players">
    for i, player in board.players {
      <li>
        <Avatar name={player.name}/>
        <div>{player.name}</div>
        if i == 0 { <span class="badge">"Host"</span> }
      </li>
    }
  </ul>
}

pub view InvitationCode(code: Str) {
  fn copy_link() {
    if await Clipboard.write("{window.location.origin}/join/{code}") {
      toasts.show("The link is copied. Send it to your friends.", kind: :success)
    } else {
      toasts.show("This browser wouldn't copy it. Give them the code instead.", kind: :warning)
    }
  }

  <div class="invitation">
    <small class="muted">"Invitation code"</small>
    <strong>{code}</strong>
    <button on.click={await copy_link()}><Icon name={icons.link}/>"Copy the link"</button>
  </div>
}
