// Who is in a game, and how to invite more.
import avatar { Avatar }
import browser
import icons { Icon }
import widgets/dialog
import widgets/toasts
import ../../src/board { Board, Player }
import ../../src/moves
import ./typed_text { Typed, set_apart }

pub view Players(board: Board) {
  fn remove(player: Player) {
    var detail = "Their steps will stay, and the invitation code will change."
    if board.stage is :doubting | :judging {
      detail += " If they've voted in this stage, their vote will be dropped."
    }

    if await dialog.confirm(
      "Remove {set_apart(player.name)}?",
      detail: detail,
      accept: "Remove them",
      is_destructive: true,
    ) {
      await Server.moves.remove_player(board.id, player.id)
    }
  }

  <ul class="list players" aria-label="Players" tabindex="-1">
    for i, player in board.players {
      <li>
        <Avatar name={player.name}/>
        <div><Typed text={player.name}/></div>
        if player.is_guest { <span class="badge">"Guest"</span> }
        if i == 0 {
          <span class="badge">"Host"</span>
        } else if board.is_host {
          <button
            class="ghost small"
            aria-label="Remove {player.name}"
            on.click={await remove(player)}
          >
            "Remove"
          </button>
        }
      </li>
    }
  </ul>
}

pub view InvitationCode(board: Board) {
  fn copy_link() {
    if await Clipboard.write("{window.location.origin}/join/{board.code}") {
      toasts.show("The link is copied. Send it to your friends.", kind: :success)
    } else {
      toasts.show("This browser wouldn't copy it. Give them the code instead.", kind: :warning)
    }
  }

  fn replace_code() {
    detail = "The old code and link will stop working. Everyone who is playing will stay."
    if await dialog.confirm("Replace the invitation code?", detail: detail, accept: "Replace it") {
      await Server.moves.new_code(board.id)
    }
  }

  <div class="invitation">
    <small class="muted">"Invitation code"</small>
    <strong>{board.code}</strong>
    <div class="row">
      <button on.click={await copy_link()}><Icon name={icons.link}/>"Copy the link"</button>
      if board.is_host {
        <button on.click={await replace_code()}><Icon name={icons.refresh_cw}/>"New code"</button>
      }
    </div>
  </div>
}
