// What a player seldom needs: inviting a latecomer, leaving, and ending the game.
import icons { Icon }
import router
import widgets/dialog
import widgets/menus
import ../../src/board { Board }
import ../../src/moves
import ./players { InvitationCode, Players }

pub view GameMenu(board: Board) {
  var shows_players = false

  <menus.Menu class="icon" aria-label="Game menu">
    view label() { <Icon name={icons.ellipsis}/> }
    if board.stage is :doubting | :writing | :judging {
      <menus.MenuItem on.click={@shows_players = true}>"Players and invitations"</menus.MenuItem>
      if board.is_host {
        <menus.MenuItem on.click={end_early(board.id)}>"End the game early"</menus.MenuItem>
      }
    }
    <menus.MenuItem on.click={leave(board)}>"Leave the game"</menus.MenuItem>
  </menus.Menu>
  if @shows_players and board.stage is not :finished {
    <dialog.Dialog aria-label="Players and invitations" on.close={@shows_players = false}>
      <div class="stack">
        <h2>"Players and invitations"</h2>
        <InvitationCode board={board}/>
        <Players board={board}/>
        <button on.click={@shows_players = false}>"Done"</button>
      </div>
    </dialog.Dialog>
  }
}

action end_early(id: Text) {
  skip if running

  detail = "The machine and the scores will stay as they are now."
  if await dialog.confirm("End the game?", detail: detail, accept: "End it", is_destructive: true) {
    await Server.moves.end_early(id)
  }
}

// This is outside the view, which goes as soon as the player can no longer see the game.
action leave(board: Board) {
  skip if running

  is_last = board.players.size == 1
  var detail = "Your steps will stay, but you won't see this machine any more."
  if is_last {
    detail = "You're the last player, so the machine will be deleted."
  } else if board.stage is :doubting | :judging {
    detail += " If you've voted in this stage, your vote will be dropped."
  }

  if await dialog.confirm(
    "Leave the game?",
    detail: detail,
    accept: "Leave",
    is_destructive: true,
  ) {
    await Server.moves.leave(board.id, may_delete: is_last)
    router.replace("/")
  }
}
