// Before the first round, while friends are arriving.
import ../../../share/limits { min_players }
import ../../../src/board { Board }
import ../../../src/moves
import ../players { InvitationCode, Players }

pub view Gathering(board: Board) {
  <p class="muted">"Two can play, but it's best with three or more."</p>
  <InvitationCode board={board}/>
  <Players board={board}/>
  if board.is_host {
    <button
      class="primary"
      disabled={board.players.size < min_players}
      on.click={await Server.moves.start(board.id)}
    >
      "Start the game"
    </button>
  } else {
    <p role="status" class="muted">"The host will start the game when everyone is here."</p>
  }
}
