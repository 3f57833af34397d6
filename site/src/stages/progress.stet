// Who the game is waiting for.
import ../../../src/board { Board }
import ../wording { and_list }

pub view Progress(board: Board) {
  <footer class="stack">
    <p role="status" class="muted">
      if board.stage is :writing {
        "{board.answers.count.with_noun("step is", "steps are")} in the hat, with {board.players.size} playing."
      } else {
        "Waiting for {and_list(board.answers.awaited)}."
      }
    </p>
  </footer>
}
