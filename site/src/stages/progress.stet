// Who the game is waiting for.
import ../../../src/board { Board }

pub view Progress(board: Board) {
  <footer class="stack">
    <p role="status" class="muted">
      if board.stage is :writing {
        "{board.answers.count.with_noun("step is", "steps are")} in the hat, with {board.players.size} playing."
      } else {
        "Waiting for {board.answers.awaited.join(", ")}."
      }
    </p>
  </footer>
}
