// Who the game is waiting for, and a way to stop waiting.
import widgets/dialog
import widgets/relative_time { RelativeTime }
import ../../../src/board { Board }
import ../../../src/game { Turn }
import ../../../src/moves
import ../typed_text { Names }

pub view Progress(board: Board) {
  fn move_on() {
    // The stage may close while the question is open, and this mustn't then close the next one.
    turn = Turn { round: board.round, stage: board.stage }
    detail = "Anyone who hasn't answered will miss this stage."
    if await dialog.confirm("Stop waiting?", detail: detail, accept: "Move on") {
      await Server.moves.move_on(board.id, turn)
    }
  }

  <footer class="row">
    <div class="muted">
      <p role="status" class.brief={board.stage is :doubting}>
        if board.stage is :writing {
          {hat_text(board)}
        } else {
          "Waiting for "<Names names={board.answers.awaited}/>"."
        }
      </p>
      if board.answers.leaver_count > 0 {
        <p>
          "To keep the authors secret, the hat also waits for the {board.answers.leaver_count.with_noun("player", "players")} who left. You may have to stop waiting."
        </p>
      }
      <small>
        if board.is_overdue {
          "Time is up, but late answers still count."
        } else {
          "Time is up " <RelativeTime at={board.due}/> "."
        }
      </small>
    </div>
    if board.may_move_on {
      <button class="small end" on.click={await move_on()}>"Stop waiting"</button>
    }
  </footer>
}

fn hat_text(board: Board) -> Text {
  if board.answers.count == 0 { return "The hat is empty so far." }
  steps_are = board.answers.count.with_noun("step is", "steps are")
  "{steps_are} in the hat, with {board.players.size} playing."
}
