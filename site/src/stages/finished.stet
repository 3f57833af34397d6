// The end of a game.
import ../../../src/board { Board }
import ../wording { and_list }

pub view Finished(board: Board) {
  champions = board.scores.filter(row => row.place == 1)

  if board.steps.size > 2 and champions.first() is some(best) {
    <div class="champion">
      <span class="trophy" aria-hidden="true">"🏆"</span>
      <strong>{and_list(champions.map(row => row.name))}</strong>
      <p>
        if champions.size == 1 { "Chief inventor" } else { "Joint chief inventors" }
        ", with {best.points.with_noun("point", "points")}"
      </p>
    </div>
  } else {
    <p>"No steps were added, so how it works will stay a mystery."</p>
  }
  <div class="row">
    if board.sequel_code is some(code) {
      <a class="button primary" href="/join/{code}">"Join the next game"</a>
      <a class="button ghost" href="/new?after={board.id}">"Host another"</a>
    } else {
      <a class="button primary" href="/new?after={board.id}">"Host the next game"</a>
    }
  </div>
}
