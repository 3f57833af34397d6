// The end of a game.
import ../../../src/board { Board }
import ../../../src/invitations
import ../typed_text { Names }

pub view Finished(board: Board) {
  champions = board.scores.filter(row => row.place == 1)

  if board.steps.size > 2 and champions.first() is some(best) {
    <div class="champion">
      <span class="trophy" aria-hidden="true">"🏆"</span>
      <strong><Names names={champions.map(row => row.name)}/></strong>
      <p>
        if champions.size == 1 { "Chief inventor" } else { "Joint chief inventors" }
        ", with {best.points.with_noun("point", "points")}"
      </p>
    </div>
  } else {
    <p>"No steps were added, so how it works will stay a mystery."</p>
  }
  <NextGame id={board.id}/>
}

view NextGame(id: Text) {
  live sequel = Server.invitations.sequel(id)

  <div class="row">
    match @sequel {
      some(:offered(code)) => {
        <a class="button primary" href="/join/{code}">"Join the next game"</a>
        <a class="button ghost" href="/new?after={id}">"Host another"</a>
      }
      some(:not_offered) => <a class="button primary" href="/new?after={id}">
        "Host the next game"
      </a>
      none => {}
    }
  </div>
}
