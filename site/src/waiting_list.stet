// The guests who have asked to join. The board has them only for the host.
import avatar { Avatar }
import ../../src/board { Board }
import ../../src/requests
import ./typed_text { Typed }

pub view WaitingList(board: Board) {
  <p class="sr-only" role="status">
    if not board.waiting.is_empty() {
      "{board.waiting.size.with_noun("guest is", "guests are")} waiting to join."
    }
  </p>
  if not board.waiting.is_empty() {
    <section class="card stack waiting">
      <h2>"Waiting to join"</h2>
      <ul class="list">
        for guest in board.waiting {
          <li>
            <Avatar name={guest.name}/>
            <div><Typed text={guest.name}/></div>
            <button
              class="small"
              aria-label="Let in {guest.name}"
              on.click={await Server.requests.let_in(board.id, guest.id)}
            >
              "Let in"
            </button>
            <button
              class="ghost small"
              aria-label="Turn away {guest.name}"
              on.click={await Server.requests.turn_away(board.id, guest.id)}
            >
              "Turn away"
            </button>
          </li>
        }
      </ul>
    </section>
  }
}
