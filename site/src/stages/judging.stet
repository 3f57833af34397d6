// The vote on the proposals.
import ../../../src/board { Board }
import ../../../src/moves
import ./leap { IdeaLine, Leap }

pub view Judging(board: Board) {
  <Leap steps={board.steps} gap={board.open_gap}/>
  <div class="ballot">
    for choice in board.answers.ballot {
      <button
        disabled={choice.is_mine}
        aria-pressed={choice.has_my_vote}
        on.click={await Server.moves.vote(board.id, board.round, choice.id)}
      >
        <IdeaLine idea={choice.idea}/>
        if choice.is_mine { <span class="badge">"Yours"</span> }
        if choice.has_my_vote { <span class="badge primary">"Your vote"</span> }
      </button>
    }
  </div>
}
