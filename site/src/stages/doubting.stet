// The vote on the gaps, whose buttons are on the drawing.
import ../../../src/board { Board }
import ../../../src/moves
import ./leap { Leap }

pub view Doubting(board: Board) {
  if board.answers.my_doubt is some(gap) {
    <p>
      "You aren't buying the leap from {gap + 1} to {gap + 2}. You can change your mind until the vote closes."
    </p>
    <div class="chosen"><Leap steps={board.steps} gap={gap}/></div>
  } else {
    <p>"Vote on the blueprint. The authors on each side of the chosen gap lose a point."</p>
  }
}

pub view DoubtButton(board: Board, gap: Int) {
  live is_chosen = board.answers.my_doubt == gap

  <button
    class="doubt"
    aria-label="Doubt the leap from {gap + 1} to {gap + 2}"
    aria-pressed={@is_chosen}
    on.click={await Server.moves.doubt(board.id, board.round, gap)}
  >
    if @is_chosen { "✓ Doubted" } else { "🤨 Doubt" }
  </button>
}
