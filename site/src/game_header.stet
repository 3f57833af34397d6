// A game's name, and how far it has got.
import ../../src/board { Board }
import ../../src/game { Stage }
import ./game_menu { GameMenu }
import ./typed_text { Typed }

const stage_names: [(Stage, Str)] = [
  (:doubting, "Doubt"), (:writing, "Invent"), (:judging, "Judge"),
]

pub view GameHeader(board: Board) {
  <header class="row">
    <h1><Typed text={board.title}/></h1>
    if board.stage is :doubting | :writing | :judging {
      <div class="row">
        <strong>"Round {board.round} of {board.round_count}"</strong>
        <ol class="stages" aria-label="Stages of a round">
          for (stage, name) in stage_names key stage {
            <li aria-current={if stage == board.stage { "step" }}>
              {name}
            </li>
          }
        </ol>
      </div>
    }
    <GameMenu board={board}/>
  </header>
}
