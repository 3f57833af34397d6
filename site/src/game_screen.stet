// One game: the machine as it stands, beside whatever the players have to do next.
import ../../src/board
import ./drawing/contraption { Contraption }
import ./game_header { GameHeader }
import ./layout { Shell }
import ./stages/doubting { DoubtButton }
import ./stages/stage_card { StageCard }

view GameScreen(id: Text) at "/games/{id}" in Shell {
  live board = await Server.board.show(id)

  <title>{@board.title}</title>
  <main class="game">
    <div class="top"><GameHeader board={@board}/></div>
    <StageCard board={@board}/>
    <section class="workbench">
      <div class="blueprint">
        <Contraption steps={@board.steps} open_gap={@board.open_gap}>
          view gap_control(gap) {
            if @board.stage is :doubting { <DoubtButton board={@board} gap={gap}/> }
          }
        </Contraption>
      </div>
    </section>
  </main>
}
