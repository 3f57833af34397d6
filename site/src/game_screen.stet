// One game: the machine as it stands, beside whatever the players have to do next.
import ../../src/board
import ./drawing/contraption { Contraption }
import ./layout { Shell }
import ./stages/gathering { Gathering }

view GameScreen(id: Text) at "/games/{id}" in Shell {
  live board = await Server.board.show(id)

  <title>{@board.title}</title>
  <main class="game">
    <header class="row"><h1>{@board.title}</h1></header>
    <section class="card stack stage">
      if @board.stage is :gathering { <Gathering board={@board}/> }
    </section>
    <section class="workbench">
      <div class="blueprint"><Contraption steps={@board.steps} open_gap={@board.open_gap}/></div>
    </section>
  </main>
}
