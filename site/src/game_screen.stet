// One game: the machine as it stands, beside whatever the players have to do next.
import ../../src/board
import ./drawing/contraption { Contraption }
import ./layout { Shell }

view GameScreen(id: Text) at "/games/{id}" in Shell {
  live board = await Server.board.show(id)

  <title>{@board.title}</title>
  <main class="flow">
    <h1>{@board.title}</h1>
    <div class="blueprint"><Contraption steps={@board.steps} open_gap={@board.open_gap}/></div>
  </main>
}
