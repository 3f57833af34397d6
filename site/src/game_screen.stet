// One game: the machine as it stands, beside whatever the players have to do next.
import ../../src/board
import ./game_header { GameHeader }
import ./layout { Shell }
import ./logbook { LatestResult }
import ./scoreboard { Scoreboard }
import ./stages/stage_card { StageCard }
import ./typed_text { set_apart }
import ./waiting_list { WaitingList }
import ./workbench { Workbench }

view GameScreen(id: Text) at "/games/{id}" in Shell {
  live board = await Server.board.show(id)

  <title>{set_apart(@board.title)}</title>
  <main class="game">
    <div class="top"><GameHeader board={@board}/></div>
    <div class="stack">
      <WaitingList board={@board}/>
      <StageCard board={@board}/>
      if @board.reports.last() is some(report) {
        <LatestResult report={report} makes_room={@board.stage is :doubting} key={report.round}/>
      }
    </div>
    <section class="workbench"><Workbench board={@board}/></section>
    if @board.stage is not :gathering { <Scoreboard scores={@board.scores}/> }
  </main>
}
