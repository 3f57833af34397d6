// Tells a player what to do now.
import ../../../src/board { Board }
import ./doubting { Doubting }
import ./finished { Finished }
import ./gathering { Gathering }
import ./judging { Judging }
import ./progress { Progress }
import ./writing { Writing }

pub view StageCard(board: Board) {
  // A player may be far down the blueprint when the next stage opens.
  task show_new_stage {
    restart on board.stage

    Window.scroll_into_view("stage-title")
  }

  <section class="card stack stage" tabindex="-1">
    <h2 id="stage-title" aria-live="polite">
      match board.stage {
        :gathering => "Gather your inventors"
        :doubting => "Which leap is hardest to believe?"
        :writing => "Write the missing step"
        :judging => "Which step bridges it best?"
        :finished => "The machine is finished"
      }
    </h2>
    match board.stage {
      :gathering => <Gathering board={board}/>
      :doubting => <Doubting board={board}/>
      :writing => <Writing board={board} key={board.round}/>
      :judging => <Judging board={board}/>
      :finished => <Finished board={board}/>
    }
    if board.stage is :doubting | :writing | :judging { <Progress board={board}/> }
  </section>
}
