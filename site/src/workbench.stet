// The drawing of the machine, with the logbook in a tab behind it.
import widgets/tabs
import ../../src/board { Board }
import ./drawing/contraption { Contraption }
import ./logbook { Logbook }
import ./stages/doubting { DoubtButton }

table Sheet | title: Str {
  blueprint | "Blueprint"
  logbook   | "Logbook"
}

pub view Workbench(board: Board) {
  var sheet = Sheet.blueprint

  // The buttons for that vote are on the blueprint.
  task show_gap_vote {
    run while board.stage is :doubting

    @sheet = :blueprint
  }

  <div class="row">
    <tabs.Tabs
      id="sheets"
      aria-label="Sheets"
      items={Sheet.all}
      selected={@sheet}
      on.select={@sheet = value}
    >
      view label(item) { {item.title} }
    </tabs.Tabs>
  </div>
  <tabs.Panel id="sheets">
    match @sheet {
      :blueprint => <Blueprint board={board}/>
      :logbook => <Logbook reports={board.reports}/>
    }
  </tabs.Panel>
}

view Blueprint(board: Board) {
  <div class="blueprint">
    <Contraption steps={board.steps} open_gap={board.open_gap}>
      view gap_control(gap) {
        if board.stage is :doubting { <DoubtButton board={board} gap={gap}/> }
      }
    </Contraption>
  </div>
}
