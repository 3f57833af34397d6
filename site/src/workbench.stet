// The drawing of the machine, with the logbook in a tab behind it.
import icons { Icon }
import widgets/tabs
import ../../src/board { Board }
import ./drawing/contraption { Contraption }
import ./logbook { Logbook }
import ./stages/doubting { DoubtButton }

table Sheet | title: Str {
  blueprint | "Blueprint"
  logbook   | "Logbook"
}

pub view Workbench(board: Board) {
  var sheet = Sheet.blueprint
  var reached = 0

  // Lights each step in turn, for long enough to read it aloud.
  action run_machine() {
    restart if running

    @sheet = :blueprint
    lengths = board.steps.map(step => step.idea.text.char_count())
    for i, length in lengths {
      @reached = i
      Window.scroll_into_view("step-{i}")
      await sleep(1s + 40ms * length)
    }
  }

  // The buttons for that vote are on the blueprint.
  task show_gap_vote {
    run while board.stage is :doubting

    @sheet = :blueprint
  }

  <div class="row toolbar">
    <tabs.Tabs
      id="sheets"
      aria-label="Sheets"
      items={Sheet.all}
      selected={@sheet}
      on.select={@sheet = value}
    >
      view label(item) { {item.title} }
    </tabs.Tabs>
    if board.steps.size > 2 {
      <button
        class="end"
        on.click={if run_machine.running { run_machine.stop() } else { run_machine() }}
      >
        if run_machine.running {
          <Icon name={icons.square}/>"Stop"
        } else {
          <Icon name={icons.play}/>"Run the machine"
        }
      </button>
    }
  </div>
  <tabs.Panel id="sheets">
    match @sheet {
      :blueprint => <Blueprint
        board={board}
        firing={if run_machine.running { @reached } else { none }}
      />
      :logbook => <Logbook reports={board.reports}/>
    }
  </tabs.Panel>
}

view Blueprint(board: Board, firing: Int?) {
  <div class="blueprint">
    <Contraption steps={board.steps} open_gap={board.open_gap} firing={firing}>
      view gap_control(gap) {
        if board.stage is :doubting { <DoubtButton board={board} gap={gap}/> }
      }
    </Contraption>
  </div>
}
