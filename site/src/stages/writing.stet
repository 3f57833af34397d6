// Everyone writes a step for the chosen gap.
import ../../../src/board { Board }
import ../../../src/moves
import ../idea_field { IdeaField }
import ../logbook { Blame }
import ./leap { IdeaLine, Leap }

pub view Writing(board: Board) {
  var is_rewriting = false

  <Leap steps={board.steps} gap={board.open_gap}/>
  if board.reports.last() is some(report) { <Blame report={report}/> }
  if board.answers.my_idea is some(idea) and not @is_rewriting {
    <IdeaLine idea={idea}/>
    <div class="row">
      <span class="status success">"Your step is in the hat"</span>
      <button class="small end" on.click={@is_rewriting = true}>"Rewrite it"</button>
    </div>
  } else {
    // allow(unchecked-edit): Only its author can change a proposal, and their latest is the one.
    <form
      key="{board.id}/{board.round}"
      on.submit={
        await Server.moves.propose(board.id, board.round, form)
        @is_rewriting = false
      }
    >
      <IdeaField
        label="Your step"
        name="idea"
        initial={board.answers.my_idea}
        placeholder="What happens in between?"
      />
      if @is_rewriting {
        <small class="muted">"Ties go to the earliest step, and a rewrite counts from now."</small>
      }
      <button class="primary">"Drop it in the hat"</button>
      if @is_rewriting {
        <button type="button" on.click={@is_rewriting = false}>"Keep what I wrote"</button>
      }
    </form>
  }
}
