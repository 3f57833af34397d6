// How each round went, with its authors revealed.
import ../../share/limits { points_per_win }
import ../../src/results { RoundReport, Verdict }
import ./stages/leap { IdeaLine }
import ./typed_text { Names, Typed }

pub view Logbook(reports: List<RoundReport>) {
  <div class="stack logbook">
    if reports.is_empty() {
      <p class="empty">"Each round's steps and votes will be kept here."</p>
    }
    for report in reports.reversed() {
      <article class="card stack">
        <hgroup>
          <h2>"Round {report.round}"</h2>
          <p>
            "Between “"
            <Typed text={report.before.text}/>
            "” and “"
            <Typed text={report.after.text}/>
            "”"
          </p>
        </hgroup>
        <Blame report={report}/>
        if report.verdicts.is_empty() {
          <p class="muted">"No step has been chosen."</p>
        } else {
          <Verdicts verdicts={report.verdicts}/>
        }
      </article>
    }
  </div>
}

// The first round's gap isn't voted on, so there's nothing to say about it.
pub view Blame(report: RoundReport) {
  if not report.blamed.is_empty() {
    <p class="blame">
      "🔧 Picked by {report.doubts.with_noun("vote", "votes")}, this repair cost "
      <Names names={report.blamed}/>
      if report.blamed.size > 1 { " a point each." } else { " a point." }
    </p>
  }
}

// On a narrow screen this is above the drawing, so it `makes_room` while the buttons there are in
// use.
pub view LatestResult(report: RoundReport, makes_room: Bool) {
  var is_open = false

  winner = report.verdicts.first_where(verdict => verdict.is_winner) else return

  <section class="card stack latest" class.foldable={makes_room} class.open={@is_open}>
    <div class="row">
      <h2>"Round {report.round} goes to "<Typed text={winner.author}/></h2>
      <button class="small end unfold" aria-expanded={@is_open} on.click={@is_open = not @is_open}>
        if @is_open { "Hide results" } else { "Show results" }
      </button>
    </div>
    <div class="stack results"><Verdicts verdicts={report.verdicts}/></div>
  </section>
}

view Verdicts(verdicts: List<Verdict>) {
  <ul class="verdicts">
    for i, verdict in verdicts key i {
      <li class.winner={verdict.is_winner}>
        <IdeaLine idea={verdict.idea}/>
        <small class="muted">
          "by "<Typed text={verdict.author}/>", "
          if not verdict.also_by.is_empty() {
            "also written by "<Names names={verdict.also_by}/>", "
          }
          {verdict.votes.with_noun("vote", "votes")}
        </small>
        if verdict.is_winner { <span class="badge success">"+{points_per_win}"</span> }
      </li>
    }
  </ul>
  match verdicts {
    [only] if only.also_by.is_empty() => <p class="muted">"It was the only step in the hat."</p>
    [_] => <p class="muted">"Every step in the hat matched, so the earliest won without a vote."</p>
    [best, next, ..] if best.votes == next.votes => <p class="muted">
      "It was a tie, so the earliest step won."
    </p>
    else => {}
  }
}
