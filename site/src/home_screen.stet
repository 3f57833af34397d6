// The games that someone is in.
import icons { Icon }
import ../../src/account
import ../../src/games { Summary }
import ./how_to_play { HowToPlay }
import ./join_screen { CodeForm }
import ./layout { Shell }
import ./typed_text { Names, Typed }

view HomeScreen() at "/" in Shell {
  live summaries = await Server.games.mine()
  live me = await Server.account.me()

  <main class="flow">
    <header>
      <h1>"Your machines"</h1>
      <CodeForm/>
      <a class="button primary" href="/new"><Icon name={icons.plus}/>"Host a game"</a>
    </header>
    if @me.is_guest {
      <p class="muted">
        "You're playing as a guest, so only this browser has your games. "
        <a href="/account">"Create an account"</a>
        " to keep them."
      </p>
    }
    if @summaries.is_empty() {
      <p class="empty">
        "Your workshop is empty. Host a game, or join a friend's with their code."
      </p>
    } else {
      <ul class="machines">
        for summary in @summaries { <MachineCard summary={summary}/> }
      </ul>
    }
    <HowToPlay/>
  </main>
}

view MachineCard(summary: Summary) {
  <li class="card">
    <p class="blueprint" aria-hidden="true">{summary.props.map(prop => prop.emoji).join(" ")}</p>
    <div class="about">
      <h2><a href="/games/{summary.id}"><Typed text={summary.title}/></a></h2>
      <p class="muted"><Names names={summary.players} before_last=", "/></p>
      <p class="row">
        <span class="badge">
          match summary.stage {
            :gathering => "Gathering players"
            :finished => "Finished"
            else => "Round {summary.round} of {summary.round_count}"
          }
        </span>
        if summary.is_my_move { <span class="badge primary">"Your move"</span> }
      </p>
    </div>
  </li>
}
