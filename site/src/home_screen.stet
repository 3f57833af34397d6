// The games that someone is in.
import ../../src/games
import ./layout { Layout }

view HomeScreen() at "/" in Layout {
  live summaries = await Server.games.mine()

  <header>
    <h1>"Your machines"</h1>
    <button on.click={Server.sign_out("/")}>"Sign out"</button>
  </header>
  <ul class="list">
    for summary in @summaries { <li><h2>{summary.title}</h2></li> }
  </ul>
}
