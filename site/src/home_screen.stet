// The games that someone is in.
import ../../src/games
import ./layout { NarrowShell }

view HomeScreen() at "/" in NarrowShell {
  live summaries = await Server.games.mine()

  <h1>"Your machines"</h1>
  <ul class="list">
    for summary in @summaries {
      <li><h2><a href="/games/{summary.id}">{summary.title}</a></h2></li>
    }
  </ul>
}
