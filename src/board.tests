import test_tabs { css }
import server/scenarios
import ./account { joined }
import ./game { soup_hat }
import ./games
import ./main { play }

test "a new machine is drawn with a gap between its two events, for its players only"
    with scenarios, test_tabs {
  play(() => {
    ann = joined("ann")
    id = ann.send(Server.games.host(soup_hat()))
    tab = ann.open_tab("/games/{id}")
    expect tab.texts(css(".contraption p")) == ["Someone sneezes", "A hat serves soup"]
    expect tab.texts(css(".contraption [role=img]")) == ["🤧", "?", "🎩"]
    expect joined("mal").open_tab("/games/{id}").has_text(css("h1"), "You aren't in this game.")
  })
}
