import test_tabs { css }
import server/scenarios
import ./account { joined }
import ./game { soup_hat }
import ./main { play }

test "each person's list has only their own games, newest first" with scenarios, test_tabs {
  play(() => {
    (ann, bo) = (joined("ann"), joined("bo"))
    _ = ann.send(Server.games.host(soup_hat()))
    _ = ann.send(Server.games.host(Plan { ..soup_hat(), title: "Sock Finder" }))
    expect ann.open_tab("/").texts(css("li h2")) == ["Sock Finder", "Soup Hat"]
    expect bo.send(Server.games.mine()).is_empty()
  })
}
