import test_tabs { css }
import server/scenarios
import ./account { joined }
import ./game { soup_hat }
import ./main { play }

test "each person's list has only their own games, newest first" with scenarios, test_tabs {
  play(() => {
    (ann, bo) = (joined("ann"), joined("bo"))
    _ = ann.send(Server.games.host(soup_hat()))
    _ = ann.send(Server.games.host(Plan { ..soup_hat(), title: "Sock Finder" }))
    expect ann.open_tab("/").texts(css("li h2")) == ["Sock Finder", "Soup Hat"]
    expect bo.send(Server.games.mine()).is_empty()
  })
}

test "a host writes two events, whose pictures follow the words unless one is picked"
    with scenarios, test_tabs {
  play(() => {
    tab = joined("ann").open_tab("/")
    tab.click("Host a game")
    tab.type("Name of the machine", "Cat Alarm")
    tab.type("First event", "The cat yawns")
    tab.click("Picture for Last event")
    tab.click("Trumpet")
    tab.type("Last event", " ")
    tab.click("Create the game")
    expect tab.is_visible("Say what happens, in up to 120 characters.")

    tab.type("Last event", "The dog wakes up")
    tab.click("Create the game")
    expect tab.texts(css(".contraption p")) == ["The cat yawns", "The dog wakes up"]
    expect tab.texts(css(".contraption [role=img]")) == ["🐈", "?", "🎺"]
  })
}

test "a host can use one of the examples" with scenarios, test_tabs {
  play(() => {
    tab = joined("ann").open_tab("/new")
    tab.type("First event", "Um")
    tab.click("Give me an idea")
    tab.click("Give me an idea")
    tab.click("Create the game")
    expect tab.texts(css("h1")) == ["The Sock Reuniter"]
    expect tab.texts(css(".contraption [role=img]")) == ["🌙", "?", "🧦"]
  })
}
