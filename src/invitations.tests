import tasks
import test_tabs { css, open_tab }
import server/scenarios
import ./account { join_by_form, joined }
import ./main { play }
import ./party { gathered, writing }

test "a friend with no account follows the copied link into the game" with scenarios, test_tabs {
  play(() => {
    party = gathered()
    host = party.ann.open_tab("/games/{party.id}")
    expect host.is_visible(party.code)
    host.click("Copy the link")
    expect host.copied() is some(link)
      and link.starts_with("http")
      and link.ends_with("/join/{party.code}")

    tab = open_tab("/join/{party.code}", browser: "di's phone")
    join_by_form(tab, "di")
    expect tab.is_visible("Hosted by ann, with 3 players so far")
    tab.click("Join this game")
    expect tab.address() == "/games/{party.id}"
    tab.visit("/")
    expect tab.is_visible("ann, bo, cy, di")
  })
}

test "a wrong code is explained, and the right one works however it's typed"
    with scenarios, test_tabs {
  play(() => {
    (party, tab) = (gathered(), joined("di").open_tab("/"))
    tab.type("Invitation code", "BBBB-BBBB")
    tab.click("Find the game")
    expect tab.has_text(css("form"), "No game has that code.")
    tab.type("Invitation code", party.code.lower_ascii().replace("-", " "))
    tab.click("Find the game")
    expect tab.texts(css(".contraption p")) == ["Someone sneezes", "A hat serves soup"]
  })
}

test "a code that's pasted with dots and slashes still finds its game" with scenarios, test_tabs {
  play(() => {
    (party, tab) = (gathered(), joined("di").open_tab("/"))
    tab.type("Invitation code", "../{party.code}")
    tab.click("Find the game")
    expect tab.is_visible("Join this game")
  })
}

const clutter: [Str] = ["", " ", "-", "/", "../", "/./", "?", "#", "%2", "\\", "é", "“"]

test "whatever is typed around a code's letters, it leads to the game's own invitation link" (
  picks: [u8; 3],
) with scenarios, test_tabs {
  play(() => {
    (party, tab) = (gathered(), joined("di").open_tab("/"))
    extras = picks.map(pick => clutter[pick % clutter.size])
    typed: Text = "{extras[0]}{party.code.replace("-", extras[1])}{extras[2]}"
    tab.type("Invitation code", typed)
    tab.click("Find the game")
    expect tab.address() == "/join/{party.code}" and tab.is_visible("Join this game")
  })
}

test "someone who guesses at codes is slowed down" with scenarios {
  play(() => {
    (party, mal) = (gathered(), joined("mal"))
    var refusals = 0
    for _ in 0..50 {
      replies = tasks.map_index(10, _ => mal.post_call(Server.invitations.preview("BBBB-BBBB")))
      refusals += replies.count(reply => reply.status() == 429)
    }

    expect refusals > 0
    expect party.seen_by(party.ann).title == "Soup Hat"
  })
}

test "an invitation to a finished game says so, and shows only its two ends"
    with scenarios, test_tabs {
  play(() => {
    (party, di) = (writing(1), joined("di"))
    party.elect(["A cat", "A bell", "A goat"], 1)
    tab = di.open_tab("/join/{party.code}")
    expect tab.texts(css(".contraption p")) == ["Someone sneezes", "A hat serves soup"]
    expect tab.is_visible("This machine is already finished.")
      and not tab.is_visible("Join this game")
    expect di.send(Server.invitations.accept(party.code)) fails e and e.kind is :invalid
  })
}
