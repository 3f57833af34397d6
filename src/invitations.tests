import test_tabs { BrowserTab, css, open_tab }
import server/scenarios
import ../share/joining { anyone_may_join }
import ./account { joined }
import ./helpers/party { gathered, writing }
import ./helpers/tabs { join_by_form }
import ./main { play }
import ./moves

test "a friend with no account follows the copied link into the game" with scenarios, test_tabs {
  play(() => {
    party = gathered()
    host = party.ann.open_tab("/games/{party.id}")
    expect host.is_visible(party.code)
    host.click("Copy the link")
    expect host.copied() is some(link)
      and link.starts_with("http")
      and link.ends_with("/join/{party.code}")

    tab = open_tab("/join/{party.code}", browser: "di's phone")
    join_by_form(tab, "di")
    expect tab.is_visible("Hosted by ann, with 3 players so far")
    tab.click("Join this game")
    expect tab.address() == "/games/{party.id}"
    tab.visit("/")
    expect tab.is_visible("ann, bo, cy, di")
  })
}

test "a wrong code is explained, and the right one works however it's typed"
    with scenarios, test_tabs {
  play(() => {
    (party, tab) = (gathered(), joined("di").open_tab("/"))
    tab.type("Invitation code", "BBBB-BBBB")
    tab.click("Find the game")
    expect tab.has_text(css("form"), "No game has that code.")
    tab.type("Invitation code", party.code.lower_ascii().replace("-", " "))
    tab.click("Find the game")
    expect tab.texts(css(".contraption p")) == ["Someone sneezes", "A hat serves soup"]
  })
}

test "a code that's pasted with dots and slashes still finds its game" with scenarios, test_tabs {
  play(() => {
    (party, tab) = (gathered(), joined("di").open_tab("/"))
    tab.type("Invitation code", "../{party.code}")
    tab.click("Find the game")
    expect tab.is_visible("Join this game")
  })
}

fn paste_code(tab: BrowserTab, text: Str) {
  tab.paste("Invitation code", text)
  tab.click("Find the game")
}

test "a pasted link opens its invitation on this site, until the code is replaced"
    with scenarios, test_tabs {
  play(() => {
    party = gathered()
    host = party.open(party.ann)
    host.click("Copy the link")
    link = host.copied() else panic("nothing was copied")
    is_visitor = anyone_may_join and each(true, false)
    tab = if is_visitor { open_tab("/", browser: "di's phone") } else { joined("di").open_tab("/") }
    elsewhere: Text = "https://other.example/join/{party.code.lower_ascii()}/?from=chat#top"
    for pasted in [copy link, " {link} ", elsewhere] {
      paste_code(tab, pasted)
      expect tab.address() == "/join/{party.code}"
      expect tab.is_visible("Hosted by ann, with 3 players so far")
      tab.visit("/")
    }

    expect party.seen_by(party.ann).players.size == 3
    party.ann.send(Server.moves.new_code(party.id))
    paste_code(tab, link)
    expect tab.is_visible("No game has that code. Check it, or ask for a new one.")
  })
}

const clutter: [Str] = ["", " ", "-", "/", "../", "/./", "?", "#", "%2", "\\", "é", "“"]

test "whatever is typed around a code's letters, it leads to the game's own invitation link" (
  picks: [u8; 3],
) with scenarios, test_tabs {
  play(() => {
    (party, tab) = (gathered(), joined("di").open_tab("/"))
    extras = picks.map(pick => clutter[pick % clutter.size])
    typed: Text = "{extras[0]}{party.code.replace("-", extras[1])}{extras[2]}"
    tab.type("Invitation code", typed)
    tab.click("Find the game")
    expect tab.address() == "/join/{party.code}" and tab.is_visible("Join this game")
  })
}

test "a visitor sees the invitation, by its link or by its code" with scenarios, test_tabs {
  play(() => {
    party = gathered()
    by_link = each(true, false)
    tab = open_tab(if by_link { "/join/{party.code}" } else { "/" })
    is_open = tab.is_visible("Find the game") or tab.received_text().contains("A hat serves soup")
    expect is_open == anyone_may_join and tab.is_visible("Sign in")
    if not anyone_may_join { return }

    if not by_link {
      tab.type("Invitation code", "BBBB-BBBB")
      tab.click("Find the game")
      expect tab.screen().contains("No game has that code.")
      tab.type("Invitation code", party.code)
      tab.click("Find the game")
    }

    expect tab.is_visible("Hosted by ann, with 3 players so far")
    expect tab.texts(css(".contraption p")) == ["Someone sneezes", "A hat serves soup"]
    expect tab.is_visible("Sign in") and not tab.is_visible("Join this game")
  })
}

test "an invitation to a finished game says so, and shows only its two ends"
    with scenarios, test_tabs {
  play(() => {
    (party, di) = (writing(1), joined("di"))
    party.elect(["A cat", "A bell", "A goat"], 1)
    tab = di.open_tab("/join/{party.code}")
    expect tab.texts(css(".contraption p")) == ["Someone sneezes", "A hat serves soup"]
    expect tab.is_visible("This machine is already finished.")
      and not tab.is_visible("Join this game")
    expect di.send(Server.invitations.accept(party.code)) fails e and e.kind is :invalid
  })
}

const sites: [Str] = [
  "",
  " http://127.0.0.1:8081",
  "https://join.example/soup",
  "Play with me! soup.example",
  "//é",
]

const tails: [Str] = [
  "", " ", "/", "/more", "?from=chat", "#top", "?next=/join/BBBB-BBBB", "#a/b?c",
]

test "a link gets the same answer as its code, whatever is around that" (site: u8, tail: u8)
    with scenarios {
  play(() => {
    (party, di) = (gathered(), joined("di"))
    for code in [copy party.code, party.code.lower_ascii(), "BBBB-BBBB", ""] {
      link: Text = "{sites[site % sites.size]}/join/{code}{tails[tail % tails.size]}"
      for_code = di.post_call(Server.invitations.preview(code))
      for typed in [copy link, link.upper_ascii()] {
        expect di.post_call(Server.invitations.preview(typed)).body == for_code.body
      }
    }
  })
}
