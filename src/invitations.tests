import calls { ExportCall }
import tasks
import test_tabs { BrowserTab, css, open_tab }
import server/scenarios { TestClient, anonymous, wait }
import ../share/joining { anyone_may_join }
import ./account { join_by_form, joined }
import ./main { play, play_with_guests }
import ./party { gathered, writing }
import ./moves

test "a friend with no account follows the copied link into the game" with scenarios, test_tabs {
  play(() => {
    party = gathered()
    host = party.ann.open_tab("/games/{party.id}")
    expect host.is_visible(party.code)
    host.click("Copy the link")
    expect host.copied() is some(link)
      and link.starts_with("http")
      and link.ends_with("/join/{party.code}")

    tab = open_tab("/join/{party.code}", browser: "di's phone")
    join_by_form(tab, "di")
    expect tab.is_visible("Hosted by ann, with 3 players so far")
    tab.click("Join this game")
    expect tab.address() == "/games/{party.id}"
    tab.visit("/")
    expect tab.is_visible("ann, bo, cy, di")
  })
}

test "a wrong code is explained, and the right one works however it's typed"
    with scenarios, test_tabs {
  play(() => {
    (party, tab) = (gathered(), joined("di").open_tab("/"))
    tab.type("Invitation code", "BBBB-BBBB")
    tab.click("Find the game")
    expect tab.has_text(css("form"), "No game has that code.")
    tab.type("Invitation code", party.code.lower_ascii().replace("-", " "))
    tab.click("Find the game")
    expect tab.texts(css(".contraption p")) == ["Someone sneezes", "A hat serves soup"]
  })
}

test "a code that's pasted with dots and slashes still finds its game" with scenarios, test_tabs {
  play(() => {
    (party, tab) = (gathered(), joined("di").open_tab("/"))
    tab.type("Invitation code", "../{party.code}")
    tab.click("Find the game")
    expect tab.is_visible("Join this game")
  })
}

fn paste_code(tab: BrowserTab, text: Str) {
  tab.paste("Invitation code", text)
  tab.click("Find the game")
}

test "a pasted link opens its invitation on this site, until the code is replaced"
    with scenarios, test_tabs {
  play(() => {
    party = gathered()
    host = party.open(party.ann)
    host.click("Copy the link")
    link = host.copied() else panic("nothing was copied")
    is_visitor = anyone_may_join and each(true, false)
    tab = if is_visitor { open_tab("/", browser: "di's phone") } else { joined("di").open_tab("/") }
    elsewhere: Text = "https://other.example/join/{party.code.lower_ascii()}/?from=chat#top"
    for pasted in [copy link, " {link} ", elsewhere] {
      paste_code(tab, pasted)
      expect tab.address() == "/join/{party.code}"
      expect tab.is_visible("Hosted by ann, with 3 players so far")
      tab.visit("/")
    }

    expect party.seen_by(party.ann).players.size == 3
    party.ann.send(Server.moves.new_code(party.id))
    paste_code(tab, link)
    expect tab.is_visible("No game has that code. Check it, or ask for a new one.")
  })
}

const clutter: [Str] = ["", " ", "-", "/", "../", "/./", "?", "#", "%2", "\\", "é", "“"]

test "whatever is typed around a code's letters, it leads to the game's own invitation link" (
  picks: [u8; 3],
) with scenarios, test_tabs {
  play(() => {
    (party, tab) = (gathered(), joined("di").open_tab("/"))
    extras = picks.map(pick => clutter[pick % clutter.size])
    typed: Text = "{extras[0]}{party.code.replace("-", extras[1])}{extras[2]}"
    tab.type("Invitation code", typed)
    tab.click("Find the game")
    expect tab.address() == "/join/{party.code}" and tab.is_visible("Join this game")
  })
}

test "someone who guesses at codes is slowed down" with scenarios {
  play(() => {
    (party, mal) = (gathered(), joined("mal"))
    var refusals = 0
    for _ in 0..50 {
      replies = tasks.map_index(10, _ => mal.post_call(Server.invitations.preview("BBBB-BBBB")))
      refusals += replies.count(reply => reply.status() == 429)
    }

    expect refusals > 0
    expect party.seen_by(party.ann).title == "Soup Hat"
  })
}

// How many of 1,000 calls in a hurry get an answer, and not a 429. The senders take turns.
pub fn answers_to<T: Owned>(call: ExportCall<T>, senders: [TestClient]) -> Int {
  var count = 0
  for _ in 0..100 {
    replies = tasks.map_index(10, i => senders[i % senders.size].post_call(call))
    count += replies.count(reply => reply.status() != 429)
  }

  count
}

test "a visitor gets no more guesses than an account, and only wrong ones count" with scenarios {
  play(() => {
    if not anyone_may_join { return }
    (party, mal) = (gathered(), joined("mal"))
    for_account = answers_to(Server.invitations.accept("BBBB-BBBB"), [mal])
    (right, wrong) =
      (Server.invitations.preview(party.code), Server.invitations.preview("BBBB-BBBB"))
    expect answers_to(right, [anonymous()]) == 1000
    for_visitor = answers_to(wrong, [anonymous()])
    expect for_visitor <= for_account < 1000

    // The right code doesn't stand out from the refusals, and an account isn't held up.
    replies = tasks.map_index(20, i => anonymous().post_call(if i == 19 { right } else { wrong }))
    expect replies[19].status() == 429
    expect party.bo.send(right).title == "Soup Hat"
    wait(1s)
    expect anonymous().send(right).title == "Soup Hat"
  })
}

test "a visitor sees the invitation, by its link or by its code" with scenarios, test_tabs {
  play(() => {
    party = gathered()
    by_link = each(true, false)
    tab = open_tab(if by_link { "/join/{party.code}" } else { "/" })
    is_open = tab.is_visible("Find the game") or tab.received_text().contains("A hat serves soup")
    expect is_open == anyone_may_join and tab.is_visible("Sign in")
    if not anyone_may_join { return }

    if not by_link {
      tab.type("Invitation code", "BBBB-BBBB")
      tab.click("Find the game")
      expect tab.screen().contains("No game has that code.")
      tab.type("Invitation code", party.code)
      tab.click("Find the game")
    }

    expect tab.is_visible("Hosted by ann, with 3 players so far")
    expect tab.texts(css(".contraption p")) == ["Someone sneezes", "A hat serves soup"]
    expect tab.is_visible("Sign in") and not tab.is_visible("Join this game")
  })
}

test "an invitation to a finished game says so, and shows only its two ends"
    with scenarios, test_tabs {
  play(() => {
    (party, di) = (writing(1), joined("di"))
    party.elect(["A cat", "A bell", "A goat"], 1)
    tab = di.open_tab("/join/{party.code}")
    expect tab.texts(css(".contraption p")) == ["Someone sneezes", "A hat serves soup"]
    expect tab.is_visible("This machine is already finished.")
      and not tab.is_visible("Join this game")
    expect di.send(Server.invitations.accept(party.code)) fails e and e.kind is :invalid
  })
}

const sites: [Str] = [
  "",
  " http://127.0.0.1:8081",
  "https://join.example/soup",
  "Play with me! soup.example",
  "//é",
]

const tails: [Str] = [
  "", " ", "/", "/more", "?from=chat", "#top", "?next=/join/BBBB-BBBB", "#a/b?c",
]

test "a link gets the same answer as its code, whatever is around that" (site: u8, tail: u8)
    with scenarios {
  play(() => {
    (party, di) = (gathered(), joined("di"))
    for code in [copy party.code, party.code.lower_ascii(), "BBBB-BBBB", ""] {
      link: Text = "{sites[site % sites.size]}/join/{code}{tails[tail % tails.size]}"
      for_code = di.post_call(Server.invitations.preview(code))
      for typed in [copy link, link.upper_ascii()] {
        expect di.post_call(Server.invitations.preview(typed)).body == for_code.body
      }
    }
  })
}

test "a link is limited as its code is, even with a right code elsewhere in it" with scenarios {
  play_with_guests(() => {
    party = gathered()
    for_account = answers_to(Server.invitations.accept("BBBB-BBBB"), [party.bo])
    right = Server.invitations.preview("https://soup.example/join/{party.code}?from=chat")
    expect answers_to(right, [anonymous()]) == 1000
    wrong = Server.invitations.preview("{party.code}/join/BBBB-BBBB?{party.code}")
    expect answers_to(wrong, [anonymous()]) <= for_account < 1000
  })
}
