import test_tabs { BrowserTab, css }
import server/scenarios { becomes_true, wait }
import ./account { joined }
import ./game { soup_hat }
import ./games
import ./helpers/party { gathered, writing }
import ./helpers/tabs { press }
import ./main { play }

test "a new machine is drawn with a gap between its two events, for its players only"
    with scenarios, test_tabs {
  play(() => {
    ann = joined("ann")
    id = ann.send(Server.games.host(none, soup_hat()))
    tab = ann.open_tab("/games/{id}")
    expect tab.texts(css(".contraption p")) == ["Someone sneezes", "A hat serves soup"]
    expect tab.texts(css(".contraption [role=img]")) == ["🤧", "?", "🎩"]
    expect joined("mal").open_tab("/games/{id}").has_text(css("h1"), "You aren't in this game.")
  })
}

fn write(tab: BrowserTab, text: Str) {
  tab.type("Your step", text)
  press(tab, "Drop it in the hat")
}

fn vote(tab: BrowserTab, text: Str) { press(tab, css(".ballot .words", text: text)) }
fn drawing(tab: BrowserTab) -> Text { tab.texts(css(".contraption [role=img]")).join(" ") }

test "three friends play two rounds, and each screen follows the others" with scenarios, test_tabs {
  play(() => {
    party = gathered()
    (ann, bo, cy) = (party.open(party.ann), party.open(party.bo), party.open(party.cy))
    expect bo.texts(css(".players div")) == ["ann", "bo", "cy"]
      and not bo.is_visible("Start the game")
    press(ann, "Start the game")
    write(bo, "A bell rings")
    expect cy.is_visible("1 step is in the hat, with 3 playing.")
    expect not cy.received_text().contains("A bell rings")
    write(ann, "A cat wakes")
    write(cy, "A goat faints")
    for tab in [ann, bo, cy] { expect not tab.screen().contains("may not have been saved") }

    expect bo.texts(css(".ballot :disabled .words")) == ["A bell rings"]
    vote(ann, "A goat faints")
    expect ann.texts(css(".ballot [aria-pressed=true] .words")) == ["A goat faints"]
    expect bo.is_visible("Waiting for bo and cy.")
    vote(bo, "A goat faints")
    vote(cy, "A cat wakes")
    expect drawing(ann) == "🤧 🐐 🎩" and ann.is_visible("Round 2 of 3")

    press(ann, "Doubt the leap from 1 to 2")
    expect ann.texts(css(".stage .words")) == ["Someone sneezes", "A goat faints"]
    expect ann.texts(css(".doubt")) == ["✓ Doubted", "🤨 Doubt"]
    for tab in [bo, cy] { press(tab, "Doubt the leap from 2 to 3") }
    expect drawing(ann) == "🤧 🐐 ? 🎩" and ann.texts(css("[aria-current=step]")) == ["Invent"]
    expect ann.texts(css(".stage .words")) == ["A goat faints", "A hat serves soup"]
    expect ann.value("Your step") == "" and cy.value("Your step") == ""

    party.elect(["A duck", "A boot", "A magnet"], 1)
    expect becomes_true(3s, () => drawing(cy) == "🤧 🐐 🥾 🎩")
    expect cy.texts(css(".contraption small")) == ["First event", "by cy", "by bo", "Last event"]
  })
}

test "a player rewrites their step, whatever the network does" with scenarios, test_tabs {
  play(() => {
    party = writing()
    tab = party.open(party.bo)
    write(tab, "A bell rings")
    tab.click("Rewrite it")
    expect tab.value("Your step") == "A bell rings"
    tab.set_network(each(:ok, :lost_request(1), :lost_reply(1), :repeat(5s)))
    write(tab, "A duck quacks")
    wait(45s)
    answers = copy party.seen_by(party.bo).answers
    expect answers.count == 1 and answers.my_idea == Idea { text: "A duck quacks", prop: :duck }
    expect tab.is_visible("Your step is in the hat")
  })
}

test "a player who thinks better of a rewrite keeps their step, and its place in a tie"
    with scenarios, test_tabs {
  play(() => {
    party = writing()
    party.bo.send(party.propose("A bell"))
    party.cy.send(party.propose("A goat"))
    tab = party.open(party.bo)
    tab.click("Rewrite it")
    expect tab.is_visible("Ties go to the earliest step, and a rewrite counts from now.")
    tab.type("Your step", "A duck")
    tab.click("Keep what I wrote")
    party.ann.send(party.propose("A cat"))

    party.ann.send(party.vote_for("A bell"))
    party.bo.send(party.vote_for("A goat"))
    party.cy.send(party.vote_for("A cat"))
    step = copy party.seen_by(party.ann).steps[1]
    expect step.idea.text == "A bell" and step.author == "bo"
  })
}

test "the list of machines says whose move it is" with scenarios, test_tabs {
  play(() => {
    party = writing()
    party.bo.send(party.propose("A bell"))
    expect party.bo.open_tab("/").texts(css(".badge")) == ["Round 1 of 3"]
    expect party.cy.open_tab("/").texts(css(".badge")) == ["Round 1 of 3", "Your move"]
    party.elect(["A cat", "A bell", "A goat"], 1)
    expect party.bo.open_tab("/").texts(css(".badge")) == ["Round 2 of 3", "Your move"]
  })
}

test "running the machine lights its steps in order, and then stops" with scenarios, test_tabs {
  play(() => {
    party = writing()
    party.elect(["A cat", "A bell", "A goat"], 1)
    tab = party.open(party.cy)
    tab.click("Run the machine")
    for text in ["Someone sneezes", "A bell", "A hat serves soup"] {
      expect becomes_true(2s, () => tab.texts(css(".firing p")) == [text])
    }

    wait(2s)
    expect tab.count(css(".firing, .unreached")) == 0
  })
}

test "a half-written step outlasts the others' moves and a reload" with scenarios, test_tabs {
  play(() => {
    party = writing()
    tab = party.open(party.cy)
    tab.type("Your step", "A goat begins to")
    party.bo.send(party.propose("A bell"))
    wait(5s)
    tab.reload()
    expect tab.value("Your step") == "A goat begins to"
    press(tab, "Drop it in the hat")
    expect party.seen_by(party.cy).answers.my_idea?.prop == :goat
  })
}

test "the ballot shows the chosen gap, and the drawing winds to fit the window"
    with scenarios, test_tabs {
  play(() => {
    party = writing()
    party.elect(["A cat", "A bell", "A goat"], 1)
    party.all_doubt(1)
    party.all_write(["A duck", "A boot", "A magnet"])
    tab = party.open(party.cy)
    expect tab.texts(css(".leap .words")) == ["A bell", "A hat serves soup"]
    expect is_drawn_at(tab, 2, row: 1, column: 3)
    tab.resize(390, 800)
    expect is_drawn_at(tab, 1, row: 1, column: 2) and is_drawn_at(tab, 2, row: 2, column: 2)
  })
}

fn is_drawn_at(tab: BrowserTab, position: Int, row: Int, column: Int) -> Bool {
  tab.attribute(css("#step-{position}"), "style") == "grid-area: {row} / {column};"
}
