// The drawing, where there's least room for it.
import test_tabs { BoundingBox, BrowserTab, css }
import server/scenarios { TestClient, wait }
import ../share/limits { NewStepText, NewTitle }
import ./account { joined }
import ./game { Plan, soup_hat }
import ./helpers/party { Party, seated, writing }
import ./machine { NewIdea }
import ./main { play }
import ./moves

with scenarios, test_tabs

fn long_step(start: Str) -> NewStepText {
  text = "{start} {"wobbles wildly, and somehow Mr Mumbles jumps. ".repeat(3)}".first_bytes(120)
  NewStepText.of(text) else panic("that's 120 characters")
}

// Twelve are voting on the gaps in round 7, and they all wrote in round 6. Bo wins every round.
fn crowded(title: NewTitle, names: fn(Int) -> Text) -> Party {
  players = List.filled_by(12, seat => joined("player{seat}", names(seat)))
  plan = Plan {
    ..soup_hat(8),
    title,
    first: NewIdea { text: long_step("A sneeze"), prop: :sneeze },
    last: NewIdea { text: long_step("A hat"), prop: :hat },
  }

  party = seated(players[0], players[1], players[2], plan)
  for player in players[3..] { party.admit(player) }
  party.ann.send(Server.moves.start(party.id))
  for round in 1..=6 {
    if round > 1 {
      for player in players { player.send(Server.moves.doubt(party.id, round, 0)) }
    }

    for seat, player in players { player.send(party.propose(long_step("A goat {seat}"))) }
    vote = party.vote_for(long_step("A goat 1"))
    party.bo.send(party.vote_for(long_step("A goat 0")))
    for player in players[..1] + players[2..] { player.send(vote) }
    wait(1s)
  }

  party
}

const friends: [Str] = [
  "Ann", "Bob", "Cat", "Dimitri", "Evangeline", "Francesca", "Gus", "Hal", "Isabella", "Jonathan",
  "Kwame", "Lakshmi",
]

fn friendly() -> Party { crowded("The Soup Hat Machine", seat => friends[seat]) }

fn Party.open_at(self, player: TestClient, width: Int) -> BrowserTab {
  tab = @open(player)
  tab.resize(width, 800)
  tab.reload()
  tab
}

// Which way the arrow on a gap points, by the line that's drawn for its head.
fn arrow(tab: BrowserTab, gap: Int) -> Text {
  heads = [("right", "M12 5l7 7-7 7"), ("left", "M12 19l-7-7 7-7"), ("down", "M19 12l-7 7-7-7")]
  drawn = heads.filter(head => tab.count(css("#step-{gap} .direction path[d*='{head.1}']")) == 1)
  drawn.map(head => head.0).join(" and ")
}

test "each gap's arrow points to the next step" {
  play(() => {
    party = friendly()
    tab = party.open_at(party.ann, each(390, 1280))
    steps = tab.bounding_boxes(css(".porthole"))
    expect steps.size == 8 and tab.bounding_boxes(css(".direction")).size == 7
    for gap in 0..7 {
      (here, next) = (steps[gap], steps[gap + 1])
      way = if next.y > here.y { "down" } else if next.x > here.x { "right" } else { "left" }
      expect arrow(tab, gap) == way
    }
  })
}

fn expect_buttons_clear(tab: BrowserTab) {
  parts = tab.bounding_boxes(css(".gadget, .direction, .tag, .porthole, .step-number"))
  buttons = tab.bounding_boxes(css(".doubt"))
  for button in buttons {
    expect not parts.any(part => part.overlaps(button))
    expect buttons.count(other => other.overlaps(button)) == 1
  }

  expect not tab.overflows_horizontally(css("html"))
}

test "no Doubt button covers a linkage, a caption or a step" {
  set_time_limit(2m)
  play(() => {
    party = friendly()
    party.ann.send(party.doubt(1))
    party.bo.send(party.doubt(2))
    for tab in [party.open(party.ann), party.open(party.bo)] {
      for width in [320, 390, 640, 1000, 1280, 1600] {
        tab.resize(width, 800)
        expect_buttons_clear(tab)
      }
    }
  })
}

test "nor does one cover a long caption that's in a row with a short one" {
  play(() => {
    party = writing(4)
    party.elect([long_step("A cat"), "A bell", "A goat"], 0)
    for gap in [1, 2] {
      party.all_doubt(gap)
      party.elect([long_step("A cat"), "A bell", "A goat"], gap - 1)
    }

    expect_buttons_clear(party.open_at(party.ann, each(390, 1280)))
  })
}

fn is_in_view(box: BoundingBox) -> Bool { box.y >= 0.0 and box.y + box.height <= 800.0 }

test "on a phone, the last winner and the first Doubt button are in view, and the results open" {
  play(() => {
    party = if each(true, false) {
      friendly()
    } else {
      crowded(
        "The Most Magnificent Machine for Spooning Soup, Mark Twelve!",
        seat => "{friends[seat]} Montgomery-Wolfeschlegelstein the Younger",
      )
    }

    // With two votes in, the host's card has her own and a button to stop waiting.
    if each(false, true) {
      for voter in [party.ann, party.bo] { voter.send(party.doubt(3)) }
    }

    tab = party.open_at(party.ann, 390)
    expect tab.texts(css(".latest h2"))[0].starts_with("Round 6 goes to Bob")
    expect is_in_view(tab.bounding_box(css("h1")))
    expect is_in_view(tab.bounding_box(css(".latest h2")))
    expect is_in_view(tab.bounding_box("Doubt the leap from 1 to 2"))

    expect tab.texts(css(".latest .words")).is_empty()
    tab.click("Show results")
    expect tab.texts(css(".latest .words")).map(text => text.size).count(size => size >= 119) == 12
    tab.click("Hide results")
    tab.resize(1280, 800)
    expect tab.texts(css(".latest .words")).size == 12 and not tab.is_visible("Show results")
  })
}
