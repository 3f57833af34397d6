import test_tabs { BrowserTab, css }
import server/scenarios { wait }
import ./game { open_ballot_as_before, started, write, write_same }
import ./helpers/party { writing }
import ./main { play }

with scenarios

fn score_lines(tab: BrowserTab) -> List<Text> {
  cells = tab.texts(css(".scores tbody tr > *"))
  List.filled_by(cells.size / 4, row => cells[4 * row..4 * row + 4].join(" | "))
}

test "the scores and the logbook tell the story of a whole game" with test_tabs {
  play(() => {
    party = writing()
    tab = party.open(party.ann)
    party.elect(["A cat", "A bell", "A goat"], 2)
    party.all_doubt(1)
    party.elect(["A duck", "A boot", "A magnet"], 1)
    party.ann.send(party.doubt(0))
    for player in [party.bo, party.cy] { player.send(party.doubt(1)) }
    wait(3s)
    expect tab.is_visible("🔧 Picked by 2 votes, this repair cost cy and bo a point each.")
    expect tab.count(css(".latest")) == 0
    expect score_lines(tab) == ["1. bo | 1 | 1 | 2", "2. cy | 1 | 2 | 1", "3. ann | 0 | 0 | 0"]

    party.elect(["An egg", "A sock", "A ghost"], 2)
    wait(3s)
    expect score_lines(tab) == ["1. cy | 2 | 2 | 4", "2. bo | 1 | 1 | 2", "3. ann | 0 | 0 | 0"]
    expect tab.texts(css(".champion > *")) == ["🏆", "cy", "Chief inventor, with 4 points"]
    expect tab.is_visible("Round 3 goes to cy") and not tab.screen().contains("It was a tie")
    expect tab.texts(css(".latest .words")) == ["A ghost", "An egg", "A sock"]
    expect tab.texts(css(".latest small")) == ["by cy, 2 votes", "by ann, 1 vote", "by bo, 0 votes"]

    tab.click("Logbook")
    expect tab.texts(css(".logbook .winner .words")) == ["A ghost", "A boot", "A goat"]
    expect tab.texts(css(".logbook hgroup p")) == [
      "Between “A goat” and “A boot”",
      "Between “A goat” and “A hat serves soup”",
      "Between “Someone sneezes” and “A hat serves soup”",
    ]
  })
}

test "a tie is explained" with test_tabs {
  play(() => {
    party = writing()
    party.all_write(["A cat", "A bell", "A goat"])
    party.ann.send(party.vote_for("A bell"))
    party.bo.send(party.vote_for("A goat"))
    party.cy.send(party.vote_for("A cat"))
    tab = party.open(party.bo)
    expect tab.is_visible("Round 1 goes to ann")
    expect tab.is_visible("It was a tie, so the earliest step won.")
  })
}

test "a round that closed with matching steps apart keeps its results and scores" {
  var db = State {}, game = started()
  for name in ["ann", "bo", "cy", "di"] { db.player_names.put(("1", name), name) }
  game.join("di")
  write_same(edit game, ["bo", "cy"], "A bell rings")
  write(edit game, ["ann"])
  open_ballot_as_before(edit game)
  for (voter, id) in [("ann", "bo"), ("bo", "ann"), ("cy", "ann"), ("di", "cy")] {
    game.vote(voter, 1, id)
  }

  verdicts = copy reports(db, "1", game)[0].verdicts
  expect verdicts.map(it => "{it.idea.text}, {it.author}, {it.votes}")
    == ["ann 1, ann, 2", "A bell rings, bo, 1", "A bell rings, cy, 1"]
  expect verdicts.all(it => it.also_by.is_empty())
  expect score_rows(db, "1", game).map(it => "{it.name} {it.points}")
    == ["ann 3", "bo 0", "cy 0", "di 0"]
}

test "players with equal points share the title" with test_tabs {
  play(() => {
    party = writing(4)
    party.elect(["A cat", "A bell", "A goat"], 0)
    for (gap, winner) in [(0, 0), (0, 1), (3, 2)] {
      party.all_doubt(gap)
      party.elect(["A duck", "A boot", "A magnet"], winner)
    }

    expect party.open(party.bo).texts(css(".champion > *"))
      == ["🏆", "ann, bo and cy", "Joint chief inventors, with 3 points"]
  })
}
