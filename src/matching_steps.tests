// Rounds in which friends think of the same step.
import test_tabs { BrowserTab, css }
import server/scenarios { TestClient, kill }
import ./account { joined }
import ./game { soup_hat }
import ./helpers/party { Party, seated }
import ./machine { NewIdea }
import ./main { play }
import ./moves

with scenarios, test_tabs

// Ann hosts Bob and Cat, and the first round's writing has begun.
fn started(round_count: Int = 3) -> Party {
  party =
    seated(joined("ann", "Ann"), joined("bob", "Bob"), joined("cat", "Cat"), soup_hat(round_count))
  party.ann.send(Server.moves.start(party.id))
  party
}

fn Party.seat(self, name: Str) -> TestClient {
  player = joined(name.lower_ascii(), name)
  @admit(player)
  player
}

fn Party.all_vote(self, voters: [TestClient], text: Str) {
  for voter in voters { voter.send(@vote_for(text)) }
}

fn Party.choices(self) -> List<Text> { @open(@ann).texts(css(".ballot .words")).sorted() }
fn Party.points(self) -> List<Text> { @seen_by(@ann).scores.map(it => "{it.name} {it.points}") }

// The last round's results, which the logbook has to repeat.
fn result_lines(tab: BrowserTab) -> List<Text> {
  latest = lines_in(tab, ".latest")
  tab.click("Logbook")
  expect lines_in(tab, ".logbook") == latest
  latest
}

fn lines_in(tab: BrowserTab, card: Str) -> List<Text> {
  (words, credits) = (tab.texts(css("{card} li .words")), tab.texts(css("{card} li small")))
  List.filled_by(words.size, i => "{words[i]}: {credits[i]}")
}

test "matching steps are one choice, and its first author alone scores" {
  play(() => {
    party = started()
    (ann, bob, cat, dan, eve) =
      (party.ann, party.bo, party.cy, party.seat("Dan"), party.seat("Eve"))
    dan.send(party.propose("A bell rings"))
    for writer in [bob, cat] { writer.send(party.propose("The cat wakes up")) }
    ann.send(party.propose("A kettle boils"))
    eve.send(party.propose("A goat faints"))
    expect party.choices()
      == ["A bell rings", "A goat faints", "A kettle boils", "The cat wakes up"]

    for author in [bob, cat] {
      expect party.open(author).texts(css(".ballot button:disabled .words")) == ["The cat wakes up"]
      expect author.send(party.vote_for("The cat wakes up")) fails e
        and e.message == "You can't vote for your own step."
    }

    party.all_vote([bob, cat], "A bell rings")
    party.all_vote([ann, dan, eve], "The cat wakes up")
    step = copy party.seen_by(ann).steps[1]
    expect step.idea.text == "The cat wakes up" and step.author == "Bob"
    expect party.points() == ["Bob 3", "Ann 0", "Cat 0", "Dan 0", "Eve 0"]
    expect result_lines(party.open(cat)) == [
      "The cat wakes up: by Bob, also written by Cat, 3 votes",
      "A bell rings: by Dan, 2 votes",
      "A kettle boils: by Ann, 0 votes",
      "A goat faints: by Eve, 0 votes",
    ]
  })
}

test "the machine gets the earliest step's own words and picture" {
  play(() => {
    party = started()
    (ann, bob, cat, dan) = (party.ann, party.bo, party.cy, party.seat("Dan"))
    ideas = [
      NewIdea { text: "A goat faints", prop: :goat },
      NewIdea { text: "a  GOAT faints. ", prop: :bell },
    ]
    (anns, bobs) = each((ideas[0], ideas[1]), (ideas[1], ideas[0]))
    ann.send(Server.moves.propose(party.id, 1, anns))
    bob.send(Server.moves.propose(party.id, 1, bobs))
    cat.send(party.propose("A goat faints!"))
    dan.send(party.propose("A goat fainted"))
    expect party.choices() == ["A goat fainted", "A goat faints", "A goat faints!"]
    expect party.seen_by(dan).answers.ballot.any(choice => choice.idea == ideas[0].accepted())

    party.all_vote([ann, bob], "A goat fainted")
    party.all_vote([cat, dan], "A goat faints")
    shown = party.seen_by(ann)
    expect shown.steps[1].idea == anns.accepted() and shown.steps[1].author == "Ann"
    expect shown.reports[0].verdicts[0].idea == anns.accepted()
  })
}

test "in a tie, a choice counts from its earliest step, and a rewritten step from its rewrite" {
  play(() => {
    party = started()
    (ann, bob, cat, dan) = (party.ann, party.bo, party.cy, party.seat("Dan"))
    bob.send(party.propose("A kettle boils"))
    ann.send(party.propose("A bell rings"))
    cat.send(party.propose("A kettle boils"))
    is_rewritten = each(false, true)
    if is_rewritten {
      for text in ["A dog barks", "A kettle boils"] { bob.send(party.propose(text)) }
    }

    dan.send(party.propose("A goat faints"))
    party.all_vote([bob, cat], "A bell rings")
    party.all_vote([ann, dan], "A kettle boils")

    tab = party.open(dan)
    expect tab.is_visible("It was a tie, so the earliest step won.")
    (bell, goat) = ("A bell rings: by Ann, 2 votes", "A goat faints: by Dan, 0 votes")
    if is_rewritten {
      expect party.points() == ["Ann 3", "Bob 0", "Cat 0", "Dan 0"]
      expect result_lines(tab)
        == [bell, "A kettle boils: by Cat, also written by Bob, 2 votes", goat]
    } else {
      expect party.points() == ["Bob 3", "Ann 0", "Cat 0", "Dan 0"]
      expect result_lines(tab)
        == ["A kettle boils: by Bob, also written by Cat, 2 votes", bell, goat]
    }
  })
}

test "steps are compared as they stand when the hat closes" {
  play(() => {
    party = started()
    (ann, bob, cat) = (party.ann, party.bo, party.cy)
    for writer in [bob, cat] { writer.send(party.propose("A bell rings")) }
    expect party.open(ann).is_visible("2 steps are in the hat, with 3 playing.")
    cat.send(party.propose("A dog barks"))
    ann.send(party.propose("A goat faints"))
    expect party.choices() == ["A bell rings", "A dog barks", "A goat faints"]

    party.all_vote([ann, cat], "A bell rings")
    party.all_vote([bob], "A dog barks")
    expect result_lines(party.open(ann)) == [
      "A bell rings: by Bob, 2 votes",
      "A dog barks: by Cat, 1 vote",
      "A goat faints: by Ann, 0 votes",
    ]
  })
}

test "if every step matches, the earliest wins without a vote, and can be written again later" {
  play(() => {
    party = started(2)
    (ann, bob, cat) = (party.ann, party.bo, party.cy)
    for writer in [cat, ann, bob] { writer.send(party.propose("A bell rings")) }
    expect party.seen_by(ann).steps[1].author == "Cat"
    tab = party.open(ann)
    expect tab.is_visible("Every step in the hat matched, so the earliest won without a vote.")
    expect not tab.screen().contains("the only step")
    expect result_lines(tab) == ["A bell rings: by Cat, also written by Ann and Bob, 0 votes"]

    party.all_doubt(0)
    expect party.points() == ["Cat 2", "Ann 0", "Bob 0"]
    party.all_write(["A bell rings", "A dog barks", "A goat faints"])
    expect party.choices() == ["A bell rings", "A dog barks", "A goat faints"]
  })
}

test "a choice keeps its votes over a restart, and wins for a first author who has left" {
  play(() => {
    var party = started()
    (ann, bob, cat, dan) = (party.ann, party.bo, party.cy, party.seat("Dan"))
    party.watcher = dan
    bob.send(party.propose("A bell rings"))
    party.leave(bob)

    cat.send(party.propose("A bell rings"))
    ann.send(party.propose("A kettle boils"))
    dan.send(party.propose("A goat faints"))
    expect party.choices() == ["A bell rings", "A goat faints", "A kettle boils"]

    party.all_vote([ann, dan], "A bell rings")
    kill()
    scenarios.start([])
    expect cat.send(party.vote_for("A bell rings")) fails e and e.kind is :forbidden
    party.all_vote([cat], "A kettle boils")
    expect party.points() == ["Bob 3", "Ann 0", "Cat 0", "Dan 0"]
    expect result_lines(party.open(ann))[0] == "A bell rings: by Bob, also written by Cat, 2 votes"
  })
}

test "Turkish steps that differ only in case are one choice" {
  play(() => {
    party = started()
    (ann, bob, cat, dan, eve) =
      (party.ann, party.bo, party.cy, party.seat("Dan"), party.seat("Eve"))
    party.all_write(["Zil çalar", "İnek bayılır", "inek bayılır"])
    dan.send(party.propose("Kedi uyanır"))
    eve.send(party.propose("Su kaynar"))
    expect party.choices() == ["Kedi uyanır", "Su kaynar", "Zil çalar", "inek bayılır"]

    for author in [bob, cat] {
      expect author.send(party.vote_for("inek bayılır")) fails e
        and e.message == "You can't vote for your own step."
    }

    party.all_vote([bob, cat], "Zil çalar")
    party.all_vote([ann, dan, eve], "inek bayılır")
    expect party.seen_by(ann).steps[1].idea.text == "İnek bayılır"
    expect result_lines(party.open(ann))[..2]
      == ["İnek bayılır: by Bob, also written by Cat, 3 votes", "Zil çalar: by Ann, 2 votes"]
  })
}

test "curly quotes, an ellipsis and invisible characters don't make another choice" {
  (anns, bobs, choice_count) = each(
    ("Işık yanar", "ışık yanar", 2),
    (`The cat's "ding"`, "the cat’s “ding”", 2),
    ("A bell rings", "A bell rings…", 2),
    ("A bell rings", "A be\u{200b}ll rings", 2),
    ("A bell rings", "A be\u{ad}ll rings", 2),
    ("The cat's tail", "The cats tail", 3),
    ("Un río", "Un rio", 3),
  )
  play(() => {
    party = started()
    party.all_write([anns, bobs, "A kettle boils"])
    expect party.seen_by(party.cy).answers.ballot.size == choice_count
  })
}
