// Rounds in which friends think of the same step, which is then one choice on the ballot.
import tasks
import test_tabs { BrowserTab, css }
import server/scenarios { TestClient, kill }
import ./account { joined }
import ./game { Person, id_of, soup_hat, started, write_same }
import ./hat { Proposal }
import ./helpers/party { Party, seated, writing }
import ./machine { Idea, NewIdea }
import ./main { play }
import ./moves
import ./scores

// Ann hosts Bob and Cat, and the first round's writing has begun.
fn named_party(round_count: Int = 3) -> Party {
  party =
    seated(joined("ann", "Ann"), joined("bob", "Bob"), joined("cat", "Cat"), soup_hat(round_count))
  party.ann.send(Server.moves.start(party.id))
  party
}

fn Party.seat(self, name: Str) -> TestClient {
  player = joined(name.lower_ascii(), name)
  @admit(player)
  player
}

fn Party.all_vote(self, voters: [TestClient], text: Str) {
  for voter in voters { voter.send(@vote_for(text)) }
}

fn Party.choices(self) -> List<Text> { @open(@ann).texts(css(".ballot .words")).sorted() }
fn Party.points(self) -> List<Text> { @seen_by(@ann).scores.map(it => "{it.name} {it.points}") }

// The last round's results, which the logbook has to repeat.
fn result_lines(tab: BrowserTab) -> List<Text> {
  latest = lines_in(tab, ".latest")
  tab.click("Logbook")
  expect lines_in(tab, ".logbook") == latest
  latest
}

fn lines_in(tab: BrowserTab, card: Str) -> List<Text> {
  (words, credits) = (tab.texts(css("{card} li .words")), tab.texts(css("{card} li small")))
  List.filled_by(words.size, i => "{words[i]}: {credits[i]}")
}

test "matching steps are one choice, and its first author alone scores" with scenarios, test_tabs {
  play(() => {
    party = named_party()
    (ann, bob, cat, dan, eve) =
      (party.ann, party.bo, party.cy, party.seat("Dan"), party.seat("Eve"))
    dan.send(party.propose("A bell rings"))
    for writer in [bob, cat] { writer.send(party.propose("The cat wakes up")) }
    ann.send(party.propose("A kettle boils"))
    eve.send(party.propose("A goat faints"))
    expect party.choices()
      == ["A bell rings", "A goat faints", "A kettle boils", "The cat wakes up"]

    for author in [bob, cat] {
      expect party.open(author).texts(css(".ballot button:disabled .words")) == ["The cat wakes up"]
      expect author.send(party.vote_for("The cat wakes up")) fails e
        and e.message == "You can't vote for your own step."
    }

    party.all_vote([bob, cat], "A bell rings")
    party.all_vote([ann, dan, eve], "The cat wakes up")
    step = copy party.seen_by(ann).steps[1]
    expect step.idea.text == "The cat wakes up" and step.author == "Bob"
    expect party.points() == ["Bob 3", "Ann 0", "Cat 0", "Dan 0", "Eve 0"]
    expect result_lines(party.open(cat)) == [
      "The cat wakes up: by Bob, also written by Cat, 3 votes",
      "A bell rings: by Dan, 2 votes",
      "A kettle boils: by Ann, 0 votes",
      "A goat faints: by Eve, 0 votes",
    ]
  })
}

test "the machine gets the earliest step's own words and picture" with scenarios, test_tabs {
  play(() => {
    party = named_party()
    (ann, bob, cat, dan) = (party.ann, party.bo, party.cy, party.seat("Dan"))
    ideas = [
      NewIdea { text: "A goat faints", prop: :goat },
      NewIdea { text: "a  GOAT faints. ", prop: :bell },
    ]
    (anns, bobs) = each((ideas[0], ideas[1]), (ideas[1], ideas[0]))
    ann.send(Server.moves.propose(party.id, 1, anns))
    bob.send(Server.moves.propose(party.id, 1, bobs))
    cat.send(party.propose("A goat faints!"))
    dan.send(party.propose("A goat fainted"))
    expect party.choices() == ["A goat fainted", "A goat faints", "A goat faints!"]
    expect party.seen_by(dan).answers.ballot.any(choice => choice.idea == ideas[0].accepted())

    party.all_vote([ann, bob], "A goat fainted")
    party.all_vote([cat, dan], "A goat faints")
    shown = party.seen_by(ann)
    expect shown.steps[1].idea == anns.accepted() and shown.steps[1].author == "Ann"
    expect shown.reports[0].verdicts[0].idea == anns.accepted()
  })
}

test "in a tie, a choice counts from its earliest step, and a rewritten step from its rewrite"
    with scenarios, test_tabs {
  play(() => {
    party = named_party()
    (ann, bob, cat, dan) = (party.ann, party.bo, party.cy, party.seat("Dan"))
    bob.send(party.propose("A kettle boils"))
    ann.send(party.propose("A bell rings"))
    cat.send(party.propose("A kettle boils"))
    is_rewritten = each(false, true)
    if is_rewritten {
      for text in ["A dog barks", "A kettle boils"] { bob.send(party.propose(text)) }
    }

    dan.send(party.propose("A goat faints"))
    party.all_vote([bob, cat], "A bell rings")
    party.all_vote([ann, dan], "A kettle boils")

    tab = party.open(dan)
    expect tab.is_visible("It was a tie, so the earliest step won.")
    (bell, goat) = ("A bell rings: by Ann, 2 votes", "A goat faints: by Dan, 0 votes")
    if is_rewritten {
      expect party.points() == ["Ann 3", "Bob 0", "Cat 0", "Dan 0"]
      expect result_lines(tab)
        == [bell, "A kettle boils: by Cat, also written by Bob, 2 votes", goat]
    } else {
      expect party.points() == ["Bob 3", "Ann 0", "Cat 0", "Dan 0"]
      expect result_lines(tab)
        == ["A kettle boils: by Bob, also written by Cat, 2 votes", bell, goat]
    }
  })
}

test "steps are compared as they stand when the hat closes" with scenarios, test_tabs {
  play(() => {
    party = named_party()
    (ann, bob, cat) = (party.ann, party.bo, party.cy)
    for writer in [bob, cat] { writer.send(party.propose("A bell rings")) }
    expect party.open(ann).is_visible("2 steps are in the hat, with 3 playing.")
    cat.send(party.propose("A dog barks"))
    ann.send(party.propose("A goat faints"))
    expect party.choices() == ["A bell rings", "A dog barks", "A goat faints"]

    party.all_vote([ann, cat], "A bell rings")
    party.all_vote([bob], "A dog barks")
    expect result_lines(party.open(ann)) == [
      "A bell rings: by Bob, 2 votes",
      "A dog barks: by Cat, 1 vote",
      "A goat faints: by Ann, 0 votes",
    ]
  })
}

test "if every step matches, the earliest wins without a vote, and can be written again later"
    with scenarios, test_tabs {
  play(() => {
    party = named_party(2)
    (ann, bob, cat) = (party.ann, party.bo, party.cy)
    for writer in [cat, ann, bob] { writer.send(party.propose("A bell rings")) }
    expect party.seen_by(ann).steps[1].author == "Cat"
    tab = party.open(ann)
    expect tab.is_visible("Every step in the hat matched, so the earliest won without a vote.")
    expect not tab.screen().contains("the only step")
    expect result_lines(tab) == ["A bell rings: by Cat, also written by Ann and Bob, 0 votes"]

    party.all_doubt(0)
    expect party.points() == ["Cat 2", "Ann 0", "Bob 0"]
    party.all_write(["A bell rings", "A dog barks", "A goat faints"])
    expect party.choices() == ["A bell rings", "A dog barks", "A goat faints"]
  })
}

test "if every step matches, the earliest wins without a vote, however the hat closes" {
  var game = started()
  write_same(edit game, ["cy", "bo"], "A bell")
  is_cut_short = each(false, true)
  if is_cut_short {
    game.move_on("ann", game.turn(), Moment.epoch())
  } else {
    write_same(edit game, ["ann"], "a bell.")
  }

  expect game.stage is :doubting
  expect game.machine.steps[1].idea.text == "A bell" and game.machine.steps[1].author == "cy"
  expect game.repairs[0].entries.map(entry => entry.also_by.join(" "))
    == [if is_cut_short { "bo" } else { "bo ann" }]
}

test "a choice keeps its votes over a restart, and wins for a first author who has left"
    with scenarios, test_tabs {
  play(() => {
    var party = named_party()
    (ann, bob, cat, dan) = (party.ann, party.bo, party.cy, party.seat("Dan"))
    party.watcher = dan
    bob.send(party.propose("A bell rings"))
    party.leave(bob)

    cat.send(party.propose("A bell rings"))
    ann.send(party.propose("A kettle boils"))
    dan.send(party.propose("A goat faints"))
    expect party.choices() == ["A bell rings", "A goat faints", "A kettle boils"]

    party.all_vote([ann, dan], "A bell rings")
    kill()
    scenarios.start([])
    expect cat.send(party.vote_for("A bell rings")) fails e and e.kind is :forbidden
    party.all_vote([cat], "A kettle boils")
    expect party.points() == ["Bob 3", "Ann 0", "Cat 0", "Dan 0"]
    expect result_lines(party.open(ann))[0] == "A bell rings: by Bob, also written by Cat, 2 votes"
  })
}

test "Turkish steps that differ only in case are one choice" with scenarios, test_tabs {
  play(() => {
    party = named_party()
    (ann, bob, cat, dan, eve) =
      (party.ann, party.bo, party.cy, party.seat("Dan"), party.seat("Eve"))
    party.all_write(["Zil çalar", "İnek bayılır", "inek bayılır"])
    dan.send(party.propose("Kedi uyanır"))
    eve.send(party.propose("Su kaynar"))
    expect party.choices() == ["Kedi uyanır", "Su kaynar", "Zil çalar", "inek bayılır"]

    for author in [bob, cat] {
      expect author.send(party.vote_for("inek bayılır")) fails e
        and e.message == "You can't vote for your own step."
    }

    party.all_vote([bob, cat], "Zil çalar")
    party.all_vote([ann, dan, eve], "inek bayılır")
    expect party.seen_by(ann).steps[1].idea.text == "İnek bayılır"
    expect result_lines(party.open(ann))[..2]
      == ["İnek bayılır: by Bob, also written by Cat, 3 votes", "Zil çalar: by Ann, 2 votes"]
  })
}

test "curly quotes, an ellipsis and invisible characters don't make another choice"
    with scenarios, test_tabs {
  (anns, bobs, choice_count) = each(
    ("Işık yanar", "ışık yanar", 2),
    (`The cat's "ding"`, "the cat’s “ding”", 2),
    ("A bell rings", "A bell rings…", 2),
    ("A bell rings", "A be\u{200b}ll rings", 2),
    ("A bell rings", "A be\u{ad}ll rings", 2),
    ("The cat's tail", "The cats tail", 3),
    ("Un río", "Un rio", 3),
  )
  play(() => {
    party = named_party()
    party.all_write([anns, bobs, "A kettle boils"])
    expect party.seen_by(party.cy).answers.ballot.size == choice_count
  })
}

test "when everyone sends the same step at once, it's put in just once, with all of their names"
    with scenarios {
  play(() => {
    party = writing()
    (writers, step) = ([party.ann, party.bo, party.cy], party.propose("A goat"))
    _ = simulate(only: [], () => tasks.map_index(3, i => writers[i].post_call(step)))
    shown = party.seen_by(party.ann)
    [only] = shown.reports[0].verdicts else panic("there's one result")
    expect shown.steps.size == 3 and shown.steps[1].author == only.author
    expect ([only.author] + only.also_by).sorted() == ["ann", "bo", "cy"]
  })
}

// ## Drawn rounds, beside a plain record that knows which steps match from how it made them

type Theme = Int where 0 <= it < 5
type Spelling = Int where 0 <= it < 7

// Two drafts match if they have the same theme.
data Draft { person: Person, theme: Theme, spelling: Spelling, is_bell: Bool }

fn Draft.idea(self) -> Idea {
  words = ["A goat", "A goat!", "A goat. A bell", "A bell", "A bell's ring"][@theme]
  text = [
    words,
    words.upper_ascii(),
    " {words.replace(" ", "  ")}",
    "{words}. .",
    "{words.replace("'", "’")}…",
    words.replace("i", "İ"),
    words.replace(" ", "\u{200b} \u{0}"),
  ][@spelling]
  Idea { text, prop: if @is_bell { :bell } else { :goat } }
}

test "a round's ballot, results and points follow from its steps and votes" (
  drafts: [Draft; 7],
  ids: [u8; 7],
  picks: [u8; 5],
  theme_count: Theme,
) {
  var game = started(1), in_hat = List<Draft>()
  for player in ["di", "eve", "never writes"] { game.join(player) }
  for i, drawn in drafts {
    draft = Draft { ..drawn, theme: drawn.theme % (theme_count + 1) }
    game.propose(1, Proposal {
      id: "{ids[i]}-{i}",
      author: id_of(draft.person),
      idea: draft.idea(),
    })

    if in_hat.any(it => it.person == draft.person and it.idea() == draft.idea()) { continue }
    in_hat.retain(other => other.person != draft.person)
    in_hat.push(draft)
  }

  game.move_on("ann", game.turn(), game.due)
  var groups = List<List<Draft>>()
  for draft in in_hat {
    group = in_hat.filter(other => other.theme == draft.theme)
    if not groups.has(group) { groups.push(group) }
  }

  expect (game.stage is :judging) == (groups.size > 1)
  var votes = List.filled(groups.size, 0)
  if groups.size > 1 {
    for person in 0..5 {
      ballot = game.hat.ballot(id_of(person))
      expect ballot.size == groups.size
      var allowed = List<(Int, Text)>()
      for i, group in groups {
        [choice] = ballot.filter(it => group.any(draft => draft.idea() == it.idea))
          else panic("a group is listed once")
        expect choice.is_mine == group.any(draft => draft.person == person)
        if choice.is_mine {
          expect game.vote(id_of(person), 1, choice.id) fails _
        } else {
          allowed.push((i, choice.id))
        }
      }

      (chosen, id) = allowed[picks[person] % allowed.size]
      game.vote(id_of(person), 1, id)
      votes[chosen] += 1
    }

    game.move_on("ann", game.turn(), game.due)
  }

  entries = copy game.repairs[0].entries
  expect entries.size == groups.size
  for i, entry in entries {
    expect [entry.author] + entry.also_by == groups[i].map(draft => id_of(draft.person))
    expect entry.idea == groups[i][0].idea() and entry.votes == votes[i]
  }

  winner = copy groups[votes.find(votes.max() else never) else never][0]
  expect game.machine.steps[1].idea == winner.idea()
  for standing in scores.standings(game) {
    expect standing.score.points
      == if standing.score.player == id_of(winner.person) { 3 } else { 0 }
  }
}
