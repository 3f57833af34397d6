// Plays drawn rounds beside a plain record of the steps, which knows the ones that match from how
// it made them.
import ./game { Person, id_of, started }
import ./hat { Proposal }
import ./machine { Idea }
import ./scores

type Theme = Int where 0 <= it < 5
type Spelling = Int where 0 <= it < 7

// Two drafts match if they have the same theme.
data Draft { person: Person, theme: Theme, spelling: Spelling, is_bell: Bool }

fn Draft.idea(self) -> Idea {
  words = ["A goat", "A goat!", "A goat. A bell", "A bell", "A bell's ring"][@theme]
  text = [
    words,
    words.upper_ascii(),
    " {words.replace(" ", "  ")}",
    "{words}. .",
    "{words.replace("'", "’")}…",
    words.replace("i", "İ"),
    words.replace(" ", "\u{200b} \u{0}"),
  ][@spelling]
  Idea { text, prop: if @is_bell { :bell } else { :goat } }
}

test "a round's ballot, results and points follow from its steps and votes" (
  drafts: [Draft; 7],
  ids: [u8; 7],
  picks: [u8; 5],
  theme_count: Theme,
) {
  var game = started(1), in_hat = List<Draft>()
  for player in ["di", "eve", "never writes"] { game.join(player) }
  for i, drawn in drafts {
    draft = Draft { ..drawn, theme: drawn.theme % (theme_count + 1) }
    game.propose(1, Proposal {
      id: "{ids[i]}-{i}",
      author: id_of(draft.person),
      idea: draft.idea(),
    })

    if in_hat.any(it => it.person == draft.person and it.idea() == draft.idea()) { continue }
    in_hat.retain(other => other.person != draft.person)
    in_hat.push(draft)
  }

  game.move_on("ann", game.turn(), game.due)
  var groups = List<List<Draft>>()
  for draft in in_hat {
    group = in_hat.filter(other => other.theme == draft.theme)
    if not groups.has(group) { groups.push(group) }
  }

  expect (game.stage is :judging) == (groups.size > 1)
  var votes = List.filled(groups.size, 0)
  if groups.size > 1 {
    for person in 0..5 {
      ballot = game.hat.ballot(id_of(person))
      expect ballot.size == groups.size
      var allowed = List<(Int, Text)>()
      for i, group in groups {
        [choice] = ballot.filter(it => group.any(draft => draft.idea() == it.idea))
          else panic("a group is listed once")
        expect choice.is_mine == group.any(draft => draft.person == person)
        if choice.is_mine {
          expect game.vote(id_of(person), 1, choice.id) fails _
        } else {
          allowed.push((i, choice.id))
        }
      }

      (chosen, id) = allowed[picks[person] % allowed.size]
      game.vote(id_of(person), 1, id)
      votes[chosen] += 1
    }

    game.move_on("ann", game.turn(), game.due)
  }

  entries = copy game.repairs[0].entries
  expect entries.size == groups.size
  for i, entry in entries {
    expect [entry.author] + entry.also_by == groups[i].map(draft => id_of(draft.person))
    expect entry.idea == groups[i][0].idea() and entry.votes == votes[i]
  }

  winner = copy groups[votes.find(votes.max() else never) else never][0]
  expect game.machine.steps[1].idea == winner.idea()
  for standing in scores.standings(game) {
    expect standing.score.points
      == if standing.score.player == id_of(winner.person) { 3 } else { 0 }
  }
}
