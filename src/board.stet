// What a player sees of a game.
import server/backend { Now, User }
import ./access
import ./game { Game, Stage }
import ./hat { Choice }
import ./machine { Idea, Step }
import ./naming { name_in }
import ./results { RoundReport, ScoreRow }
import ./state { State }

// `author` is a name. The first and last events have none, and their round is 0.
pub data ShownStep { idea: Idea, author: Text?, round: Int }

// How the open stage is going. It has the viewer's own answers, and nobody else's.
pub data Answers {
  count: Int = 0,
  awaited: List<Text> = [],  // the names of those who have yet to vote
  leaver_count: Int = 0,     // how many have left during the writing
  my_doubt: Int? = none,
  my_idea: Idea? = none,
  ballot: List<Choice> = [],
}

pub data Player { key id: Text, name: Text, is_guest: Bool }

pub data Board {
  id: Text,
  title: Text,
  code: Text,
  stage: Stage,
  round: Int,
  round_count: Int,
  steps: List<ShownStep>,
  open_gap: Int?,         // the gap that the next step will go in, if that's settled
  players: List<Player>,  // The first is the host.
  is_host: Bool,
  waiting: List<Player>,  // Those who have asked to join, oldest first. Only the host is told.
  answers: Answers,
  due: Moment,
  is_overdue: Bool,
  may_move_on: Bool,
  scores: List<ScoreRow>,
  reports: List<RoundReport>,
}

export query show(user: User, now: Now, db: State, id: Text) -> Board {
  as_seen_by(db, id, access.game(db, user, id), user.id, now)
}

pub fn as_seen_by(db: State, id: Str, game: Game, viewer: Str, now: Moment) -> Board {
  Board {
    id,
    title: game.title,
    code: game.code,
    stage: game.stage,
    round: game.round(),
    round_count: game.round_count,
    steps: game.machine.steps.map(step => shown_step(db, id, step)),
    open_gap: match game.stage {
      :gathering => 0
      :writing | :judging => game.repairs.last()?.gap
      :doubting | :finished => none
    },
    players: game.players.map(player => shown_player(db, id, player)),
    is_host: game.is_host(viewer),
    waiting: access.waiting_guests(db, id, game, viewer).map(it => shown_player(db, id, it)),
    answers: answers(db, id, game, viewer),
    due: game.due,
    is_overdue: now >= game.due,
    may_move_on: game.why_wait(viewer, now) is none,
    scores: results.score_rows(db, id, game),
    reports: results.reports(db, id, game),
  }
}

fn answers(db: State, id: Str, game: Game, viewer: Str) -> Answers {
  // Watching the proposals arrive, or who has yet to write, would give away their authors.
  claim if game.stage is :writing { result.ballot.is_empty() and result.awaited.is_empty() }

  count = game.answer_count()
  awaited = game.players.filter(it => game.is_waiting_for(it)).map(it => name_in(db, id, it))
  match game.stage {
    :doubting => Answers { count, awaited, my_doubt: game.doubt_by(viewer) }
    :writing => Answers {
      count,
      leaver_count: game.leavers.size,
      my_idea: game.hat.idea_by(viewer),
    }
    :judging => Answers { count, awaited, ballot: game.hat.ballot(viewer) }
    :gathering | :finished => Answers {}
  }
}

fn shown_player(db: State, id: Str, person: Str) -> Player {
  Player { id: person, name: name_in(db, id, person), is_guest: db.is_guest(person) }
}

fn shown_step(db: State, id: Str, step: Step) -> ShownStep {
  ShownStep {
    idea: step.idea,
    author: step.author.map(it => name_in(db, id, it)),
    round: step.round,
  }
}

pub proof fn boards_agree(
  first_db: State,
  second_db: State,
  id: Str,
  first: Game,
  second: Game,
  viewer: Str,
  now: Moment,
) {
  require identical(first_db, State { ..second_db, games: first_db.games })
  require first.looks_like(second, viewer)
  claim identical(
    as_seen_by(first_db, id, first, viewer, now),
    as_seen_by(second_db, id, second, viewer, now),
  )

  if first.stage is :judging { hat.ballots_agree(first.hat, second.hat, viewer) }
  if first.stage is not :writing {
    filter_same(first.players, it => first.is_waiting_for(it), it => second.is_waiting_for(it))
  }

  prove identical(answers(first_db, id, first, viewer), answers(second_db, id, second, viewer))
}
