// What has been decided in a game, with names in place of ids.
import fields
import ./game { Game, Repair }
import ./machine { Idea }
import ./naming { name_in }
import ./scores
import ./state { State }

pub data ScoreRow { key id: Text, place: Int, name: Text, wins: Int, repairs: Int, points: Int }
pub ScoreRow is fields.Fields

pub data Verdict { idea: Idea, author: Text, also_by: List<Text>, votes: Int, is_winner: Bool }

pub data RoundReport {
  key round: Int,
  before: Idea,
  after: Idea,
  doubts: Int,
  blamed: List<Text>,
  verdicts: List<Verdict>,  // Best first. There are none until the vote has closed.
}

pub fn score_rows(db: State, id: Str, game: Game) -> List<ScoreRow> {
  scores.standings(game).map(standing => ScoreRow {
    id: standing.score.player,
    place: standing.place,
    name: name_in(db, id, standing.score.player),
    wins: standing.score.wins,
    repairs: standing.score.repairs,
    points: standing.score.points,
  })
}

pub fn reports(db: State, id: Str, game: Game) -> List<RoundReport> {
  List.filled_by(game.repairs.size, i => report(db, id, i + 1, game.repairs[i]))
}

fn report(db: State, id: Str, round: Int, repair: Repair) -> RoundReport {
  verdicts = repair.entries.map(entry => Verdict {
    idea: entry.idea,
    author: name_in(db, id, entry.author),
    also_by: entry.also_by.map(author => name_in(db, id, author)),
    votes: entry.votes,
    is_winner: repair.winner == entry.author,
  })

  RoundReport {
    round,
    before: repair.before.idea,
    after: repair.after.idea,
    doubts: repair.doubts,
    blamed: scores.blamed_for(repair).map(author => name_in(db, id, author)),
    verdicts: verdicts.sorted_by(verdict => -verdict.votes),
  }
}
