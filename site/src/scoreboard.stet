// Everyone's points, and where they came from.
import extra/data_table
import ../../share/limits { points_per_win }
import ../../src/results { ScoreRow }
import ./typed_text { Typed }

pub view Scoreboard(scores: List<ScoreRow>) {
  live columns = [
    data_table.column("name", "Inventor", sortable: false, cell_class: "wrap"),
    data_table.column("wins", "Steps", sortable: false),
    data_table.column("repairs", "Repairs", sortable: false),
    data_table.column("points", "Points", sortable: false),
  ]
  live table = data_table.table(scores, row => row.id, @columns)

  <section class="card stack scores">
    <hgroup>
      <h2>"Scores"</h2>
      <p>"+{points_per_win} for a winning step, −1 for a repair beside one"</p>
    </hgroup>
    <data_table.Table table={@table} label="Scores" cards={false}>
      view cell(row, field) {
        match field {
          "name" => <span class="inventor">
            <span class="muted">"{row.place}. "</span><Typed text={row.name}/>
          </span>
          "points" => <strong>"{row.points}"</strong>
          else => "{@table.cell_text(row, field)}"
        }
      }
    </data_table.Table>
  </section>
}
