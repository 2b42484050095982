// The standings that the player's grid adds up to.
import extra/data_table
import ../game { game }
import ../rules/columns { Column }
import ../rules/standings { standings }
import ./crest { TeamLabel }

// A Standing has a field that's named after each column but Diff.
const table_columns = [data_table.column("team", "Team", sortable: false)]
  + Column.all
    .filter(it => it != :difference)
    .map(it => data_table.column(it.name, it.heading, sortable: false))

pub view LiveTable(game: game) {
  live rows = standings(game.sheet, game.team_count)
  live table = data_table.table(@rows, row => "{row.team}", table_columns)

  <section class="standings" aria-labelledby="standings-title">
    <h2 id="standings-title">
      if game.is_solved { "Final standings" } else { "Your standings so far" }
    </h2>
    <data_table.Table table={@table} label="Standings" cards={false}>
      view cell(row, field) {
        if field == "team" {
          <TeamLabel team={row.team}/>
        } else {
          <Figure text={@table.cell_text(row, field)}/>
        }
      }
    </data_table.Table>
    <p class="balance">
      "Goals scored " <b>"{@rows.sum(row => row.scored)}"</b> " = goals conceded "
      <b>"{@rows.sum(row => row.conceded)}"</b>
    </p>
  </section>
}

// A figure is drawn afresh when it changes, so that it flashes.
view Figure(text: Str) {
  <span class="figure" class.zero={text == "0"} key={text}>{text}</span>
}
