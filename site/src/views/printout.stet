// What survives of the scorekeeper's table.
import fields
import extra/data_table
import ../game { game }
import ../rules/evidence { columns }
import ../rules/fact { Fact, total_of }
import ../rules/schedule { Team, teams }
import ../rules/score { Outcome, max_goals }
import ../words/names
import ./crest { TeamLabel }
import ./verdict { VerdictMark }

data Line { team: Team }

Line is fields.Fields

const headings: List<Text> = columns.map(stat => "{names.heading(stat)}")

// The rows are in alphabetical order, since an order by points would be one more clue.
pub view Printout(game: game) {
  live lines = teams(game.team_count).map(team => Line { team })
  live table = data_table.table(@lines, line => "{line.team}", table_columns())

  <section class="printout" aria-labelledby="printout-title">
    <h2 id="printout-title">"Final table"</h2>
    <data_table.Table table={@table} label="The damaged table" cards={false}>
      view cell(line, field) {
        if headings.find(field) is some(column) {
          <Entry game={game} team={line.team} column={column}/>
        } else {
          <TeamLabel team={line.team}/>
        }
      }
    </data_table.Table>
    <p class="small-print">
      "Win {Outcome.win.points}, draw {Outcome.draw.points}. Every pair met once. No team scored more than {max_goals} in a match."
    </p>
  </section>
}

fn table_columns() -> List<data_table.Column> {
  figures =
    headings.map(heading => data_table.column(heading, heading, sortable: false, has_data: false))
  [data_table.column("team", "Team", sortable: false)] + figures
}

view Entry(game: game, team: Team, column: Size) {
  stat = columns[column]

  if game.evidence.entry(team, stat) is some(total) {
    fact = Fact { scope: :team(team), stat, total }
    verdict = game.verdict(fact)
    <span class="entry {verdict.name}" class.cited={game.is_cited(fact)}>
      <b>"{total}"</b><VerdictMark verdict={verdict}/>
    </span>
  } else if game.is_solved {
    recovered = total_of(game.puzzle.answer, game.team_count, :team(team), stat)
    <span class="entry recovered"><b>"{recovered}"</b></span>
  } else {
    <span class="entry"><OilStain variety={team * 7 + column * 3}/></span>
  }
}

const stains: List<Text> = [
  "M-13-3c-2-7 6-9 10-7 4-4 13-3 13 3 6 1 7 9 1 11 0 7-8 8-12 5-5 4-13 1-11-5-4-1-4-5-1-7z",
  "M-12 5c-6-4-2-11 3-10 0-7 9-8 12-4 6-3 13 2 9 8 4 6-3 11-8 8-2 6-10 6-11 1-2 0-4-1-5-3z",
  "M-14-1c0-6 6-6 8-6 2-6 11-5 12 0 7-2 11 6 5 9 1 6-5 8-9 6-3 3-9 3-10-2-4 0-6-3-6-7z",
]

view OilStain(variety: Int) {
  <svg class="stain" viewBox="-20 -16 40 32" role="img" aria-label="erased">
    <g transform="rotate({variety * 47 % 50 - 25}) scale({1 - variety % 2 * 2} 1)">
      <path d={stains[variety % stains.size]}/>
      <circle cx="16" cy={variety % 5 * 4 - 10} r="1.8"/>
      <circle cx="-15" cy={11 - variety % 4 * 7} r="1.1"/>
    </g>
    <path class="sheen" d="M-7-2q2-4 6-3"/>
  </svg>
}
