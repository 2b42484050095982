// The grid of results. Each match has two cells, which draw the same note from opposite sides.
import ../editor { editor }
import ../game { game }
import ../ids { cell_id }
import ../referee { referee }
import ../rules/note { Note }
import ../rules/schedule { Pairing, meeting, teams }
import ../rules/score { Outcome }
import ../words/names { match_name, team_name }
import ../words/notes { describe, goals_label }
import ./crest { Crest, TeamLabel }

pub view Grid(game: game, editor: editor, referee: referee, can_start_again: Bool) {
  live everyone = teams(game.team_count)

  <section aria-labelledby="grid-title">
    <header>
      <h2 id="grid-title">"Results " <small>"read along a team's row"</small></h2>
      <button class="link" disabled={not can_start_again} on.click={game.start_again()}>
        "Start again"
      </button>
    </header>
    <table class="results teams-{game.team_count}">
      <thead>
        <tr>
          <td></td>
          for rival in @everyone {
            <th scope="col"><Crest team={rival}/><span>{team_name(rival)}</span></th>
          }
        </tr>
      </thead>
      <tbody>
        for team in @everyone {
          <tr>
            <th scope="row"><TeamLabel team={team}/></th>
            for rival in @everyone {
              if meeting(team, rival) is some(pairing) {
                <td><Cell game={game} editor={editor} referee={referee} pairing={pairing}/></td>
              } else {
                <td class="diagonal"></td>
              }
            }
          </tr>
        }
      </tbody>
    </table>
  </section>
}

// The keys write in the selected match, so the focus selects one, and Tab stops at no other. The
// arrows reach the rest. Safari gives a button no focus when it's clicked.
view Cell(game: game, editor: editor, referee: referee, pairing: Pairing) {
  live note = game.sheet.at(pairing).tightened()

  <button
    id={cell_id(pairing)}
    class="plain cell {@note.outcome()?.name else "undecided"}"
    class.twin={editor.selected == pairing.flipped()}
    class.hinted={referee.is_hinted(pairing)}
    aria-label={match_name(pairing)}
    aria-description={describe(pairing, @note)}
    aria-pressed={editor.selected == pairing}
    tabindex={if editor.selected == pairing { 0 } else { -1 }}
    on.focus={editor.select(pairing)}
    on.click={editor.select(pairing)}
  >
    <span class="outcome">{outcome_label(@note)}</span>
    <span class="score"><Goals note={@note}/>"–"<Goals note={@note.flipped()}/></span>
  </button>
}

view Goals(note: Note) {
  label = goals_label(note)
  is_long = label.bytes.count(it => it == '/') > 1

  <span class.unsure={note.sure(:scored) is none} class.long={is_long}>{label}</span>
}

fn outcome_label(note: Note) -> Str {
  match Outcome.all.filter(outcome => note.has(:outcome(outcome))) {
    [:win] => "won"
    [:draw] => "drew"
    [:loss] => "lost"
    [:win, :draw] => "no loss"
    [:win, :loss] => "no draw"
    [:draw, :loss] => "no win"
    else => ""
  }
}
