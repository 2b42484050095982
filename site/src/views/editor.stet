// The buttons for noting what happened in the selected match.
import icons { Icon }
import ../game { game }
import ../rules/marking { Row, is_chosen }
import ../rules/note { Mark, Note }
import ../rules/schedule { Pairing, Team }
import ../words/facts { table_row }
import ../words/names { match_name, team_name }
import ./crest { TeamLabel }

pub view Editor(game: game, can_undo: Bool) {
  <section class="editor" class.ruling-out={game.is_ruling_out} aria-labelledby="editor-title">
    <h2 id="editor-title">{match_name(game.selected)}</h2>
    <div class="outcomes" role="group" aria-label="Who won">
      for mark in Row.outcome.marks() key mark {
        <MarkButton game={game} mark={mark}/>
      }
    </div>
    <GoalButtons game={game} team={game.selected.team} row={:scored}/>
    <GoalButtons game={game} team={game.selected.rival} row={:conceded}/>
    <footer>
      <button class="small" aria-pressed={game.is_ruling_out} on.click={game.toggle_ruling_out()}>
        <Icon name={icons.pencil_off}/>"Rule out"
      </button>
      <button
        class="ghost small"
        disabled={game.note == Note.blank()}
        on.click={game.clear_match()}
      >
        <Icon name={icons.eraser}/>"Clear"
      </button>
      <button
        class="ghost small end"
        aria-label="Undo"
        disabled={not can_undo}
        on.click={game.undo()}
      >
        <Icon name={icons.undo_2}/>
      </button>
      <button
        class="ghost small"
        aria-label="Redo"
        disabled={not game.can_redo}
        on.click={game.redo()}
      >
        <Icon name={icons.redo_2}/>
      </button>
    </footer>
  </section>
}

view GoalButtons(game: game, team: Team, row: Row) {
  <div class="goals" role="group" aria-label="Goals for the {team_name(team)}">
    <TeamLabel team={team}/>
    for mark in row.marks() key mark {
      <MarkButton game={game} mark={mark}/>
    }
    // On a phone the table has scrolled out of sight by now, so the team's row is repeated here.
    <small class="reminder">{table_row(game.evidence, team)}</small>
  </div>
}

view MarkButton(game: game, mark: Mark) {
  // The other rows can settle a mark, or leave it no chance, without the player touching it.
  live implied = game.note.tightened()

  <button
    class="mark"
    class.crossed={not game.note.has(mark)}
    class.unlikely={not @implied.has(mark)}
    class.implied={is_chosen(@implied, mark)}
    aria-label={label(game.selected, mark)}
    aria-description={if not @implied.has(mark) { "ruled out" }}
    aria-pressed={is_chosen(game.note, mark)}
    on.click={game.press(mark)}
    on.contextmenu.prevent={game.rule_out(mark)}
  >
    match mark {
      :outcome(_) => "{label(game.selected, mark)}"
      :scored(goals) | :conceded(goals) => "{goals}"
    }
  </button>
}

fn label(pairing: Pairing, mark: Mark) -> Text {
  match mark {
    :outcome(:win) => "{team_name(pairing.team)} won"
    :outcome(:draw) => "Draw"
    :outcome(:loss) => "{team_name(pairing.rival)} won"
    :scored(goals) => "{team_name(pairing.team)} scored {goals}"
    :conceded(goals) => "{team_name(pairing.rival)} scored {goals}"
  }
}
