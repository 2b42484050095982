// The buttons for noting what happened in the selected match.
import icons { Icon }
import ../editor { editor }
import ../game { game }
import ../rules/marking { Row, is_chosen }
import ../rules/note { Mark, Note }
import ../rules/schedule { Pairing, Team }
import ../words/facts { table_row }
import ../words/names { match_name, team_name }
import ./crest { TeamLabel }

pub view Editor(game: game, editor: editor, can_undo: Bool) {
  <section class="editor" class.ruling-out={editor.is_ruling_out} aria-labelledby="editor-title">
    <h2 id="editor-title">{match_name(editor.selected)}</h2>
    <div class="outcomes" role="group" aria-label="Who won">
      for mark in Row.outcome.marks() key mark {
        <MarkButton editor={editor} mark={mark}/>
      }
    </div>
    <GoalButtons game={game} editor={editor} team={editor.selected.team} row={:scored}/>
    <GoalButtons game={game} editor={editor} team={editor.selected.rival} row={:conceded}/>
    <footer>
      <button
        class="small"
        aria-pressed={editor.is_ruling_out}
        on.click={editor.toggle_ruling_out()}
      >
        <Icon name={icons.pencil_off}/>"Rule out"
      </button>
      <button
        class="ghost small"
        disabled={editor.note == Note.blank()}
        on.click={editor.clear_match()}
      >
        <Icon name={icons.eraser}/>"Clear"
      </button>
      <button
        class="ghost small end"
        aria-label="Undo"
        disabled={not can_undo}
        on.click={game.undo()}
      >
        <Icon name={icons.undo_2}/>
      </button>
      <button
        class="ghost small"
        aria-label="Redo"
        disabled={not game.can_redo}
        on.click={game.redo()}
      >
        <Icon name={icons.redo_2}/>
      </button>
    </footer>
  </section>
}

view GoalButtons(game: game, editor: editor, team: Team, row: Row) {
  <div class="goals" role="group" aria-label="Goals for the {team_name(team)}">
    <TeamLabel team={team}/>
    for mark in row.marks() key mark {
      <MarkButton editor={editor} mark={mark}/>
    }
    // On a phone the table has scrolled out of sight by now, so the team's row is repeated here.
    <small class="reminder">{table_row(game.evidence, team)}</small>
  </div>
}

view MarkButton(editor: editor, mark: Mark) {
  // The other rows can settle a mark, or leave it no chance, without the player touching it.
  live implied = editor.note.tightened()

  <button
    class="mark"
    class.crossed={not editor.note.has(mark)}
    class.unlikely={not @implied.has(mark)}
    class.implied={is_chosen(@implied, mark)}
    aria-label={label(editor.selected, mark)}
    aria-description={if not @implied.has(mark) { "ruled out" }}
    aria-pressed={is_chosen(editor.note, mark)}
    on.click={editor.press(mark)}
    on.contextmenu.prevent={editor.rule_out(mark)}
  >
    match mark {
      :outcome(_) => "{label(editor.selected, mark)}"
      :scored(goals) | :conceded(goals) => "{goals}"
    }
  </button>
}

fn label(pairing: Pairing, mark: Mark) -> Text {
  match mark {
    :outcome(:win) => "{team_name(pairing.team)} won"
    :outcome(:draw) => "Draw"
    :outcome(:loss) => "{team_name(pairing.rival)} won"
    :scored(goals) => "{team_name(pairing.team)} scored {goals}"
    :conceded(goals) => "{team_name(pairing.rival)} scored {goals}"
  }
}
