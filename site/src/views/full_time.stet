// What takes the editor's place once every score has been recovered.
import icons { Icon }
import widgets/dialog
import ../game { game }
import ../rules/puzzle { Puzzle }
import ../rules/walkthrough { walkthrough }
import ../shelf { PuzzleId }
import ../words/explanation { explain }
import ../words/names { counted, listed, match_name, sentence, the }
import ./referee { Reasoning }

pub view FullTime(game: game, id: PuzzleId) {
  var shows_working = false

  live verb = if game.champions.size == 1 { "lift" } else { "share" }

  <section class="full-time" aria-labelledby="full-time-title" tabindex="-1" autofocus>
    <h2 id="full-time-title">"Full time"</h2>
    <p class="winner">{sentence("{listed(game.champions.map(the))} {@verb} the cup")}</p>
    <p>
      "You recovered every score with {counted(game.hints_taken, "hint", "hints")}, and the scorekeeper is back on its feet."
    </p>
    <div class="row">
      if id.plus(1) is some(next) {
        <a class="button primary" href={next.address()}>
          "Play the next one"<Icon name={icons.arrow_right}/>
        </a>
      }
      <button on.click={@shows_working = true}>"See the referee's working"</button>
      // The editor's Undo has gone, and a phone has no keys.
      if game.can_undo {
        <button on.click={game.undo()}><Icon name={icons.undo_2}/>"Undo"</button>
      }
    </div>
  </section>
  if @shows_working {
    <Working puzzle={game.puzzle} on.close={@shows_working = false}/>
  }
}

view Working(puzzle: Puzzle, on.close) {
  live steps = walkthrough(puzzle)

  <dialog.Dialog class="working" aria-labelledby="working-title" on.close={on.close()}>
    <header class="row">
      <h2 id="working-title">"From an empty grid, in {@steps.size} steps"</h2>
      <button class="ghost icon end" aria-label="Close" on.click={on.close()}>
        <Icon name={icons.x}/>
      </button>
    </header>
    <ol>
      for i, (sheet, step) in @steps key i {
        <li>
          <h3>{match_name(step.pairing)}</h3>
          <Reasoning explanation={explain(puzzle.evidence, sheet, step)}/>
        </li>
      }
    </ol>
  </dialog.Dialog>
}
