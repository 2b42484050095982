// How to play.
import icons { Icon }
import widgets/dialog
import widgets/shortcuts
import ../keys { listed_commands }
import ../rules/score { max_goals }

pub view Help() {
  var is_open = false

  <button class="ghost" on.click={@is_open = true}>
    <Icon name={icons.circle_help}/>"How to play"
  </button>
  if @is_open {
    <dialog.Dialog class="help" aria-labelledby="help-title" on.close={@is_open = false}>
      <header class="row">
        <h2 id="help-title">"How to play"</h2>
        <button class="ghost icon end" aria-label="Close" on.click={@is_open = false}>
          <Icon name={icons.x}/>
        </button>
      </header>
      <p>
        "The scorekeeper fell over and leaked oil on the final table. Use what's left of it, and the commentary, to find the score of every match."
      </p>
      <ul>
        <li>"Every pair of teams met once. A win is worth three points, and a draw one."</li>
        <li>
          "“For” is the goals that a team scored, and “Agst” those that it let in. The two columns add up to the same total."
        </li>
        <li>"Batteries being what they are, no team scored more than {max_goals} in a match."</li>
        <li>"There's one answer, and you can reach it without guessing."</li>
      </ul>
      <h3>"Making notes"</h3>
      <p>
        "Pick a match, and note as much as you know. You can say who won before you know by how much. To cross off something that can't be right, turn on "
        <b>"Rule out"</b>
        " or right-click it. The grid then shows the goals that are left, as in 2+, ≤3 or 1..4. A slash means “or”, so 0/2/3 is 0, 2 or 3 goals. A “?” means that no more is known than the outcome implies."
      </p>
      <p>
        "A clue gets a tick once your grid is sure to meet it, and a cross as soon as it can't."
      </p>
      <p>
        "When the referee points out a mistake in the grid, "
        <b>"Take it back"</b>
        " or the hint key returns that match to the note that it had before your slip. What you've written in that match since goes too, but other matches and your figures stay. It isn't counted as another hint, and Undo reverses it."
      </p>
      <h3>"Pencilling in figures"</h3>
      <p>
        "Pick a stain in the table, or a space under “Lost” or “Diff”, which is For less Agst. Then press a number below the table, or type one and press Enter. "
        <b>"Rub out"</b>
        " or Backspace removes it. A column runs from 0 to the most that a team could reach, and Diff goes as far below 0. Your figures are slanted and underlined, and the surviving ones can't be changed."
      </p>
      <p>
        "Your figures are never clues, but each gets a tick or a cross as a clue does. The page says if a row's figures clash, or if For and Agst are both full and their totals differ. Pick any figure but Diff to see how much of it your standings have, and how much is still to find or is over."
      </p>
      <p>
        "The referee points out mistakes in the grid, and then wrong figures, before offering a step. Writing in a step also pencils in a total that it worked out. Undo, Redo and Start again cover your figures, which are saved with the grid. At full time the table shows the true figures, and Undo brings yours back."
      </p>
      <h3>"Keys"</h3>
      <p>
        "Tab reaches the table, where the arrows move from space to space, and Escape drops a figure that's half typed. Undo and Redo work there too. The other keys are for the grid, once you've left the table."
      </p>
      <p>
        "The arrows move round the grid, and two digits type a score. While "
        <b>"Rule out"</b>
        " is on, each digit crosses off that many goals for the row's team, or brings them back. For the other team's goals, pick the match's other cell."
      </p>
      <shortcuts.Sheet commands={listed_commands}/>
    </dialog.Dialog>
  }
}
