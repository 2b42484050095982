// Playing from the keyboard.
import widgets/shortcuts
import ./editor { editor }
import ./game { game }
import ./ids { cell_id }
import ./pencil { pencil }
import ./referee { referee }
import ./rules/schedule { Pairing, Team, TeamCount, meeting }
import ./rules/score { Goals, Outcome, all_goals }

pub type Move =
  | step(down: Int, across: Int)
  | outcome(Outcome)
  | goals(Goals)
  | rule_out
  | clear
  | hint
  | undo
  | redo

fn Move.repeats(self) -> Bool { self is :step(_, _) | :undo | :redo }

// These are the ones that the help lists one by one.
pub const listed_commands: List<shortcuts.Command<Move>> = [
  command(:outcome(:win), "The row's team won", "w"),
  command(:outcome(:draw), "It was a draw", "d"),
  command(:outcome(:loss), "The row's team lost", "l"),
  command(:rule_out, "Start or stop ruling out", "x"),
  command(:clear, "Clear the match", "backspace"),
  command(:hint, "Take a hint", "h"),
  command(:undo, "Undo", "mod+z"),
  command(:redo, "Redo", "mod+shift+z"),
]

const arrow_commands: List<shortcuts.Command<Move>> = [
  command(:step(-1, 0), "Up", "up"),
  command(:step(1, 0), "Down", "down"),
  command(:step(0, -1), "Left", "left"),
  command(:step(0, 1), "Right", "right"),
]

const all_commands = listed_commands
  + arrow_commands
  + [command(:clear, "Clear the match", "delete")]
  + all_goals.map(goals => command(:goals(goals), "{goals} goals", "{goals}"))

// In the damaged table, any other key is typing.
const table_commands = all_commands.filter(it => it.id is :step(_, _) | :clear | :undo | :redo)

fn command(id: Move, label: Str, keys: shortcuts.Keys) -> shortcuts.Command<Move> {
  shortcuts.Command { id, label, keys }
}

pub helper keyboard(game: game, editor: editor, pencil: pencil, referee: referee) {
  var listener = shortcuts.Listener()

  // A score is typed as two digits. This is the match whose first digit has just been typed.
  var half_typed: Pairing? = none

  pub fn press(event: KeyEvent) {
    // The browser would send a right click for each repeat of the Menu key or Shift+F10.
    if event.repeat and event.key is "ContextMenu" | "F10" { event.prevent_default() }
    move = @listener.press(event, all_commands) else return
    if event.repeat and not move.repeats() { return }
    is_second_digit = @half_typed.take() == editor.selected
    match move {
      :step(down, across) => go_to(neighbor(editor.selected, down, across, game.team_count))
      :outcome(outcome) => editor.press(:outcome(outcome))
      :goals(goals) if editor.is_ruling_out => editor.press(:scored(goals))
      :goals(goals) => type_digit(goals, is_second_digit)
      :rule_out => editor.toggle_ruling_out()
      :clear => editor.clear_match()
      :hint => take_hint()
      :undo => game.undo()
      :redo => game.redo()
    }
  }

  // A key that's pressed in the damaged table goes no further, so that it can't write in the grid.
  pub fn press_in_table(event: KeyEvent) {
    if pencil.picked is none { return }
    event.stop_propagation()
    interrupt()

    // Backspace and Delete correct a figure that's being typed.
    commands = table_commands.filter(it => not pencil.is_typing or it.id != :clear)
    move = @listener.press(KeyEvent { ..event, in_text_field: false }, commands)
    if event.repeat and move?.repeats() != true {
      if event.in_text_field and event.key != "Tab" { event.prevent_default() }
      return
    }

    match move {
      some(:step(down, across)) => pencil.step(down, across)
      some(:clear) => pencil.rub_out()
      some(:undo) => if pencil.is_typing { pencil.set_draft("") } else { game.undo() }
      some(:redo) => if not pencil.is_typing { game.redo() }
      none if event.key == "Enter" => pencil.finish()
      none if event.key == "Escape" => pencil.set_draft("")
      else => {}
    }
  }

  // A click of either button ends a score that's half typed.
  pub fn interrupt() { @half_typed = none }

  fn go_to(pairing: Pairing) {
    editor.select(pairing)
    Window.focus(cell_id(pairing))
  }

  // A hint selects its match, so a focus that's in the grid has to follow.
  fn take_hint() {
    referee.take_hint()
    if Window.find(".cell", "id").any(((_, has_focus)) => has_focus) { go_to(editor.selected) }
  }

  fn type_digit(goals: Goals, is_second: Bool) {
    editor.choose(if is_second { :conceded(goals) } else { :scored(goals) })
    if not is_second { @half_typed = editor.selected }
  }
}

// The next cell in that direction, skipping the diagonal and stopping at the edge.
fn neighbor(from: Pairing, down: Int, across: Int, count: TeamCount) -> Pairing {
  for distance in 1..=2 {
    team = Team.of(from.team + down * distance) else break
    rival = Team.of(from.rival + across * distance) else break
    if max(team, rival) < count and meeting(team, rival) is some(pairing) { return pairing }
  }

  from
}
