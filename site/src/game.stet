// The state of one puzzle while it's being played.
import extra/undo
import ./rules/fact { Fact }
import ./rules/league { League }
import ./rules/note { Mark, Note }
import ./rules/pencil
import ./rules/schedule { Pairing }
import ./rules/setter { set_puzzle }
import ./rules/sheet { Sheet }
import ./rules/standings { Verdict }

pub helper game(league: League, number: Int) {
  var history = undo.History<Sheet>.new()
  pub var sheet = Sheet.blank()
  pub var selected = Pairing { team: 0, rival: 1 }
  pub var is_ruling_out = false

  pub live puzzle = set_puzzle(league, number)
  pub live evidence = @puzzle.evidence
  pub live team_count = league.team_count
  pub live note = @sheet.at(@selected)
  pub live is_solved = standings.is_solved(@puzzle, @sheet)
  pub live can_undo = @history.can_undo()
  pub live can_redo = @history.can_redo()

  pub fn verdict(fact: Fact) -> Verdict { standings.verdict(@sheet, @team_count, fact) }

  pub fn select(pairing: Pairing) { @selected = pairing }

  pub fn toggle_ruling_out() { @is_ruling_out = not @is_ruling_out }

  // Pressing a mark that's already chosen takes the choice back.
  pub fn press(mark: Mark) {
    if @is_ruling_out {
      rule_out(mark)
    } else if pencil.is_chosen(@note, mark) {
      write(pencil.reopen(@note, pencil.row_of(mark)))
    } else {
      write(pencil.choose(@note, mark))
    }
  }

  pub fn rule_out(mark: Mark) { write(pencil.toggle(@note, mark)) }

  pub fn clear_match() { write(Note.blank()) }

  pub fn undo() { @history.undo(edit @sheet) }

  pub fn redo() { @history.redo(edit @sheet) }

  // A note that would leave the match with no score at all is refused.
  fn write(changed: Note) {
    if not changed.is_possible() { return }
    var next = copy @sheet
    next.set(@selected, changed)
    replace_sheet(next)
  }

  fn replace_sheet(next: Sheet) {
    if next == @sheet { return }
    @history.record(@sheet)
    @sheet = next
  }
}
