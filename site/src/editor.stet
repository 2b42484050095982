// Which match of the grid is picked, and how its note is changed.
import ./game { game }
import ./rules/marking
import ./rules/note { Mark, Note }
import ./rules/schedule { Pairing }

pub helper editor(game: game) {
  pub var selected = Pairing { team: 0, rival: 1 }
  pub var is_ruling_out = false
  pub live note = game.sheet.at(@selected)

  pub fn select(pairing: Pairing) { @selected = pairing }

  pub fn toggle_ruling_out() { @is_ruling_out = not @is_ruling_out }

  // Pressing a mark that's already chosen takes the choice back.
  pub fn press(mark: Mark) {
    if @is_ruling_out {
      rule_out(mark)
    } else if marking.is_chosen(@note, mark) {
      write_note(marking.reopen(@note, marking.row_of(mark)))
    } else {
      choose(mark)
    }
  }

  pub fn choose(mark: Mark) { write_note(marking.choose(@note, mark)) }

  pub fn rule_out(mark: Mark) { write_note(marking.toggle(@note, mark)) }

  pub fn clear_match() { write_note(Note.blank()) }

  // A solved grid is left alone, and so is a match that would have no score left.
  fn write_note(changed: Note) {
    if game.is_solved or not changed.is_possible() { return }
    var next = copy game.work
    next.sheet.set(@selected, changed)
    game.change_to(next)
  }
}
