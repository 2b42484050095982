// One puzzle while it's being played: the player's work, what follows from it, and Undo.
import extra/undo
import ./rules/clash { Clash }
import ./rules/fact { Fact }
import ./rules/figures { Space }
import ./rules/schedule { Team }
import ./rules/setter { set_puzzle }
import ./rules/solved
import ./rules/standings
import ./rules/ticks { Verdict }
import ./rules/work { Work }
import ./saving { saved_work }
import ./shelf { PuzzleId }

// `on.change` runs whenever the work is saved, by this tab or another.
pub helper game(id: PuzzleId, on.change) {
  var history = undo.History<Work>.new()

  // Undo is emptied when another tab writes anything, since it would wipe that out.
  live saved = saved_work(id, on.outside_write: @history.clear(), on.change: on.change())

  pub live work = @saved.work
  pub live sheet = @work.sheet
  pub live figures = @work.figures
  pub live hints_taken = @saved.hints_taken
  pub live puzzle = set_puzzle(id.league, id.number)
  pub live evidence = @puzzle.evidence
  pub live team_count = id.league.team_count
  pub live is_solved = solved.is_solved(@puzzle, @sheet)

  pub live champions: List<Team> = if @is_solved {
    standings.leaders(standings.standings(@sheet, @team_count))
  } else {
    []
  }

  pub live clashes: List<Clash> = if @is_solved { [] } else { clash.clashes(@evidence, @figures) }

  pub live can_undo = @history.can_undo()
  pub live can_redo = @history.can_redo()

  pub fn verdict(fact: Fact) -> Verdict { ticks.verdict(@sheet, @team_count, fact) }

  // What the table shows. At full time that's the true figure, whatever the player wrote.
  pub fn figure(space: Space) -> Int? {
    if @is_solved { return space.true_figure(@puzzle.answer, @team_count) }
    @figures.shown(@evidence, space)
  }

  pub fn so_far(space: Space) -> Int? { standings.so_far(@sheet, @team_count, space) }

  pub fn can_write(space: Space) -> Bool { not @is_solved and space.surviving(@evidence) is none }

  // Makes one step for Undo, and remembers any slip in it.
  pub fn change_to(next: Work) {
    if next == @work { return }
    @history.record(@work)
    @saved.merge_and_save(@work.changed_to(next, @puzzle.answer))
  }

  pub fn start_again() { change_to(Work {}) }

  pub fn undo() {
    var earlier = copy @work
    if @history.undo(edit earlier) { @saved.merge_and_save(earlier) }
  }

  pub fn redo() {
    var later = copy @work
    if @history.redo(edit later) { @saved.merge_and_save(later) }
  }

  pub fn count_hint() { @saved.count_hint() }
}
