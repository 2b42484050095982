// Chooses what to tell a player who is stuck.
import ./deduction { is_fair }
import ./easy_step { best_step }
import ./figures { Space }
import ./hint { Hint }
import ./puzzle { Puzzle }
import ./solved { is_solved, only_the_answer_is_a_dead_end }
import ./work { Work }

// Returns none once there's nothing left to find.
pub fn hint_for(puzzle: Puzzle, work: Work) -> Hint? {
  // A note is only called a mistake if it is one, and no step is built on top of one.
  claim if result is some(:mistake(pairing)) {
    not work.sheet.at(pairing).allows(puzzle.answer.at(pairing))
  }

  claim if result is not some(:mistake(_)) { work.sheet.allows(puzzle.answer) }

  // So is a figure. The first that's wrong is pointed out, and no step is offered until none is.
  claim if result is some(:wrong_figure(space)) {
    work.figures.is_wrong(puzzle.evidence, puzzle.answer, space) and every other: Space {
      not (other.is_before(space) and work.figures.is_wrong(puzzle.evidence, puzzle.answer, other))
    }
  }

  claim if result is some(:step(_)) { work.figures.are_true(puzzle.evidence, puzzle.answer) }

  // The step is chosen without a look at the figures.
  claim if result is some(:step(step)) { best_step(puzzle.evidence, work.sheet) == step }

  // A step's total is true, so one that's pencilled in is too.
  claim if result is some(:step(step)) {
    step.premise.fact.holds(puzzle.answer, puzzle.evidence.team_count)
  }

  // Following a hint never leads away from the answer.
  claim if result is some(:step(step)) { step.note.allows(puzzle.answer.at(step.pairing)) }

  claim if result is some(:step(step)) { is_fair(step, puzzle.evidence, work.sheet) }

  // Whatever the player has noted, there's a hint until they've finished, and it doesn't take
  // forever to find.
  claim if result is none { is_solved(puzzle, work.sheet) }
  claim terminates

  sheet = work.sheet
  proof only_the_answer_is_a_dead_end(puzzle, sheet)
  if sheet.first_conflict(puzzle.answer) is some(pairing) { return Hint.mistake(pairing) }
  if is_solved(puzzle, sheet) { return none }
  if work.figures.first_wrong(puzzle) is some(space) { return Hint.wrong_figure(space) }
  Hint.step(try best_step(puzzle.evidence, sheet))
}
