// The referee's working, which is shown at full time.
import ./deduction { Deduction, after, is_fair }
import ./easy_step { best_step }
import ./puzzle { Puzzle }
import ./sheet { Sheet }
import ./solved { is_solved, only_the_answer_is_a_dead_end }

// The steps that lead from an empty sheet to the answer, each with the sheet that it starts from.
pub fn walkthrough(puzzle: Puzzle) -> List<(Sheet, Deduction)> {
  claim every at, (sheet, step) in result {
    sheet == reached_by(result[..at]) and is_fair(step, puzzle.evidence, sheet)
  }

  claim is_solved(puzzle, reached_by(result))
  claim terminates

  var sheet = Sheet.blank(), steps = List<(Sheet, Deduction)>()
  while best_step(puzzle.evidence, sheet) is some(step) {
    invariant sheet == reached_by(steps) and sheet.allows(puzzle.answer)
    decreases sheet.doubt()

    steps.push((sheet, step))
    sheet = after(sheet, step)
  }

  proof only_the_answer_is_a_dead_end(puzzle, sheet)
  steps
}

spec fn reached_by(steps: [(Sheet, Deduction)]) -> Sheet {
  (sheet, step) = steps.last() else return Sheet.blank()
  after(sheet, step)
}
