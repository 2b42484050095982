// What writing a step in does to the grid and the figures.
import ./deduction { Deduction }
import ./evidence { Evidence }
import ./figures { Space, true_figures_are_in_range }
import ./hint { worked_out }
import ./marking
import ./next_hint { hint_for }
import ./puzzle { Puzzle }
import ./work { Work }

// Writes a step's note in the grid, and a total that it worked out in the table.
pub fn written_in(work: Work, evidence: Evidence, step: Deduction) -> Work {
  claim every space: Space {
    result.figures.at(space)
      == if worked_out(step.premise) == space {
        some(step.premise.fact.total)
      } else {
        work.figures.at(space)
      }
  }

  var next = copy work
  next.sheet.set(step.pairing, marking.write_in(work.sheet.at(step.pairing), step.note))
  if worked_out(step.premise) is some(space) {
    is_written = next.figures.write(evidence, space, step.premise.fact.total)
    if not is_written {
      panic("a total that was worked out has no room in the table")
    }
  }

  next
}

// A hint's total is never refused: its space is one of the player's, and it's in range.
pub proof fn a_worked_out_total_has_room(
  puzzle: Puzzle,
  work: Work,
  step: Deduction,
  space: Space,
) {
  require hint_for(puzzle, work) == :step(step) and worked_out(step.premise) == space

  claim space.surviving(puzzle.evidence) is none
  claim space.column.allows(puzzle.evidence.team_count, step.premise.fact.total) by {
    true_figures_are_in_range(puzzle.answer, puzzle.evidence.team_count, space)
  }
}
