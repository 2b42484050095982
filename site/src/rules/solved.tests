import ./note { Note }
import ./samples { filled, pair, score }
import ./setter { set_puzzle }

test "only the answer solves a puzzle" {
  puzzle = set_puzzle(:garage, 1)
  var sheet = filled(puzzle.answer, 3)
  expect is_solved(puzzle, sheet) and not is_solved(puzzle, Sheet.blank())
  sheet.set(pair(1, 2), Note.around([score(5, 5)]))
  expect not is_solved(puzzle, sheet)
}
