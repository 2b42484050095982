// When a puzzle is solved.
import ./deduction { deduce_all, is_dead_end }
import ./puzzle { Puzzle }
import ./schedule { Pairing, each_cell_has_a_fixture, fixtures }
import ./sheet { Sheet, both_views_agree }

part proofs/solved

pub fn is_solved(puzzle: Puzzle, sheet: Sheet) -> Bool {
  // Every cell of the grid shows the answer's score, and allows no other.
  claim result == every pairing: Pairing {
    if pairing.is_in(puzzle.evidence.team_count) {
      sheet.at(pairing).is_only(puzzle.answer.at(pairing))
    }
  }

  proof each_cell_has_a_fixture(puzzle.evidence.team_count)
  prove every pairing: Pairing {
    if sheet.at(pairing).is_only(puzzle.answer.at(pairing)) {
      sheet.at(pairing.flipped()).is_only(puzzle.answer.at(pairing.flipped()))
    }
  } by {
    both_views_agree(sheet, pairing)
  }

  fixtures(puzzle.evidence.team_count)
    .all(pairing => sheet.at(pairing).score() == puzzle.answer.at(pairing))
}
