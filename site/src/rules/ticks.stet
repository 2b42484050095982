// Whether a clue or a figure gets a tick or a cross from the grid.
import ./fact { Fact }
import ./puzzle { Puzzle, has_one_answer }
import ./results { Results }
import ./schedule { TeamCount, each_cell_has_a_fixture, fixtures }
import ./sheet { Sheet, can_be_finished }
import ./solved { is_solved }

part proofs/ticks

pub type Verdict = open | met | broken

// This never looks at the answer, so it gives nothing away.
pub fn verdict(sheet: Sheet, count: TeamCount, fact: Fact) -> Verdict {
  // However the sheet is finished, a met fact stays true and a broken one stays false.
  claim every results: Results {
    if sheet.allows(results) and result != :open { fact.holds(results, count) == (result == :met) }
  }

  // Neither is held back: a fact is only open while the sheet can still be finished either way.
  claim (result == :broken) == not sheet.can_meet(fact, count)
  claim if result == :open {
    any results: Results { sheet.allows(results) and not fact.holds(results, count) }
  }

  totals = sheet.totals(fact.scope.matches(count), fact.stat)
  if not totals.has(fact.total) { return :broken }
  if totals.all(total => total == fact.total) { :met } else { :open }
}

// The referee tells a player whose full grid isn't the answer to look for the red crosses.
pub proof fn a_full_grid_is_solved_or_crossed(puzzle: Puzzle, sheet: Sheet) {
  spec count = puzzle.evidence.team_count
  spec clues = puzzle.evidence.entries + puzzle.evidence.commentary

  require sheet.is_complete(count)

  claim is_solved(puzzle, sheet) or any clue in clues { not sheet.can_meet(clue, count) }

  can_be_finished(sheet)
  prove every results: Results {
    if sheet.allows(results) and puzzle.evidence.fits(results) { is_solved(puzzle, sheet) }
  } by {
    prove every pairing in fixtures(count) { results.at(pairing) == puzzle.answer.at(pairing) } by {
      has_one_answer(puzzle, results, pairing)
    }

    prove every pairing in fixtures(count) {
      sheet.at(pairing).score() == puzzle.answer.at(pairing)
    }
  }

  prove every results: Results {
    if sheet.allows(results) and (every clue in clues { sheet.can_meet(clue, count) }) {
      puzzle.evidence.fits(results)
    }
  } by {
    prove every clue in clues { clue.holds(results, count) } by {
      is_settled(sheet, count, clue, results)
    }
  }
}
