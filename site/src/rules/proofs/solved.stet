// A lemma on why deductions can always finish a puzzle.
part of solved

// The setter got from an empty sheet to every score, and nothing that's true can block that route.
pub proof fn only_the_answer_is_a_dead_end(puzzle: Puzzle, sheet: Sheet) {
  claim if sheet.allows(puzzle.answer) and is_dead_end(sheet, puzzle.evidence) {
    is_solved(puzzle, sheet)
  } by {
    spec reached = deduce_all(puzzle.evidence, Sheet.blank())
    prove sheet.is_within(reached)
    prove every pairing in fixtures(puzzle.evidence.team_count) {
      sheet.at(pairing).is_only(puzzle.answer.at(pairing))
    }
  }
}
