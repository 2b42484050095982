// A lemma on the clues of a full sheet.
part of ticks

// A full sheet can only be finished in one way.
proof fn is_settled(sheet: Sheet, count: TeamCount, clue: Fact, results: Results) {
  require sheet.is_complete(count) and sheet.allows(results) and clue.scope.is_in(count)
  claim every other: Results {
    if sheet.allows(other) { clue.holds(other, count) == clue.holds(results, count) }
  } by {
    each_cell_has_a_fixture(count)
    prove every it in fixtures(count) {
      results.at(it) == other.at(it) and results.at(it.flipped()) == other.at(it.flipped())
    }

    prove every it in clue.scope.matches(count) { results.at(it) == other.at(it) }
  }
}
