// A damaged table that's fair to the player.
import ./deduction { deduce_all, is_deducible }
import ./evidence { Evidence }
import ./fact { Fact }
import ./results { Results }
import ./schedule { Pairing, fixtures }
import ./sheet { Sheet }

// Only this file can make or change one, so the setter is free to try whatever it likes.
pub type Puzzle { pub readonly evidence: Evidence, pub readonly answer: Results }
  // The table and the commentary tell the truth.
  claim @evidence.fits(@answer)
  // No clue is one that the page has no place for.
  claim @evidence.is_printable()
  // Every score can be reached by deductions.
  claim is_deducible(@evidence)

pub fn Puzzle.of(evidence: Evidence, answer: Results) -> Puzzle? {
  proved require evidence.is_printable()
  claim (result is not none) == (evidence.fits(answer) and is_deducible(evidence))

  if evidence.fits(answer) and is_deducible(evidence) { Puzzle { evidence, answer } } else { none }
}

// Takes away an entry or a line of commentary, unless a score would then be out of reach.
pub fn Puzzle.erase_if_fair(edit self, fact: Fact) {
  claim terminates

  rest = Evidence {
    ..@evidence,
    entries: @evidence.entries.filter(it => it != fact),
    commentary: @evidence.commentary.filter(it => it != fact),
  }

  if is_deducible(rest) { @evidence = rest }
}

// Nobody can find a second set of scores that fits all that they were told.
pub proof fn has_one_answer(puzzle: Puzzle, other: Results, pairing: Pairing) {
  require puzzle.evidence.fits(other)
  require pairing.team < pairing.rival < puzzle.evidence.team_count

  claim other.at(pairing) == puzzle.answer.at(pairing)
}
