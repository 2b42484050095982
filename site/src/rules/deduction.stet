// There's one kind of deduction. A premise gives a total for some matches. The others among them
// must account for at least so much and at most so much, which leaves this match the rest.
import ./evidence { Evidence }
import ./note { Note }
import ./premise { Premise, premises }
import ./results { Results }
import ./schedule { Pairing, TeamCount }
import ./score { Score }
import ./sheet { Bounds, Sheet }
import ./stat { Stat }

pub type Deduction {
  pub readonly premise: Premise,
  pub readonly pairing: Pairing,
  pub readonly others: List<Pairing>,
  pub readonly share: Bounds,  // What the others leave for this match.
  pub readonly note: Note,     // The match's note afterward.
}
  claim @note.is_possible()

// Lists all that one premise adds to the sheet.
pub fn deductions(sheet: Sheet, count: TeamCount, premise: Premise) -> List<Deduction> {
  claim every results: Results {
    if premise.fact.holds(results, count) and sheet.allows(results) {
      every deduction in result { deduction.note.allows(results.at(deduction.pairing)) }
    }
  }

  fact = premise.fact
  matches = fact.scope.matches(count)
  whole = sheet.bounds(matches, fact.stat)

  // A match can only be narrowed if it could vary by more than the total has room for.
  room = min(fact.total - whole.low, whole.high - fact.total)
  var found = List<Deduction>()
  for at, pairing in matches {
    before = sheet.at(pairing)
    span = before.span(fact.stat)
    if span.high - span.low <= room { continue }
    others = matches[..at] + matches[at + 1..]
    taken = sheet.bounds(others, fact.stat)
    share = Bounds { low: fact.total - taken.high, high: fact.total - taken.low }
    note = narrowed(before, fact.stat, share)
    if note.is_possible() and note != before.tightened() {
      found.push(Deduction { premise, pairing, others, share, note })
    }
  }

  found
}

fn narrowed(note: Note, stat: Stat, share: Bounds) -> Note {
  claim every score: Score {
    if note.allows(score) and share.low <= stat.of(score) <= share.high { result.allows(score) }
  }

  Note.around(note.scores().filter(score => share.low <= stat.of(score) <= share.high))
}

// Makes deductions until there are no more.
pub fn deduce_all(evidence: Evidence, start: Sheet) -> Sheet {
  claim loses_no_answer(evidence, start, result)

  var sheet = copy start
  loop {
    invariant loses_no_answer(evidence, start, sheet)

    var is_stuck = true
    for premise in premises(evidence, sheet) {
      for deduction in deductions(sheet, evidence.team_count, premise) {
        sheet.set(deduction.pairing, deduction.note)
        is_stuck = false
      }
    }

    if is_stuck { return sheet }
  }
}

// Any results that fit the evidence and the earlier sheet still fit the later one.
spec fn loses_no_answer(evidence: Evidence, earlier: Sheet, later: Sheet) -> Bool {
  every results: Results {
    if evidence.fits(results) and earlier.allows(results) { later.allows(results) }
  }
}

// Whether deductions alone lead from an empty sheet to every score.
pub fn is_deducible(evidence: Evidence) -> Bool {
  deduce_all(evidence, Sheet.blank()).is_complete(evidence.team_count)
}
