// There's one kind of deduction. A premise gives a total for some matches. The others among them
// must account for at least so much and at most so much, which leaves this match the rest.
import ./evidence { Evidence }
import ./fact { Fact }
import ./note { Mark, Note }
import ./premise { Premise, premises }
import ./results { Results }
import ./schedule { Pairing, TeamCount }
import ./score { Score }
import ./sheet { Bounds, Sheet, narrower_has_less_doubt }
import ./stat { Stat }

pub type Deduction {
  pub readonly premise: Premise,
  pub readonly pairing: Pairing,
  pub readonly others: List<Pairing>,
  pub readonly share: Bounds,  // What the others leave for this match.
  pub readonly note: Note,     // The match's note afterward.
}
  claim @note.is_possible()

// All that the explanation quotes is true of the sheet, and the note is just what that leaves.
pub spec fn Deduction.follows_from(self, sheet: Sheet, count: TeamCount) -> Bool {
  fact = @premise.fact
  matches = fact.scope.matches(count)
  (any at in 0..matches.size { @pairing == matches[at] and @others == matches.without(at) })
    and @share.low == fact.total - sheet.most(@others, fact.stat)
    and @share.high == fact.total - sheet.least(@others, fact.stat)
    and every mark: Mark {
      @note.has(mark) == survives(mark, sheet, fact, @pairing, @others)
    }
}

// Some score with this mark is open on the sheet, and lets the other matches make up the total.
spec fn survives(
  mark: Mark,
  sheet: Sheet,
  fact: Fact,
  pairing: Pairing,
  others: [Pairing],
) -> Bool {
  any score: Score {
    mark.fits(score)
      and sheet.at(pairing).allows(score)
      and sheet.least(others, fact.stat)
        <= fact.total - fact.stat.of(score)
        <= sheet.most(others, fact.stat)
  }
}

// It rules out at least one score, and lets none back in.
pub spec fn Deduction.narrows(self, sheet: Sheet) -> Bool {
  @note.is_within(sheet.at(@pairing)) and not sheet.at(@pairing).is_within(@note)
}

// Lists all that one premise adds to the sheet.
pub fn deductions(sheet: Sheet, count: TeamCount, premise: Premise) -> List<Deduction> {
  claim every results: Results {
    if premise.fact.holds(results, count) and sheet.allows(results) {
      every deduction in result { deduction.note.allows(results.at(deduction.pairing)) }
    }
  }

  claim every deduction in result {
    deduction.premise == premise and deduction.follows_from(sheet, count)
  }

  claim every deduction in result { deduction.narrows(sheet) }

  fact = premise.fact
  matches = fact.scope.matches(count)
  whole = sheet.bounds(matches, fact.stat)

  // A match can only be narrowed if it could vary by more than the total has room for.
  room = min(fact.total - whole.low, whole.high - fact.total)
  var found = List<Deduction>()
  for at, pairing in matches {
    before = sheet.at(pairing)
    span = before.span(fact.stat)
    if span.high - span.low <= room { continue }
    others = matches[..at] + matches[at + 1..]
    taken = sheet.bounds(others, fact.stat)
    share = Bounds { low: fact.total - taken.high, high: fact.total - taken.low }
    note = narrowed(before, fact.stat, share)
    if note.is_possible() and not before.is_within(note) {
      found.push(Deduction { premise, pairing, others, share, note })
    }
  }

  found
}

fn narrowed(note: Note, stat: Stat, share: Bounds) -> Note {
  claim every score: Score {
    if note.allows(score) and share.low <= stat.of(score) <= share.high { result.allows(score) }
  }

  claim every mark: Mark {
    result.has(mark) == any score: Score {
      mark.fits(score) and note.allows(score) and share.low <= stat.of(score) <= share.high
    }
  }

  claim result.is_within(note)

  Note.around(note.scores().filter(score => share.low <= stat.of(score) <= share.high))
}

// Makes deductions until there are no more.
pub fn deduce_all(evidence: Evidence, start: Sheet) -> Sheet {
  claim loses_no_answer(evidence, start, result)
  claim terminates

  var sheet = copy start
  loop {
    invariant loses_no_answer(evidence, start, sheet)

    decreases sheet.doubt()

    spec round = sheet
    var is_stuck = true
    for premise in premises(evidence, sheet) {
      invariant sheet.doubt() <= round.doubt() and (is_stuck or sheet.doubt() < round.doubt())

      spec before = sheet
      spec was_stuck = is_stuck
      for deduction in deductions(sheet, evidence.team_count, premise) {
        invariant sheet.is_within(before) and (is_stuck == was_stuck or not before.is_within(sheet))

        sheet.set(deduction.pairing, deduction.note)
        is_stuck = false
      }

      proof narrower_has_less_doubt(sheet, before)
    }

    if is_stuck { return sheet }
  }
}

// Any results that fit the evidence and the earlier sheet still fit the later one.
spec fn loses_no_answer(evidence: Evidence, earlier: Sheet, later: Sheet) -> Bool {
  every results: Results {
    if evidence.fits(results) and earlier.allows(results) { later.allows(results) }
  }
}

// Whether deductions alone lead from an empty sheet to every score.
pub fn is_deducible(evidence: Evidence) -> Bool {
  deduce_all(evidence, Sheet.blank()).is_complete(evidence.team_count)
}
