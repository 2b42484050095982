// There's one kind of deduction. A premise gives a total for some matches. The others among them
// must account for at least so much and at most so much, which leaves this match the rest.
import ./evidence { Evidence }
import ./fact { Fact }
import ./note { Mark, Note }
import ./premise { Premise, premises, stays_backed }
import ./results { Results }
import ./schedule { Pairing, TeamCount }
import ./score { Score }
import ./sheet { Bounds, Sheet, narrower_has_less_doubt, narrower_has_tighter_bounds }
import ./stat { Stat }

part proofs/deduction

pub type Deduction {
  pub readonly premise: Premise,
  pub readonly pairing: Pairing,
  pub readonly others: List<Pairing>,
  pub readonly share: Bounds,  // What the others leave for this match.
  pub readonly note: Note,     // The match's note afterward.
}
  claim @note.is_possible()

// All that the explanation quotes is true of the sheet, and the note is just what that leaves.
pub spec fn Deduction.follows_from(self, sheet: Sheet, count: TeamCount) -> Bool {
  fact = @premise.fact
  matches = fact.scope.matches(count)
  (any at in 0..matches.size { @pairing == matches[at] and @others == matches.without(at) })
    and @share.low == fact.total - sheet.most(@others, fact.stat)
    and @share.high == fact.total - sheet.least(@others, fact.stat)
    and every mark: Mark {
      @note.has(mark) == survives(mark, sheet, fact, @pairing, @others)
    }
}

// Some score with this mark is open on the sheet, and lets the other matches make up the total.
spec fn survives(
  mark: Mark,
  sheet: Sheet,
  fact: Fact,
  pairing: Pairing,
  others: [Pairing],
) -> Bool {
  any score: Score {
    mark.fits(score)
      and sheet.at(pairing).allows(score)
      and sheet.least(others, fact.stat)
        <= fact.total - fact.stat.of(score)
        <= sheet.most(others, fact.stat)
  }
}

// It rules out at least one score, and lets none back in.
pub spec fn Deduction.narrows(self, sheet: Sheet) -> Bool {
  @note.is_within(sheet.at(@pairing)) and not sheet.at(@pairing).is_within(@note)
}

// The player could have made this step from what's on the page, and it gets them somewhere.
pub spec fn is_fair(step: Deduction, evidence: Evidence, sheet: Sheet) -> Bool {
  step.premise.is_backed_by(evidence, sheet)
    and step.follows_from(sheet, evidence.team_count)
    and step.narrows(sheet)
}

// The sheet once the step has been made.
pub fn after(sheet: Sheet, step: Deduction) -> Sheet {
  claim if step.narrows(sheet) { result.doubt() < sheet.doubt() }

  var next = copy sheet
  next.set(step.pairing, step.note)
  prove if step.narrows(sheet) { next.doubt() < sheet.doubt() } by {
    narrower_has_less_doubt(next, sheet)
  }

  next
}

// The fact has nothing more to say about any of its matches.
pub spec fn is_spent(fact: Fact, sheet: Sheet, count: TeamCount) -> Bool {
  matches = fact.scope.matches(count)
  every at in 0..matches.size { keeps_all(sheet, fact, matches[at], matches.without(at)) }
}

spec fn keeps_all(sheet: Sheet, fact: Fact, pairing: Pairing, others: [Pairing]) -> Bool {
  every score: Score {
    every mark: Mark {
      if sheet.at(pairing).allows(score) and mark.fits(score) {
        survives(mark, sheet, fact, pairing, others)
      }
    }
  }
}

// No deduction is left to make.
pub spec fn is_dead_end(sheet: Sheet, evidence: Evidence) -> Bool {
  every premise: Premise {
    if premise.is_backed_by(evidence, sheet) { is_spent(premise.fact, sheet, evidence.team_count) }
  }
}

// Lists all that one premise adds to the sheet.
pub fn deductions(sheet: Sheet, count: TeamCount, premise: Premise) -> List<Deduction> {
  claim every results: Results {
    if premise.fact.holds(results, count) and sheet.allows(results) {
      every deduction in result { deduction.note.allows(results.at(deduction.pairing)) }
    }
  }

  claim every deduction in result {
    deduction.premise == premise and deduction.follows_from(sheet, count)
  }

  claim every deduction in result { deduction.narrows(sheet) }

  claim if result.is_empty() and sheet.can_meet(premise.fact, count) {
    is_spent(premise.fact, sheet, count)
  }

  fact = premise.fact
  matches = fact.scope.matches(count)
  whole = sheet.bounds(matches, fact.stat)

  // A match can only be narrowed if it could vary by more than the total has room for.
  room = min(fact.total - whole.low, whole.high - fact.total)
  var found = List<Deduction>()
  for at, pairing in matches {
    invariant if found.is_empty() and sheet.can_meet(fact, count) {
      every done in 0..at { keeps_all(sheet, fact, matches[done], matches.without(done)) }
    }

    before = sheet.at(pairing)
    span = before.span(fact.stat)
    if span.high - span.low <= room {
      proof with_room_to_spare(sheet, fact, matches, at)
      continue
    }

    others = matches[..at] + matches[at + 1..]
    taken = sheet.bounds(others, fact.stat)
    share = Bounds { low: fact.total - taken.high, high: fact.total - taken.low }
    note = narrowed(before, fact.stat, share)
    prove if sheet.can_meet(fact, count) { note.is_possible() }
    prove every mark: Mark {
      note.has(mark) == survives(mark, sheet, fact, pairing, matches.without(at))
    }

    prove if before.is_within(note) { keeps_all(sheet, fact, pairing, matches.without(at)) }
    if note.is_possible() and not before.is_within(note) {
      found.push(Deduction { premise, pairing, others, share, note })
    }
  }

  found
}

fn narrowed(note: Note, stat: Stat, share: Bounds) -> Note {
  claim every score: Score {
    if note.allows(score) and share.low <= stat.of(score) <= share.high { result.allows(score) }
  }

  claim every mark: Mark {
    result.has(mark) == any score: Score {
      mark.fits(score) and note.allows(score) and share.low <= stat.of(score) <= share.high
    }
  }

  claim result.is_within(note)

  Note.around(note.scores().filter(score => share.low <= stat.of(score) <= share.high))
}

// Makes deductions until there are no more.
pub fn deduce_all(evidence: Evidence, start: Sheet) -> Sheet {
  claim loses_no_answer(evidence, start, result)
  claim terminates

  // Deductions that are made in any other order can't get stuck short of this sheet.
  claim never_passes_a_dead_end(evidence, start, result)

  var sheet = copy start
  loop {
    // Each round keeps every answer, stays wider than any dead end, and rules out a score.
    invariant loses_no_answer(evidence, start, sheet)
      and never_passes_a_dead_end(evidence, start, sheet)
    decreases sheet.doubt()

    spec round = sheet
    var is_stuck = true
    for premise in premises(evidence, sheet) {
      prove every end: Sheet {
        if is_dead_end(end, evidence) and end.is_within(round) {
          is_spent(premise.fact, end, evidence.team_count)
        }
      } by {
        stays_backed(premise, evidence, end, round)
      }

      if follow(edit sheet, evidence.team_count, premise) { is_stuck = false }
    }

    if is_stuck { return sheet }
  }
}

// Writes in all that one premise adds to the sheet, and returns whether there was anything.
fn follow(edit sheet: Sheet, count: TeamCount, premise: Premise) -> Bool {
  claim sheet.is_within(old sheet)
  claim sheet.doubt() <= (old sheet).doubt() - if result { 1 } else { 0 }
  claim every results: Results {
    if premise.fact.holds(results, count) and (old sheet).allows(results) { sheet.allows(results) }
  }

  claim every end: Sheet {
    if is_spent(premise.fact, end, count) and end.is_within(old sheet) { end.is_within(sheet) }
  }

  found = deductions(sheet, count, premise)
  for at, deduction in found {
    invariant sheet.is_within(old sheet) and (at == 0 or not (old sheet).is_within(sheet))

    prove every end: Sheet {
      if is_spent(premise.fact, end, count) and end.is_within(old sheet) {
        end.at(deduction.pairing).is_within(deduction.note)
      }
    } by {
      already_made(deduction, count, end, old sheet)
    }

    sheet.set(deduction.pairing, deduction.note)
  }

  proof narrower_has_less_doubt(sheet, old sheet)
  not found.is_empty()
}

// Any results that fit the evidence and the earlier sheet still fit the later one.
spec fn loses_no_answer(evidence: Evidence, earlier: Sheet, later: Sheet) -> Bool {
  every results: Results {
    if evidence.fits(results) and earlier.allows(results) { later.allows(results) }
  }
}

spec fn never_passes_a_dead_end(evidence: Evidence, earlier: Sheet, later: Sheet) -> Bool {
  every end: Sheet {
    if is_dead_end(end, evidence) and end.is_within(earlier) { end.is_within(later) }
  }
}

// Whether deductions alone lead from an empty sheet to every score.
pub fn is_deducible(evidence: Evidence) -> Bool {
  claim terminates

  deduce_all(evidence, Sheet.blank()).is_complete(evidence.team_count)
}
