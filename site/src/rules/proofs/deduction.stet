// Lemmas on when a fact has nothing more to say.
part of deduction

// This is why `deductions` may skip a match that can't vary by more than the total has room for.
proof fn with_room_to_spare(sheet: Sheet, fact: Fact, matches: [Pairing], at: Int) {
  require 0 <= at < matches.size

  spec span = sheet.at(matches[at]).span(fact.stat)

  require span.high - span.low <= fact.total - sheet.least(matches, fact.stat)
  require span.high - span.low <= sheet.most(matches, fact.stat) - fact.total

  claim keeps_all(sheet, fact, matches[at], matches.without(at))
}

// A narrower sheet on which the premise is spent already says all that the deduction does.
proof fn already_made(step: Deduction, count: TeamCount, narrow: Sheet, wide: Sheet) {
  require narrow.is_within(wide) and step.follows_from(wide, count)
  require is_spent(step.premise.fact, narrow, count)
  claim narrow.at(step.pairing).is_within(step.note)

  spec fact = step.premise.fact
  narrower_has_tighter_bounds(narrow, wide, step.others, fact.stat)
  prove keeps_all(narrow, fact, step.pairing, step.others)
  prove every mark: Mark {
    if survives(mark, narrow, fact, step.pairing, step.others) { step.note.has(mark) }
  }
}
