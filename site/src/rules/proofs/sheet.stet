// Lemmas on the ways in which a sheet can be finished.
part of sheet

// Each note is independent of the others, so any score that one allows can go with their totals.
proof fn one_more_match(sheet: Sheet, matches: [Pairing], at: Int, stat: Stat, total: Int) {
  require 0 <= at < matches.size and are_distinct(matches)
  require sheet.can_total(matches[..at], stat, total)
  claim every score: Score {
    if sheet.at(matches[at]).allows(score) {
      sheet.can_total(matches[..at + 1], stat, total + stat.of(score))
    }
  }

  prove every results: Results {
    every score: Score {
      if sheet.allows(results) and sheet.at(matches[at]).allows(score) {
        sheet.can_total(
          matches[..at + 1],
          stat,
          matches[..at].sum(it => stat.of(results.at(it))) + stat.of(score),
        )
      }
    }
  } by {
    with_last_score(sheet, matches, at, stat, results)
  }
}

proof fn with_last_score(sheet: Sheet, matches: [Pairing], at: Int, stat: Stat, results: Results) {
  require 0 <= at < matches.size and are_distinct(matches)
  claim every score: Score {
    if sheet.allows(results) and sheet.at(matches[at]).allows(score) {
      sheet.can_total(
        matches[..at + 1],
        stat,
        matches[..at].sum(it => stat.of(results.at(it))) + stat.of(score),
      )
    }
  } by {
    spec next = results.changed(matches[at], score)
    prove sheet.allows(next)
    sum_same(matches[..at], it => stat.of(results.at(it)), it => stat.of(next.at(it)))
    prove matches[..at + 1].sum(it => stat.of(next.at(it)))
      == matches[..at].sum(it => stat.of(results.at(it))) + stat.of(score)
  }
}

pub proof fn can_be_finished(sheet: Sheet) {
  claim any results: Results { sheet.allows(results) }

  spec matches = fixtures(max_teams)
  prove every pairing: Pairing { matches.has(pairing) or matches.has(pairing.flipped()) }
  prove sheet.allows(first_scores(sheet, matches))
}

spec fn first_scores(sheet: Sheet, matches: [Pairing]) -> Results {
  claim every pairing in matches {
    sheet.at(pairing).allows(result.at(pairing))
      and sheet.at(pairing.flipped()).allows(result.at(pairing.flipped()))
  }

  last = matches.last() else return Results()
  first_scores(sheet, matches[..matches.size - 1]).changed(last, sheet.at(last).scores()[0])
}
