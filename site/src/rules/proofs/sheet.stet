// Lemmas on the ways in which a sheet can be finished.
part of sheet

// Each note is independent of the others, so any score that one allows can go with their totals.
proof fn one_more_match(sheet: Sheet, matches: [Pairing], at: Int, stat: Stat, total: Int) {
  require 0 <= at < matches.size and are_distinct(matches)
  require sheet.can_total(matches[..at], stat, total)
  claim every score: Score {
    if sheet.at(matches[at]).allows(score) {
      sheet.can_total(matches[..at + 1], stat, total + stat.of(score))
    }
  }

  prove every results: Results {
    every score: Score {
      if sheet.allows(results) and sheet.at(matches[at]).allows(score) {
        sheet.can_total(
          matches[..at + 1],
          stat,
          matches[..at].sum(it => stat.of(results.at(it))) + stat.of(score),
        )
      }
    }
  } by {
    with_last_score(sheet, matches, at, stat, results)
  }
}

proof fn with_last_score(sheet: Sheet, matches: [Pairing], at: Int, stat: Stat, results: Results) {
  require 0 <= at < matches.size and are_distinct(matches)
  claim every score: Score {
    if sheet.allows(results) and sheet.at(matches[at]).allows(score) {
      sheet.can_total(
        matches[..at + 1],
        stat,
        matches[..at].sum(it => stat.of(results.at(it))) + stat.of(score),
      )
    }
  } by {
    spec next = results.changed(matches[at], score)
    prove sheet.allows(next)
  }
}

pub proof fn can_be_finished(sheet: Sheet) {
  claim any results: Results { sheet.allows(results) }

  each_cell_has_a_fixture(max_teams)
  prove sheet.allows(first_scores(sheet, fixtures(max_teams)))
}

spec fn first_scores(sheet: Sheet, matches: [Pairing]) -> Results {
  claim every pairing in matches {
    sheet.at(pairing).allows(result.at(pairing))
      and sheet.at(pairing.flipped()).allows(result.at(pairing.flipped()))
  }

  last = matches.last() else return Results()
  first_scores(sheet, matches[..matches.size - 1]).changed(last, sheet.at(last).scores()[0])
}

pub proof fn narrower_has_less_doubt(narrow: Sheet, wide: Sheet) {
  require narrow.is_within(wide)
  claim narrow.doubt() <= wide.doubt()
  claim wide.is_within(narrow) or narrow.doubt() < wide.doubt()

  spec matches = fixtures(max_teams)
  each_cell_has_a_fixture(max_teams)
  less_doubt_in(narrow, wide, matches)
  prove every pairing: Pairing {
    if wide.at(pairing).is_within(narrow.at(pairing)) {
      wide.at(pairing.flipped()).is_within(narrow.at(pairing.flipped()))
    }
  } by {
    both_views_agree(narrow, pairing)
    both_views_agree(wide, pairing)
  }
}

proof fn less_doubt_in(narrow: Sheet, wide: Sheet, matches: [Pairing]) {
  require narrow.is_within(wide)

  spec less = matches.sum(it => all_scores.count(score => narrow.at(it).allows(score)))
  spec more = matches.sum(it => all_scores.count(score => wide.at(it).allows(score)))
  claim less <= more
  claim less < more or every it in matches { wide.at(it).is_within(narrow.at(it)) }

  if matches.last() is some(last) {
    less_doubt_in(narrow, wide, matches[..matches.size - 1])
    fewer_scores(narrow.at(last), wide.at(last), all_scores)
  }
}

proof fn fewer_scores(narrow: Note, wide: Note, scores: [Score]) {
  require narrow.is_within(wide)

  spec less = scores.count(score => narrow.allows(score))
  spec more = scores.count(score => wide.allows(score))
  claim less <= more
  claim less < more or every score in scores { wide.allows(score) == narrow.allows(score) }
}

pub proof fn narrower_has_tighter_bounds(
  narrow: Sheet,
  wide: Sheet,
  matches: [Pairing],
  stat: Stat,
) {
  require narrow.is_within(wide)
  claim wide.least(matches, stat)
    <= narrow.least(matches, stat)
    <= narrow.most(matches, stat)
    <= wide.most(matches, stat)

  prove every it in matches {
    wide.at(it).span(stat).low
      <= narrow.at(it).span(stat).low
      <= narrow.at(it).span(stat).high
      <= wide.at(it).span(stat).high
  }
}
