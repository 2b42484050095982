import ./figures { spaces }
import ./league { League }
import ./samples { space }
import ./setter { set_puzzle }

// What clashes in a league of three with nothing surviving, once these are in the Bolts' row.
fn in_one_row(written: [(Column, Int?)]) -> List<Clash> {
  evidence = Evidence { team_count: 3, entries: [], commentary: [] }
  var figures = Figures.blank()
  for (column, figure) in written {
    if figure is some(number) { expect figures.write(evidence, space(1, column), number) }
  }

  clashes(evidence, figures)
}

fn blank_or(low: Int, high: Int) -> List<Int?> {
  List<Int?>.filled_by(high - low + 2, at => if at == 0 { none } else { some(low + at - 1) })
}

test "a record clashes just when no two results give it" {
  // Won, Drew, Lost and Pts.
  records = [[2, 0, 0, 6], [1, 1, 0, 4], [1, 0, 1, 3], [0, 2, 0, 2], [0, 1, 1, 1], [0, 0, 2, 0]]
  (won, drawn) = (each(blank_or(0, 2)), each(blank_or(0, 2)))
  for lost in blank_or(0, 2) {
    for points in blank_or(0, 6) {
      written = [won, drawn, lost, points]
      fits = records.any(
        record => [0, 1, 2, 3].all(at => written[at] is none or written[at] == record[at])
      )
      found = in_one_row([(:won, won), (:drawn, drawn), (:lost, lost), (:points, points)])
      expect found == if fits { [] } else { [Clash.record(1)] }
    }
  }
}

test "a difference clashes just when it's wrong, or leaves a figure out of range" {
  scored = each(blank_or(0, 10))
  for conceded in blank_or(0, 10) {
    for difference in blank_or(-10, 10) {
      fits = match (scored, conceded, difference) {
        (some(ours), some(theirs), some(gap)) => gap == ours - theirs
        (some(ours), none, some(gap)) => 0 <= ours - gap <= 10
        (none, some(theirs), some(gap)) => 0 <= theirs + gap <= 10
        else => true
      }

      found = in_one_row([(:scored, scored), (:conceded, conceded), (:difference, difference)])
      expect found == if fits { [] } else { [Clash.difference(1)] }
    }
  }
}

test "true figures are all taken, and never clash" {
  set_time_limit(2m)
  league = each(League.all)
  puzzle = set_puzzle(league, each(1..=3))
  var figures = Figures.blank()
  for place in spaces(league.team_count).filter(it => it.surviving(puzzle.evidence) is none) {
    expect figures.write(
      puzzle.evidence,
      place,
      place.true_figure(puzzle.answer, league.team_count),
    )
    expect clashes(puzzle.evidence, figures).is_empty()
  }
}
