import ./league { League }
import ./note { Note }
import ./samples { entry, half_done, pair, score }
import ./setter { set_puzzle }

fn worked_out(evidence: Evidence, sheet: Sheet, source: Source) -> List<Fact> {
  premises(evidence, sheet).filter(it => it.source == source).map(it => it.fact)
}

fn record_from(entries: List<Fact>) -> List<Fact> {
  worked_out(Evidence { team_count: 4, entries, commentary: [] }, Sheet.blank(), :record)
}

test "four points from three matches are a win, a draw and a defeat" {
  expect record_from([entry(2, :points, 4)])
    == [entry(2, :won, 1), entry(2, :drawn, 1), entry(2, :lost, 1)]
}

test "three points could be a win or three draws, until another entry says which" {
  expect record_from([entry(0, :points, 3)]).is_empty()
  expect record_from([entry(0, :points, 3), entry(0, :won, 0)])
    == [entry(0, :drawn, 3), entry(0, :lost, 0)]
}

test "a goal difference needs both figures" {
  entries: List<Fact> = [entry(0, :scored, 2), entry(0, :conceded, 5), entry(1, :scored, 4)]
  evidence = Evidence { team_count: 3, entries, commentary: [] }
  expect worked_out(evidence, Sheet.blank(), :difference) == [entry(0, :goal_difference, -3)]
}

test "the last unknown figure for goals is whatever balances the columns" {
  entries: List<Fact> = [
    entry(0, :scored, 2), entry(1, :scored, 4), entry(2, :scored, 1), entry(2, :conceded, 2),
  ]
  evidence = Evidence { team_count: 3, entries, commentary: [] }
  var sheet = Sheet.blank()
  expect worked_out(evidence, sheet, :balance(7)).is_empty()

  // Now the sheet shows that team 0 let in 4.
  sheet.set(pair(0, 1), Note.around([score(1, 3)]))
  sheet.set(pair(0, 2), Note.around([score(1, 1)]))
  expect worked_out(evidence, sheet, :balance(7)) == [entry(1, :conceded, 1)]
}

test "the clues that a hint marks are enough to work out its premise" {
  set_time_limit(2m)
  number = each(1..=5)
  puzzle = set_puzzle(each(League.all), number)
  (evidence, sheet) = (puzzle.evidence, half_done(puzzle, number))
  for premise in premises(evidence, sheet) {
    marked = Evidence {
      ..evidence,
      entries: evidence.entries.filter(it => premise.cites(it)),
      commentary: evidence.commentary.filter(it => premise.cites(it)),
    }

    expect premises(marked, sheet).has(premise)
    if premise.source is not :balance(_) {
      expect (marked.entries + marked.commentary).all(it => it.scope == premise.fact.scope)
    }
  }
}
