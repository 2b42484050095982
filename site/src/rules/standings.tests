import ./pencil { choose }
import ./samples { entry, pair, sample_results, score }
import ./setter { set_puzzle }

fn filled(results: Results, count: TeamCount) -> Sheet {
  var sheet = Sheet.blank()
  for pairing in fixtures(count) { sheet.set(pairing, Note.around([results.at(pairing)])) }

  sheet
}

fn lines(sheet: Sheet, count: TeamCount) -> List<Text> {
  standings(sheet, count)
    .map(it => "{it.team}: {it.won} {it.drawn} {it.lost} {it.scored}-{it.conceded} {it.points}")
}

test "a full sheet gives the table that was worked out by hand" {
  sheet = filled(sample_results(), 4)
  expect lines(sheet, 4) == ["0: 2 1 0 5-1 7", "2: 1 2 0 3-2 5", "3: 1 0 2 2-5 3", "1: 0 1 2 2-4 1"]
  expect leaders(standings(sheet, 4)) == [0]
}

test "a win counts before its score does, and goals before their outcome" {
  var sheet = Sheet.blank()
  sheet.set(pair(2, 0), choose(Note.blank(), :outcome(:win)))
  sheet.set(pair(1, 0), choose(Note.blank(), :scored(2)))
  expect lines(sheet, 3) == ["2: 1 0 0 0-0 3", "1: 0 0 0 2-0 0", "0: 0 0 1 0-2 0"]
}

test "teams that are level on points are split by goal difference, and then by goals" {
  var results = Results()
  results.set(pair(0, 1), score(3, 0))
  results.set(pair(1, 2), score(5, 4))
  results.set(pair(2, 0), score(1, 0))
  expect standings(filled(results, 3), 3).map(it => it.team) == [0, 2, 1]
  results.set(pair(0, 1), score(1, 0))
  results.set(pair(2, 0), score(2, 1))
  expect standings(filled(results, 3), 3).map(it => it.team) == [2, 1, 0]
  expect leaders(standings(filled(Results(), 3), 3)) == [0, 1, 2]
}

test "an entry is open until it's certain to be met, or can't be" {
  var sheet = Sheet.blank()
  sheet.set(pair(0, 1), choose(Note.blank(), :outcome(:win)))
  expect verdict(sheet, 3, entry(0, :won, 1)) == :open
  expect verdict(sheet, 3, entry(0, :scored, 0)) == :broken
  expect verdict(sheet, 3, entry(1, :points, 4)) == :broken
  sheet.set(pair(0, 2), choose(Note.blank(), :outcome(:draw)))
  expect verdict(sheet, 3, entry(0, :won, 1)) == :met
}

test "a total that falls between those that are left is broken" {
  expect verdict(Sheet.blank(), 3, entry(0, :points, 5)) == :broken
  var sheet = Sheet.blank()
  sheet.set(pair(0, 1), Note.around([score(1, 0), score(3, 0)]))
  sheet.set(pair(0, 2), Note.around([score(0, 0), score(4, 0)]))
  possible = [1, 2, 3, 4, 5, 6, 7].filter(it => verdict(sheet, 3, entry(0, :scored, it)) == :open)
  expect possible == [1, 3, 5, 7]
}

test "only the answer solves a puzzle" {
  puzzle = set_puzzle(:garage, 1)
  var sheet = filled(puzzle.answer, 3)
  expect is_solved(puzzle, sheet) and not is_solved(puzzle, Sheet.blank())
  sheet.set(pair(1, 2), Note.around([score(5, 5)]))
  expect not is_solved(puzzle, sheet)
}
