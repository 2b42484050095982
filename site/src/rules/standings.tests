import ./marking { choose }
import ./samples { filled, pair, sample_results, score }

fn lines(sheet: Sheet, count: TeamCount) -> List<Text> {
  standings(sheet, count)
    .map(it => "{it.team}: {it.won} {it.drawn} {it.lost} {it.scored}-{it.conceded} {it.points}")
}

test "a full sheet gives the table that was worked out by hand" {
  sheet = filled(sample_results(), 4)
  expect lines(sheet, 4) == ["0: 2 1 0 5-1 7", "2: 1 2 0 3-2 5", "3: 1 0 2 2-5 3", "1: 0 1 2 2-4 1"]
  expect leaders(standings(sheet, 4)) == [0]
}

test "a win counts before its score does, and goals before their outcome" {
  var sheet = Sheet.blank()
  sheet.set(pair(2, 0), choose(Note.blank(), :outcome(:win)))
  sheet.set(pair(1, 0), choose(Note.blank(), :scored(2)))
  expect lines(sheet, 3) == ["2: 1 0 0 0-0 3", "1: 0 0 0 2-0 0", "0: 0 0 1 0-2 0"]
}

test "teams that are level on points are split by goal difference, and then by goals" {
  var results = Results()
  results.set(pair(0, 1), score(3, 0))
  results.set(pair(1, 2), score(5, 4))
  results.set(pair(2, 0), score(1, 0))
  expect standings(filled(results, 3), 3).map(it => it.team) == [0, 2, 1]
  results.set(pair(0, 1), score(1, 0))
  results.set(pair(2, 0), score(2, 1))
  expect standings(filled(results, 3), 3).map(it => it.team) == [2, 1, 0]
  expect leaders(standings(filled(Results(), 3), 3)) == [0, 1, 2]
}
