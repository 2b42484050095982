import ./marking { choose }
import ./note { Note }
import ./samples { entry, pair, score }

test "an entry is open until it's certain to be met, or can't be" {
  var sheet = Sheet.blank()
  sheet.set(pair(0, 1), choose(Note.blank(), :outcome(:win)))
  expect verdict(sheet, 3, entry(0, :won, 1)) == :open
  expect verdict(sheet, 3, entry(0, :scored, 0)) == :broken
  expect verdict(sheet, 3, entry(1, :points, 4)) == :broken
  sheet.set(pair(0, 2), choose(Note.blank(), :outcome(:draw)))
  expect verdict(sheet, 3, entry(0, :won, 1)) == :met
}

test "a total that falls between those that are left is broken" {
  expect verdict(Sheet.blank(), 3, entry(0, :points, 5)) == :broken
  var sheet = Sheet.blank()
  sheet.set(pair(0, 1), Note.around([score(1, 0), score(3, 0)]))
  sheet.set(pair(0, 2), Note.around([score(0, 0), score(4, 0)]))
  possible = [1, 2, 3, 4, 5, 6, 7].filter(it => verdict(sheet, 3, entry(0, :scored, it)) == :open)
  expect possible == [1, 3, 5, 7]
}
