import ./samples { pair, score }
import ./schedule { matches_of }

fn begun() -> Sheet {
  var sheet = Sheet.blank()
  sheet.set(pair(1, 0), Note.around([score(1, 2)]))
  sheet.set(pair(0, 2), Note.around([score(1, 1), score(3, 3)]))
  sheet
}

test "a tally counts what's sure, and bounds allow for the rest" {
  matches = matches_of(0, 4)
  expect begun().tally(matches, :points) == 4 and begun().tally(matches, :scored) == 2
  expect begun().bounds(matches, :points) == Bounds { low: 4, high: 7 }
  expect begun().bounds(matches, :scored) == Bounds { low: 3, high: 10 }
}

test "a sheet is complete when each match of the league has one score left" {
  var sheet = begun()
  sheet.set(pair(1, 2), Note.around([score(0, 0)]))
  expect not sheet.is_complete(3)
  sheet.set(pair(2, 0), Note.around([score(3, 3)]))
  expect sheet.is_complete(3) and not sheet.is_complete(4)
}

test "a saved sheet is refused if it leaves a match with no score" {
  saved = json.encode(begun())
  expect json.try_decode<Sheet>(saved) == begun()
  expect json.try_decode<Sheet>(saved.replace(`"scored":63`, `"scored":0`)) is none
}
