import ./samples { entry, pair, score }
import ./schedule { fixtures }

fn from_entry(sheet: Sheet, fact: Fact) -> List<Deduction> {
  deductions(sheet, 3, Premise { fact, source: :entry })
}

test "a team that scored nothing scored nothing in each match" {
  found = from_entry(Sheet.blank(), entry(1, :scored, 0))
  expect found.map(it => it.pairing) == [pair(1, 0), pair(1, 2)]
  expect found.all(it => it.note.sure(:scored) == 0 and it.note.sure(:conceded) is none)
}

test "the last match gets the goals that the others leave" {
  var sheet = Sheet.blank()
  sheet.set(pair(0, 1), Note.around([score(3, 1)]))
  [only] = from_entry(sheet, entry(0, :scored, 5)) else panic("expected one deduction")
  expect only.pairing == pair(0, 2) and only.others == [pair(0, 1)]
  expect only.share == Bounds { low: 2, high: 2 } and only.note.sure(:scored) == 2
}

test "one win in two open matches says nothing yet" {
  expect from_entry(Sheet.blank(), entry(0, :won, 1)).is_empty()
}

test "a sheet that contradicts the premise gives no deduction" {
  var sheet = Sheet.blank()
  sheet.set(pair(0, 1), Note.around([score(3, 1)]))
  expect from_entry(sheet, entry(0, :scored, 1)).is_empty()
}

test "a small table is solved, and one with too little left isn't" {
  entries: List<Fact> = [
    entry(0, :points, 6), entry(0, :scored, 2), entry(1, :drawn, 1), entry(2, :scored, 3),
  ]
  evidence = Evidence { team_count: 3, entries, commentary: [] }
  sheet = deduce_all(evidence, Sheet.blank())
  expect fixtures(3).map(it => sheet.at(it).score()?.text() else "?") == ["1–0", "1–0", "3–3"]
  expect is_deducible(evidence)
  expect not is_deducible(Evidence { ..evidence, entries: entries[..3] })
}
