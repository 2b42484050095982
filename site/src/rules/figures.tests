import ./samples { entry, space }
import ./schedule { matches_of }
import ./sheet { Sheet }

test "the columns have the ranges that were worked out by hand for four teams and for six" {
  expect Column.all.map(it => (it.range(4).low, it.range(4).high))
    == [(0, 3), (0, 3), (0, 3), (0, 15), (0, 15), (-15, 15), (0, 9)]
  expect Column.all.map(it => (it.range(6).low, it.range(6).high))
    == [(0, 5), (0, 5), (0, 5), (0, 25), (0, 25), (-25, 25), (0, 15)]
}

test "a range is just what a team could reach" {
  (count, column) = (TeamCount(each(3..=6)), each(Column.all))
  expect column.range(count) == Sheet.blank().bounds(matches_of(0, count), column.stat)
}

test "a figure is written, changed and rubbed out, but not out of range or over a survivor" {
  evidence = Evidence { team_count: 4, entries: [entry(1, :points, 4)], commentary: [] }
  (won, points) = (space(1, :won), space(1, :points))
  var figures = Figures.blank()
  expect figures.write(evidence, won, 3) and figures.write(evidence, won, 0)
  expect not figures.write(evidence, won, 4) and not figures.write(evidence, won, -1)
  expect not figures.write(evidence, points, 3)
  expect spaces(4).filter_map(it => figures.shown(evidence, it)) == [0, 4]
  figures.rub_out(won)
  expect figures == Figures.blank()
}
