import ./schedule { matches_of }
import ./sheet { Sheet }

test "the columns have the ranges that were worked out by hand for four teams and for six" {
  expect Column.all.map(it => (it.range(4).low, it.range(4).high))
    == [(0, 3), (0, 3), (0, 3), (0, 15), (0, 15), (-15, 15), (0, 9)]
  expect Column.all.map(it => (it.range(6).low, it.range(6).high))
    == [(0, 5), (0, 5), (0, 5), (0, 25), (0, 25), (-25, 25), (0, 15)]
}

test "a range is just what a team could reach" {
  (count, column) = (TeamCount(each(3..=6)), each(Column.all))
  expect column.range(count) == Sheet.blank().bounds(matches_of(0, count), column.stat)
}
