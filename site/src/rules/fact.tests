import ./samples { pair, sample_results, score }

fn column(stat: Stat) -> List<Int> {
  teams(4).map(team => total_of(sample_results(), 4, :team(team), stat))
}

fn in_league(stat: Stat) -> Int { total_of(sample_results(), 4, :league, stat) }

test "each column of the table adds up as it does by hand" {
  expect column(:won) == [2, 0, 1, 1]
  expect column(:drawn) == [1, 1, 2, 0]
  expect column(:lost) == [0, 2, 0, 2]
  expect column(:scored) == [5, 2, 3, 2]
  expect column(:conceded) == [1, 4, 2, 5]
  expect column(:points) == [7, 1, 5, 3]
  expect column(:goal_difference) == [4, -2, 1, -3]
}

test "the commentator counts each match once" {
  expect in_league(:goals) == 12
  expect in_league(:drawn) == 2
  expect in_league(:scoreless) == 1
  expect in_league(:both_scored) == 3
  expect in_league(:won_by(1)) == 3
  expect in_league(:ended(score(2, 1))) == 2
  expect in_league(:ended(score(1, 0))) == 1
  expect column(:clean_sheets) == [2, 0, 1, 1]
  expect column(:blanks) == [1, 1, 1, 1]
  expect total_of(sample_results(), 4, :meeting(pair(3, 0)), :goals) == 3
}
