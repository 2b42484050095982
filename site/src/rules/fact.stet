// Every entry of the table and every line of commentary says the same kind of thing: that a stat,
// added up over some matches, comes to a certain total.
import ./results { Results }
import ./schedule { Pairing, Team, TeamCount, are_distinct, fixtures, matches_of, meeting, teams }
import ./stat { Stat }

part proofs/fact

pub type Scope = team(Team) | meeting(Pairing) | league

pub data Fact { scope: Scope, stat: Stat, total: Int }

pub fn Scope.matches(self, count: TeamCount) -> List<Pairing> {
  claim are_distinct(result)
  claim if @is_in(count) {
    every pairing in result { pairing.is_in(count) }
  }

  match self {
    :team(team) => matches_of(team, count)
    :meeting(pairing) => [pairing]
    :league => fixtures(count)
  }
}

// Whether a league of this size has the teams that it names.
pub spec fn Scope.is_in(self, count: TeamCount) -> Bool {
  match self {
    :team(team) => team < count
    :meeting(pairing) => pairing.is_in(count)
    :league => true
  }
}

// It names only teams that played. Unless it's about one team, it doesn't depend on whose side a
// match is seen from, as a count of wins or clean sheets would.
pub spec fn Fact.can_be_said(self, count: TeamCount) -> Bool {
  @scope.is_in(count) and (@scope is :team(_) or @stat.is_same_for_both_teams())
}

pub fn total_of(results: Results, count: TeamCount, scope: Scope, stat: Stat) -> Int {
  scope.matches(count).sum(pairing => stat.of(results.at(pairing)))
}

// The true fact about this scope and stat.
pub fn measure(results: Results, count: TeamCount, scope: Scope, stat: Stat) -> Fact {
  claim result.holds(results, count)

  Fact { scope, stat, total: total_of(results, count, scope, stat) }
}

pub fn Fact.holds(self, results: Results, count: TeamCount) -> Bool {
  total_of(results, count, @scope, @stat) == @total
}

// These are the laws of every league table. The deductions rely on them.

pub proof fn three_for_a_win_and_one_for_a_draw(results: Results, count: TeamCount, team: Team) {
  claim total_of(results, count, :team(team), :points)
    == 3 * total_of(results, count, :team(team), :won)
      + total_of(results, count, :team(team), :drawn)
}

pub proof fn each_match_has_one_outcome(results: Results, count: TeamCount, team: Team) {
  require team < count

  claim total_of(results, count, :team(team), :won)
      + total_of(results, count, :team(team), :drawn)
      + total_of(results, count, :team(team), :lost)
    == count - 1
}

pub proof fn goals_balance(results: Results, count: TeamCount) {
  claim teams(count).sum(team => total_of(results, count, :team(team), :scored))
    == teams(count).sum(team => total_of(results, count, :team(team), :conceded))

  // In the grid of who scored how many against whom, the rows are the goals for and the columns
  // are the goals against.
  prove every team in teams(count) {
    total_of(results, count, :team(team), :scored)
        == teams(count).sum(rival => goals_past(results, team, rival))
      and total_of(results, count, :team(team), :conceded)
        == teams(count).sum(rival => goals_past(results, rival, team))
  } by {
    row_and_column(results, team, teams(count))
  }

  sum_by_rows_or_columns(
    teams(count),
    teams(count),
    (team, rival) => goals_past(results, team, rival),
    team => total_of(results, count, :team(team), :scored),
    team => total_of(results, count, :team(team), :conceded),
  )
}
