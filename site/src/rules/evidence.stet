// All that the player is told about a tournament.
import ./columns { printed_stats }
import ./fact { Fact, total_of }
import ./results { Results }
import ./schedule { Team, TeamCount }
import ./stat { Stat }

pub data Evidence {
  team_count: TeamCount,
  entries: List<Fact>,  // What survives of the table.
  commentary: List<Fact>,
}

pub fn Evidence.fits(self, results: Results) -> Bool {
  @entries.all(fact => fact.holds(results, @team_count))
    and @commentary.all(fact => fact.holds(results, @team_count))
}

// Each entry has a cell in the table, and each line of commentary has a meaning in this league.
pub spec fn Evidence.is_printable(self) -> Bool {
  (every fact in @entries {
    fact.scope is :team(team) and team < @team_count and printed_stats.has(fact.stat)
  }) and every fact in @commentary { fact.can_be_said(@team_count) }
}

pub spec fn Evidence.has_every_column(self) -> Bool {
  every stat in printed_stats {
    any fact in @entries { fact.stat == stat }
  }
}

// The figure that the table shows here, unless it has been erased.
pub fn Evidence.entry(self, team: Team, stat: Stat) -> Int? {
  claim every results: Results {
    if @fits(results) and result is some(total) {
      total == total_of(results, @team_count, :team(team), stat)
    }
  }

  claim (result is not none)
    == any fact in @entries { fact.scope == :team(team) and fact.stat == stat }

  @entries.first_where(fact => fact.stat == stat and fact.scope == :team(team))?.total
}
