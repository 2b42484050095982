// Works out a team's wins, draws or defeats from what survives of its row.
import ./evidence { Evidence }
import ./fact { each_match_has_one_outcome, three_for_a_win_and_one_for_a_draw, total_of }
import ./results { Results }
import ./schedule { Team, TeamCount }
import ./stat { Stat }

type MatchCount = Int where 0 <= it <= 5

// The rest of a team's matches are defeats.
data Record { won: MatchCount, drawn: MatchCount }

const match_counts: List<MatchCount> = [0, 1, 2, 3, 4, 5]

const all_records: List<Record> =
  match_counts.flat_map(won => match_counts.map(drawn => Record { won, drawn }))

// Returns none unless every record that fits the row has the same count.
pub fn agreed_count(evidence: Evidence, team: Team, stat: Stat) -> Int? {
  require team < evidence.team_count and stat is :won | :drawn | :lost
  claim every results: Results {
    if evidence.fits(results) and result is some(count) {
      count == total_of(results, evidence.team_count, :team(team), stat)
    }
  }

  // The row alone forces it, without the other teams' rows or the commentary.
  claim every record: Record {
    if result is some(count)
        and record.fits(
          evidence.team_count - 1,
          evidence.entry(team, :won),
          evidence.entry(team, :drawn),
          evidence.entry(team, :points),
        ) {
      record.count_of(stat, evidence.team_count - 1) == count
    }
  }

  played = evidence.team_count - 1
  fitting = records_for(
    played,
    evidence.entry(team, :won),
    evidence.entry(team, :drawn),
    evidence.entry(team, :points),
  )
  prove every results: Results {
    if evidence.fits(results) { fitting.has(true_record(results, evidence.team_count, team)) }
  }

  count = (try fitting.first()).count_of(stat, played)
  if fitting.all(record => record.count_of(stat, played) == count) { count } else { none }
}

fn records_for(played: MatchCount, won: Int?, drawn: Int?, points: Int?) -> List<Record> {
  claim every record: Record {
    if record.fits(played, won, drawn, points) { result.has(record) }
  }

  all_records.filter(record => record.fits(played, won, drawn, points))
}

fn Record.fits(self, played: MatchCount, won: Int?, drawn: Int?, points: Int?) -> Bool {
  @won + @drawn <= played
    and (won is none or won == @won)
    and (drawn is none or drawn == @drawn)
    and (points is none or points == 3 * @won + @drawn)
}

fn Record.count_of(self, stat: Stat, played: MatchCount) -> Int {
  match stat {
    :won => @won
    :drawn => @drawn
    else => played - @won - @drawn
  }
}

spec fn true_record(results: Results, count: TeamCount, team: Team) -> Record {
  require team < count
  claim result.won + result.drawn + total_of(results, count, :team(team), :lost) == count - 1 by {
    each_match_has_one_outcome(results, count, team)
  }

  claim 3 * result.won + result.drawn == total_of(results, count, :team(team), :points) by {
    three_for_a_win_and_one_for_a_draw(results, count, team)
  }

  Record {
    won: total_of(results, count, :team(team), :won),
    drawn: total_of(results, count, :team(team), :drawn),
  }
}
