import ../rules/columns { printed_stats }
import ../rules/fact { Scope }
import ../rules/samples { entry, pair, score }
import ../rules/schedule { fixtures, teams }
import ../rules/score as scores { all_scores }
import ./reader { gaps, read_fact, read_list, read_remark }

fn of_league(stat: Stat, total: Int) -> Text { clause(Fact { scope: :league, stat, total }) }

test "a team's entries read as plain clauses" {
  expect clause(entry(1, :won, 2)) == "the Bolts won two matches"
  expect clause(entry(1, :drawn, 0)) == "the Bolts drew no matches"
  expect clause(entry(0, :lost, 1)) == "the Axles lost one match"
  expect clause(entry(2, :scored, 1)) == "the Cogs scored one goal"
  expect clause(entry(2, :conceded, 12)) == "the Cogs let in 12 goals"
  expect clause(entry(5, :points, 4)) == "the Fuses took four points"
  expect clause(entry(3, :goal_difference, -1)) == "the Diodes had a goal difference of −1"
}

test "the commentary says that each count is exact" {
  expect of_league(:scoreless, 1) == "there was just one scoreless match"
  expect of_league(:scoreless, 0) == "no match finished 0–0"
  expect of_league(:drawn, 3) == "exactly three matches ended in a draw"
  expect of_league(:both_scored, 2) == "exactly two matches saw both teams score"
  expect of_league(:won_by(1), 2) == "exactly two matches were won by exactly one goal"
  expect of_league(:won_by(3), 0) == "no match was won by exactly three goals"
  expect of_league(:ended(score(2, 1)), 1) == "just one match finished 2–1, one way or the other"
  expect of_league(:goals, 14) == "the whole tournament had 14 goals"
  expect clause(entry(0, :clean_sheets, 2)) == "the Axles kept exactly two clean sheets"
  expect clause(entry(0, :clean_sheets, 0)) == "the Axles let in a goal in every match"
  expect clause(entry(0, :blanks, 1)) == "the Axles failed to score in just one match"
  expect remark(entry(0, :blanks, 0), []) == "The Axles scored in every match."
  expect remark(Fact { scope: :meeting(pair(1, 2)), stat: :goals, total: 3 }, [])
    == "Bolts v Cogs had three goals in it."
}

// Every kind of thing that a table, a commentator or an explanation adds up.
fn all_topics() -> List<(Scope, Stat)> {
  of_a_team = printed_stats + [:lost, :goal_difference, :clean_sheets, :blanks]
  var of_the_league: List<Stat> = [
    :scoreless, :both_scored, :drawn, :goals, :won_by(1), :won_by(2), :won_by(3),
  ]
  for final in all_scores {
    if final != score(0, 0) { of_the_league.push(:ended(final)) }
  }

  teams(6).flat_map(team => of_a_team.map(stat => (Scope.team(team), stat)))
    + fixtures(6).map(pairing => (Scope.meeting(pairing), Stat.goals))
    + of_the_league.map(stat => (Scope.league, stat))
}

test "every fact reads back from its words" {
  for (scope, stat) in all_topics() {
    least = if stat == :goal_difference { -25 } else { 0 }
    for total in least..=25 {
      fact = Fact { scope, stat, total }
      expect read_fact(clause(fact)) == fact
      expect read_remark(remark(fact, [])) == fact
      expect read_remark(remark(fact, [fact])) == fact
    }
  }
}

test "a team's row is repeated with all of its own entries, and nobody else's" {
  own = [entry(1, :won, 2), entry(1, :drawn, 0), entry(1, :scored, 11), entry(1, :points, 6)]
  evidence = Evidence { team_count: 4, entries: [entry(0, :conceded, 3)] + own, commentary: [] }
  some([deeds]) = gaps(table_row(evidence, 1), "They _.") else panic("not a row")
  expect read_list(deeds).map(it => read_fact("the Bolts {it}")) == own
  expect table_row(evidence, 2) == "Nothing survives of their row."
}

test "a joke is left out only if it has been told" {
  blanks = entry(0, :blanks, 2)
  plain = "The Axles failed to score in exactly two matches."
  expect remark(blanks, [entry(1, :blanks, 1), entry(1, :clean_sheets, 1)]) == plain
  expect remark(blanks, [entry(1, :blanks, 0), entry(1, :clean_sheets, 1)])
    == "{plain} Has anyone shown them the goal?"
}
