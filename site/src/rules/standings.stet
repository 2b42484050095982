// The table that the player's own sheet adds up to, and how it compares with the evidence.
import fields
import ./fact { Fact, goals_balance, total_of }
import ./puzzle { Puzzle }
import ./results { Results }
import ./schedule { Team, TeamCount, fixtures, matches_of, teams }
import ./score { Goals, Score }
import ./sheet { Sheet }

pub data Standing {
  team: Team,
  won: Int,
  drawn: Int,
  lost: Int,
  scored: Int,
  conceded: Int,
  points: Int,
}

pub Standing is fields.Fields

// A result counts as soon as it's noted, and so do one side's goals. The leader comes first.
pub fn standings(sheet: Sheet, count: TeamCount) -> List<Standing> {
  claim result.size == count
  claim every row in result { row.points == 3 * row.won + row.drawn }
  claim result.sum(row => row.scored) == result.sum(row => row.conceded)

  goals = sure_goals(sheet, count)
  proof goals_balance(goals, count)
  var rows = teams(count).map(team => standing(sheet, goals, count, team))
  prove rows.sum(row => row.scored)
    == teams(count).sum(team => total_of(goals, count, :team(team), :scored))
  prove rows.sum(row => row.conceded)
    == teams(count).sum(team => total_of(goals, count, :team(team), :conceded))
  rows.sort_by(row => (-row.points, row.conceded - row.scored, -row.scored))
  rows
}

fn standing(sheet: Sheet, goals: Results, count: TeamCount, team: Team) -> Standing {
  claim result.scored == total_of(goals, count, :team(team), :scored)
  claim result.conceded == total_of(goals, count, :team(team), :conceded)

  matches = matches_of(team, count)
  won = sheet.tally(matches, :won)
  drawn = sheet.tally(matches, :drawn)
  Standing {
    team,
    won,
    drawn,
    lost: sheet.tally(matches, :lost),
    scored: total_of(goals, count, :team(team), :scored),
    conceded: total_of(goals, count, :team(team), :conceded),
    points: 3 * won + drawn,
  }
}

// The goals on the sheet, with 0 for those that aren't settled.
fn sure_goals(sheet: Sheet, count: TeamCount) -> Results {
  var goals = Results()
  for pairing in fixtures(count) {
    note = sheet.at(pairing)
    goals.set(pairing, Score {
      scored: Goals(note.sure(:scored) else 0),
      conceded: Goals(note.sure(:conceded) else 0),
    })
  }

  goals
}

// The teams that nobody is ahead of, on points, then goal difference, then goals scored.
pub fn leaders(rows: [Standing]) -> List<Team> {
  top = rows.first() else return []
  level = rows.filter(
    row => (row.points, row.scored, row.conceded) == (top.points, top.scored, top.conceded)
  )
  level.map(row => row.team)
}

pub type Verdict = open | met | broken

// This never looks at the answer, so it gives nothing away.
pub fn verdict(sheet: Sheet, count: TeamCount, fact: Fact) -> Verdict {
  // However the sheet is finished, a met fact stays true and a broken one stays false.
  claim every results: Results {
    if sheet.allows(results) and result != :open { fact.holds(results, count) == (result == :met) }
  }

  // Neither is held back: a fact is only open while the sheet can still be finished either way.
  claim if result == :open {
    (any results: Results { sheet.allows(results) and fact.holds(results, count) })
      and (any results: Results { sheet.allows(results) and not fact.holds(results, count) })
  }

  totals = sheet.totals(fact.scope.matches(count), fact.stat)
  if not totals.has(fact.total) { return :broken }
  if totals.all(total => total == fact.total) { :met } else { :open }
}

pub fn is_solved(puzzle: Puzzle, sheet: Sheet) -> Bool {
  fixtures(puzzle.evidence.team_count)
    .all(pairing => sheet.at(pairing).score() == puzzle.answer.at(pairing))
}
