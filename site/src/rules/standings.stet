// The table that the player's own sheet adds up to.
import fields
import ./fact { goals_balance, three_for_a_win_and_one_for_a_draw, total_of }
import ./figures { Space }
import ./note { Note }
import ./puzzle { Puzzle }
import ./results { Results }
import ./schedule { Pairing, Team, TeamCount, each_cell_has_a_fixture, fixtures, matches_of, teams }
import ./score { Goals, Outcome, Score }
import ./sheet { Sheet, both_views_agree }
import ./solved { is_solved }
import ./stat { Stat }

part proofs/standings

pub data Standing {
  team: Team,
  won: Int,
  drawn: Int,
  lost: Int,
  scored: Int,
  conceded: Int,
  points: Int,
}

pub Standing is fields.Fields

// Each figure is the sum of what the team's own row of the grid is sure of.
pub spec fn Standing.adds_up(self, sheet: Sheet, count: TeamCount) -> Bool {
  matches = matches_of(@team, count)
  @team < count
    and @won == matches.count(it => is_sure_of(sheet.at(it), :win))
    and @drawn == matches.count(it => is_sure_of(sheet.at(it), :draw))
    and @lost == matches.count(it => is_sure_of(sheet.at(it), :loss))
    and @scored == matches.sum(it => Int(sheet.at(it).sure(:scored) else 0))
    and @conceded == matches.sum(it => Int(sheet.at(it).sure(:conceded) else 0))
}

spec fn is_sure_of(note: Note, outcome: Outcome) -> Bool {
  every score: Score {
    if note.allows(score) { score.outcome() == outcome }
  }
}

pub spec fn Standing.is_ahead_of(self, other: Standing) -> Bool {
  if @points != other.points { return @points > other.points }
  if @scored - @conceded != other.scored - other.conceded {
    return @scored - @conceded > other.scored - other.conceded
  }

  @scored > other.scored
}

pub spec fn is_ranked(rows: [Standing]) -> Bool {
  every lower in 0..rows.size {
    every higher in 0..lower { not rows[lower].is_ahead_of(rows[higher]) }
  }
}

// A result counts as soon as it's noted, and so do one side's goals. The leader comes first.
pub fn standings(sheet: Sheet, count: TeamCount) -> List<Standing> {
  claim result.size == count
  claim every team in teams(count) {
    any row in result { row.team == team }
  }

  claim every row in result { row.adds_up(sheet, count) }
  claim is_ranked(result)
  claim every row in result { row.points == 3 * row.won + row.drawn }
  claim result.sum(row => row.scored) == result.sum(row => row.conceded)

  goals = sure_goals(sheet, count)
  proof goals_balance(goals, count)
  var rows = teams(count).map(team => standing(sheet, goals, count, team))
  prove rows.sum(row => row.scored)
    == teams(count).sum(team => total_of(goals, count, :team(team), :scored))
  prove rows.sum(row => row.conceded)
    == teams(count).sum(team => total_of(goals, count, :team(team), :conceded))
  rows.sort_by(row => (-row.points, row.conceded - row.scored, -row.scored))
  rows
}

fn standing(sheet: Sheet, goals: Results, count: TeamCount, team: Team) -> Standing {
  proved require team < count and has_all_sure_goals(goals, sheet, count)
  claim result.adds_up(sheet, count)
  claim result.scored == total_of(goals, count, :team(team), :scored)
  claim result.conceded == total_of(goals, count, :team(team), :conceded)

  matches = matches_of(team, count)
  prove every it in matches {
    Int(sheet.at(it).sure(:won) else 0) == if is_sure_of(sheet.at(it), :win) { 1 } else { 0 }
  }

  prove every it in matches {
    Int(sheet.at(it).sure(:drawn) else 0) == if is_sure_of(sheet.at(it), :draw) { 1 } else { 0 }
  }

  prove every it in matches {
    Int(sheet.at(it).sure(:lost) else 0) == if is_sure_of(sheet.at(it), :loss) { 1 } else { 0 }
  }

  prove every it in matches { it.is_in(count) }

  won = sheet.tally(matches, :won)
  drawn = sheet.tally(matches, :drawn)
  Standing {
    team,
    won,
    drawn,
    lost: sheet.tally(matches, :lost),
    scored: total_of(goals, count, :team(team), :scored),
    conceded: total_of(goals, count, :team(team), :conceded),
    points: 3 * won + drawn,
  }
}

// The goals on the sheet, with 0 for those that aren't settled.
fn sure_goals(sheet: Sheet, count: TeamCount) -> Results {
  claim has_all_sure_goals(result, sheet, count)

  var goals = Results()
  matches = fixtures(count)
  for at, pairing in matches {
    invariant every done in matches[..at] {
      has_sure_goals(goals, sheet, done) and has_sure_goals(goals, sheet, done.flipped())
    }

    note = sheet.at(pairing)
    proof sure_from_both_sides(sheet, pairing)
    goals.set(pairing, Score {
      scored: Goals(note.sure(:scored) else 0),
      conceded: Goals(note.sure(:conceded) else 0),
    })
  }

  proof each_cell_has_a_fixture(count)
  goals
}

spec fn has_all_sure_goals(goals: Results, sheet: Sheet, count: TeamCount) -> Bool {
  every pairing: Pairing {
    if pairing.is_in(count) { has_sure_goals(goals, sheet, pairing) }
  }
}

spec fn has_sure_goals(goals: Results, sheet: Sheet, pairing: Pairing) -> Bool {
  goals.at(pairing).scored == (sheet.at(pairing).sure(:scored) else 0)
    and goals.at(pairing).conceded == (sheet.at(pairing).sure(:conceded) else 0)
}

// The teams that nobody is ahead of, on points, then goal difference, then goals scored.
pub fn leaders(rows: [Standing]) -> List<Team> {
  proved require is_ranked(rows)
  claim every team: Team {
    result.has(team) == any row in rows {
      row.team == team and every other in rows { not other.is_ahead_of(row) }
    }
  }

  top = rows.first() else return []
  level = rows.filter(
    row => (row.points, row.scored, row.conceded) == (top.points, top.scored, top.conceded)
  )
  level.map(row => row.team)
}

// How much of a figure the standings have. There's none for a goal difference, which can go down as
// well as up.
pub fn so_far(sheet: Sheet, count: TeamCount, space: Space) -> Int? {
  claim (result is none) == (space.column == :difference or space.team >= count)

  row = try standings(sheet, count).first_where(it => it.team == space.team)
  match space.column {
    :won => row.won
    :drawn => row.drawn
    :lost => row.lost
    :scored => row.scored
    :conceded => row.conceded
    :difference => none
    :points => row.points
  }
}

// At full time, the standings are the table that the scorekeeper had before it fell over.
pub proof fn final_standings_are_true(puzzle: Puzzle, sheet: Sheet, row: Standing) {
  spec count = puzzle.evidence.team_count

  require is_solved(puzzle, sheet) and standings(sheet, count).has(row)

  claim row.won == total_of(puzzle.answer, count, :team(row.team), :won)
  claim row.drawn == total_of(puzzle.answer, count, :team(row.team), :drawn)
  claim row.lost == total_of(puzzle.answer, count, :team(row.team), :lost)
  claim row.scored == total_of(puzzle.answer, count, :team(row.team), :scored)
  claim row.conceded == total_of(puzzle.answer, count, :team(row.team), :conceded)
  claim row.points == total_of(puzzle.answer, count, :team(row.team), :points)

  spec matches = matches_of(row.team, count)
  prove row.adds_up(sheet, count)
  prove every it in matches { it.is_in(count) }
  prove every it in matches { sheet.at(it).is_only(puzzle.answer.at(it)) }
  true_figures(sheet, puzzle.answer, matches)
  three_for_a_win_and_one_for_a_draw(puzzle.answer, count, row.team)
}
