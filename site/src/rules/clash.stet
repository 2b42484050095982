// Finds figures in the damaged table that can't all be true. It never sees the answer or the grid.
import ./evidence { Evidence }
import ./figures { Column, Figures, Space }
import ./schedule { Team, teams }

pub type Clash =
  | record(Team)      // Among Won, Drew, Lost and Pts.
  | difference(Team)  // Among For, Agst and Diff.
  | columns(scored: Int, conceded: Int)

// The rows come in order, and then the columns.
pub fn clashes(evidence: Evidence, figures: Figures) -> List<Clash> {
  var found = List<Clash>()
  for team in teams(evidence.team_count) {
    if not has_a_record(evidence, figures, team) { found.push(:record(team)) }
    if not has_a_difference(evidence, figures, team) { found.push(:difference(team)) }
  }

  if column_total(evidence, figures, :scored) is some(scored)
      and column_total(evidence, figures, :conceded) is some(conceded)
      and scored != conceded {
    found.push(:columns(scored, conceded))
  }

  found
}

fn has_a_record(evidence: Evidence, figures: Figures, team: Team) -> Bool {
  played = evidence.team_count - 1
  for won in 0..=played {
    for drawn in 0..=played - won {
      if admits(evidence, figures, team, :won, won)
          and admits(evidence, figures, team, :drawn, drawn)
          and admits(evidence, figures, team, :lost, played - won - drawn)
          and admits(evidence, figures, team, :points, 3 * won + drawn) {
        return true
      }
    }
  }

  false
}

fn has_a_difference(evidence: Evidence, figures: Figures, team: Team) -> Bool {
  most = Column.scored.range(evidence.team_count).high
  for scored in 0..=most {
    if not admits(evidence, figures, team, :scored, scored) { continue }
    for conceded in 0..=most {
      if admits(evidence, figures, team, :conceded, conceded)
          and admits(evidence, figures, team, :difference, scored - conceded) {
        return true
      }
    }
  }

  false
}

// The space is empty, or has this number.
fn admits(evidence: Evidence, figures: Figures, team: Team, column: Column, number: Int) -> Bool {
  (figures.shown(evidence, Space { team, column }) else number) == number
}

// Returns none unless the column is full.
fn column_total(evidence: Evidence, figures: Figures, column: Column) -> Int? {
  var total = 0
  for team in teams(evidence.team_count) {
    total += try figures.shown(evidence, Space { team, column })
  }

  total
}
