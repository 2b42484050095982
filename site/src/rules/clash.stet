// Finds figures in the damaged table that can't all be true. It never sees the answer or the grid.
import ./columns { Column }
import ./evidence { Evidence }
import ./figures { Figures, Space, true_figures_are_in_range }
import ./fact {
  each_match_has_one_outcome, goals_balance, three_for_a_win_and_one_for_a_draw, total_of,
}
import ./results { Results }
import ./schedule { Team, teams }

part proofs/clash

pub type Clash =
  | record(Team)      // Among Won, Drew, Lost and Pts.
  | difference(Team)  // Among For, Agst and Diff.
  | columns(scored: Int, conceded: Int)

// Some numbers in range for the row's empty spaces make its matches and its points add up.
spec fn record_can_add_up(evidence: Evidence, figures: Figures, team: Team) -> Bool {
  any won: Int {
    any drawn: Int {
      can_hold(evidence, figures, team, :won, won)
        and can_hold(evidence, figures, team, :drawn, drawn)
        and can_hold(evidence, figures, team, :lost, evidence.team_count - 1 - won - drawn)
        and can_hold(evidence, figures, team, :points, 3 * won + drawn)
    }
  }
}

// The same for its goals, which have no figure in common with its record.
spec fn goals_can_add_up(evidence: Evidence, figures: Figures, team: Team) -> Bool {
  any scored: Int {
    any conceded: Int {
      can_hold(evidence, figures, team, :scored, scored)
        and can_hold(evidence, figures, team, :conceded, conceded)
        and can_hold(evidence, figures, team, :difference, scored - conceded)
    }
  }
}

spec fn can_hold(
  evidence: Evidence,
  figures: Figures,
  team: Team,
  column: Column,
  number: Int,
) -> Bool {
  range = column.range(evidence.team_count)
  figure = figures.shown(evidence, Space { team, column })
  range.low <= number <= range.high and (if figure is some(there) { there == number })
}

spec fn adds_up_to(evidence: Evidence, figures: Figures, column: Column, total: Int) -> Bool {
  everyone = teams(evidence.team_count)
  (every team in everyone { figures.shown(evidence, Space { team, column }) is not none })
    and total == everyone.sum(team => figures.shown(evidence, Space { team, column }) else 0)
}

spec fn Clash.is_real(self, evidence: Evidence, figures: Figures) -> Bool {
  match self {
    :record(team) => team < evidence.team_count and not record_can_add_up(evidence, figures, team)
    :difference(team) =>
      team < evidence.team_count and not goals_can_add_up(evidence, figures, team)
    :columns(scored, conceded) => scored != conceded
      and adds_up_to(evidence, figures, :scored, scored)
      and adds_up_to(evidence, figures, :conceded, conceded)
  }
}

// The rows come in order, and then the columns.
pub fn clashes(evidence: Evidence, figures: Figures) -> List<Clash> {
  claim every clash: Clash { result.has(clash) == clash.is_real(evidence, figures) }

  var found = List<Clash>()
  for at, team in teams(evidence.team_count) {
    invariant every clash: Clash {
      found.has(clash)
        == (clash is :record(done) | :difference(done)
          and done < at
          and clash.is_real(evidence, figures))
    }

    if not has_a_record(evidence, figures, team) { found.push(:record(team)) }
    if not has_a_difference(evidence, figures, team) { found.push(:difference(team)) }
  }

  if column_total(evidence, figures, :scored) is some(scored)
      and column_total(evidence, figures, :conceded) is some(conceded)
      and scored != conceded {
    found.push(:columns(scored, conceded))
  }

  found
}

fn has_a_record(evidence: Evidence, figures: Figures, team: Team) -> Bool {
  claim result == record_can_add_up(evidence, figures, team)

  played = evidence.team_count - 1
  for won in 0..=played {
    for drawn in 0..=played - won {
      if admits(evidence, figures, team, :won, won)
          and admits(evidence, figures, team, :drawn, drawn)
          and admits(evidence, figures, team, :lost, played - won - drawn)
          and admits(evidence, figures, team, :points, 3 * won + drawn) {
        prove can_hold(evidence, figures, team, :won, won)
          and can_hold(evidence, figures, team, :drawn, drawn)
          and can_hold(evidence, figures, team, :lost, evidence.team_count - 1 - won - drawn)
          and can_hold(evidence, figures, team, :points, 3 * won + drawn)
        return true
      }
    }
  }

  false
}

fn has_a_difference(evidence: Evidence, figures: Figures, team: Team) -> Bool {
  claim result == goals_can_add_up(evidence, figures, team)

  most = Column.scored.range(evidence.team_count).high
  for scored in 0..=most {
    if not admits(evidence, figures, team, :scored, scored) { continue }
    for conceded in 0..=most {
      if admits(evidence, figures, team, :conceded, conceded)
          and admits(evidence, figures, team, :difference, scored - conceded) {
        prove can_hold(evidence, figures, team, :scored, scored)
          and can_hold(evidence, figures, team, :conceded, conceded)
          and can_hold(evidence, figures, team, :difference, scored - conceded)
        return true
      }
    }
  }

  false
}

// The space is empty, or has this number.
fn admits(evidence: Evidence, figures: Figures, team: Team, column: Column, number: Int) -> Bool {
  (figures.shown(evidence, Space { team, column }) else number) == number
}

// Returns none unless the column is full.
fn column_total(evidence: Evidence, figures: Figures, column: Column) -> Int? {
  claim every sum: Int {
    (result == sum) == adds_up_to(evidence, figures, column, sum)
  }

  var total = 0
  for team in teams(evidence.team_count) {
    total += try figures.shown(evidence, Space { team, column })
  }

  total
}

// A player whose figures are all true is never told that they clash.
pub proof fn true_figures_never_clash(evidence: Evidence, figures: Figures, results: Results) {
  spec count = evidence.team_count

  require evidence.fits(results) and figures.are_true(evidence, results)

  claim clashes(evidence, figures).is_empty()

  prove every team in teams(count) {
    record_can_add_up(evidence, figures, team) and goals_can_add_up(evidence, figures, team)
  } by {
    true_row_adds_up(evidence, figures, results, team)
  }

  prove every column: Column {
    every total: Int {
      if adds_up_to(evidence, figures, column, total) {
        total == teams(count).sum(team => total_of(results, count, :team(team), column.stat))
      }
    }
  }

  goals_balance(results, count)
  prove every clash: Clash { not clash.is_real(evidence, figures) }
}
