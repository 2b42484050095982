// The facts that a deduction may start from: those that the player is given, and those that follow
// from them by the arithmetic of a league table.
import ./evidence { Evidence }
import ./fact { Fact, goals_balance, total_of }
import ./record
import ./results { Results }
import ./schedule { Team, TeamCount, matches_of, teams }
import ./sheet { Sheet, narrower_has_tighter_bounds }
import ./stat { Stat }

part proofs/premise

pub type Source =
  | entry
  | commentary
  | record                   // No other count fits the team's surviving wins, draws and points.
  | difference               // Goals for, less goals against.
  | balance(all_goals: Int)  // The two columns of goals have to add up to the same.

pub data Premise { fact: Fact, source: Source }

// Whether the premise is, or is worked out from, this entry or line of commentary.
pub fn Premise.cites(self, clue: Fact) -> Bool {
  is_same_team = clue.scope == @fact.scope
  match @source {
    :entry | :commentary => clue == @fact
    :record => is_same_team and clue.stat is :won | :drawn | :points
    :difference => is_same_team and clue.stat is :scored | :conceded
    :balance(_) => clue.stat is :scored | :conceded
  }
}

// The premise comes from where its source says, so the player can find it on the page.
pub spec fn Premise.is_backed_by(self, evidence: Evidence, sheet: Sheet) -> Bool {
  if @source == :entry { return evidence.entries.has(@fact) }
  if @source == :commentary { return evidence.commentary.has(@fact) }
  :team(team) = @fact.scope else return false
  if team >= evidence.team_count { return false }
  match @source {
    :record => @fact.stat is :won | :drawn | :lost
      and evidence.entry(team, @fact.stat) is none
      and record.agreed_count(evidence, team, @fact.stat) == @fact.total
    :balance(all_goals) => balances(evidence, sheet, team, @fact.stat, @fact.total, all_goals)
    else => @fact.stat == :goal_difference
      and evidence.entry(team, :scored) is some(scored)
      and evidence.entry(team, :conceded) is some(conceded)
      and @fact.total == scored - conceded
  }
}

// Every other figure for goals is known, and with this one both columns add up to `all_goals`.
spec fn balances(
  evidence: Evidence,
  sheet: Sheet,
  team: Team,
  stat: Stat,
  total: Int,
  all_goals: Int,
) -> Bool {
  require team < evidence.team_count

  everyone = teams(evidence.team_count)
  (above, below) = (everyone[..team], everyone[team + 1..])
  opposite = if stat == :scored { Stat.conceded } else { Stat.scored }
  stat is :scored | :conceded
    and evidence.entry(team, stat) is none
    and are_known(evidence, sheet, everyone, opposite)
    and are_known(evidence, sheet, above, stat)
    and are_known(evidence, sheet, below, stat)
    and all_goals == figures(evidence, sheet, everyone, opposite)
    and all_goals
      == figures(evidence, sheet, above, stat) + total + figures(evidence, sheet, below, stat)
}

spec fn are_known(evidence: Evidence, sheet: Sheet, some_teams: [Team], stat: Stat) -> Bool {
  every team in some_teams {
    evidence.entry(team, stat) is not none
      or sheet.least(matches_of(team, evidence.team_count), stat)
        == sheet.most(matches_of(team, evidence.team_count), stat)
  }
}

spec fn figures(evidence: Evidence, sheet: Sheet, some_teams: [Team], stat: Stat) -> Int {
  some_teams.sum(
    team => evidence.entry(team, stat) else sheet.least(matches_of(team, evidence.team_count), stat)
  )
}

// The plainest come first.
pub fn premises(evidence: Evidence, sheet: Sheet) -> List<Premise> {
  claim every results: Results {
    if evidence.fits(results) and sheet.allows(results) {
      every premise in result { premise.fact.holds(results, evidence.team_count) }
    }
  }

  claim every premise in result { premise.is_backed_by(evidence, sheet) }

  claim every premise: Premise {
    if premise.is_backed_by(evidence, sheet) { result.has(premise) }
  }

  var found = evidence.entries.map(fact => Premise { fact, source: :entry })
  found.append(evidence.commentary.map(fact => Premise { fact, source: :commentary }))
  for team in teams(evidence.team_count) { found.append(about_team(evidence, sheet, team)) }

  found
}

// What can be worked out about one team.
fn about_team(evidence: Evidence, sheet: Sheet, team: Team) -> List<Premise> {
  require team < evidence.team_count
  claim every results: Results {
    if evidence.fits(results) and sheet.allows(results) {
      every premise in result { premise.fact.holds(results, evidence.team_count) }
    }
  }

  claim every premise in result { premise.is_backed_by(evidence, sheet) }
  claim every premise: Premise {
    if premise.source is not :entry | :commentary
        and premise.fact.scope == :team(team)
        and premise.is_backed_by(evidence, sheet) {
      result.has(premise)
    }
  }

  attempts = [
    from_record(evidence, team, :won),
    from_record(evidence, team, :drawn),
    from_record(evidence, team, :lost),
    from_difference(evidence, team),
    from_balance(evidence, sheet, team, :scored),
    from_balance(evidence, sheet, team, :conceded),
  ]
  attempts.filter_map(attempt => attempt)
}

fn from_record(evidence: Evidence, team: Team, stat: Stat) -> Premise? {
  require team < evidence.team_count and stat is :won | :drawn | :lost
  claim every results: Results {
    if evidence.fits(results) and result is some(premise) {
      premise.fact.holds(results, evidence.team_count)
    }
  }

  if evidence.entry(team, stat) is not none { return none }
  total = try record.agreed_count(evidence, team, stat)
  Premise { fact: Fact { scope: :team(team), stat, total }, source: :record }
}

fn from_difference(evidence: Evidence, team: Team) -> Premise? {
  claim every results: Results {
    if evidence.fits(results) and result is some(premise) {
      premise.fact.holds(results, evidence.team_count)
    }
  }

  total = (try evidence.entry(team, :scored)) - (try evidence.entry(team, :conceded))
  Premise { fact: Fact { scope: :team(team), stat: :goal_difference, total }, source: :difference }
}

// Recovers an erased figure for goals, once it's the only one that isn't known.
fn from_balance(evidence: Evidence, sheet: Sheet, team: Team, stat: Stat) -> Premise? {
  require team < evidence.team_count and stat is :scored | :conceded
  claim every results: Results {
    if evidence.fits(results) and sheet.allows(results) and result is some(premise) {
      premise.fact.holds(results, evidence.team_count)
    }
  }

  claim if result is some(premise) { premise.is_backed_by(evidence, sheet) }
  claim every premise: Premise {
    if premise.source is :balance(_)
        and premise.fact.scope == :team(team)
        and premise.fact.stat == stat
        and premise.is_backed_by(evidence, sheet) {
      result == premise
    }
  }

  if evidence.entry(team, stat) is not none { return none }
  everyone = teams(evidence.team_count)
  opposite = if stat == :scored { Stat.conceded } else { Stat.scored }
  all_goals = try known_total(evidence, sheet, everyone, opposite)
  above = try known_total(evidence, sheet, everyone[..team], stat)
  below = try known_total(evidence, sheet, everyone[team + 1..], stat)
  fact = Fact { scope: :team(team), stat, total: all_goals - above - below }
  prove every results: Results {
    if evidence.fits(results) and sheet.allows(results) { fact.holds(results, evidence.team_count) }
  } by {
    goals_balance(results, evidence.team_count)
    column_in_parts(results, evidence.team_count, team, stat)
  }

  Premise { fact, source: :balance(all_goals) }
}

// Adds up a column for some teams, if each one's figure survives or can be read off the sheet.
fn known_total(evidence: Evidence, sheet: Sheet, some_teams: [Team], stat: Stat) -> Int? {
  claim every results: Results {
    if evidence.fits(results) and sheet.allows(results) and result is some(total) {
      total == some_teams.sum(team => total_of(results, evidence.team_count, :team(team), stat))
    }
  }

  claim (result is not none) == are_known(evidence, sheet, some_teams, stat)
  claim if result is some(total) { total == figures(evidence, sheet, some_teams, stat) }

  var total = 0
  for team in some_teams {
    if evidence.entry(team, stat) is some(entry) {
      total += entry
      continue
    }

    bounds = sheet.bounds(matches_of(team, evidence.team_count), stat)
    if bounds.low != bounds.high { return none }
    total += bounds.low
  }

  total
}
