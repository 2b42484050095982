// Lemmas on the balance of goals.
part of premise

proof fn column_in_parts(results: Results, count: TeamCount, team: Team, stat: Stat) {
  require team < count
  claim teams(count).sum(it => total_of(results, count, :team(it), stat))
    == teams(count)[..team].sum(it => total_of(results, count, :team(it), stat))
      + total_of(results, count, :team(team), stat)
      + teams(count)[team + 1..].sum(it => total_of(results, count, :team(it), stat))
}

// Filling in more of the sheet never takes a premise away.
pub proof fn stays_backed(premise: Premise, evidence: Evidence, narrow: Sheet, wide: Sheet) {
  require narrow.is_within(wide) and premise.is_backed_by(evidence, wide)
  claim premise.is_backed_by(evidence, narrow)

  if premise.source is :balance(_) and premise.fact.scope is :team(team) {
    spec everyone = teams(evidence.team_count)
    spec stat = premise.fact.stat
    stays_known(
      evidence,
      narrow,
      wide,
      everyone,
      if stat == :scored { Stat.conceded } else { Stat.scored },
    )
    stays_known(evidence, narrow, wide, everyone[..team], stat)
    stays_known(evidence, narrow, wide, everyone[team + 1..], stat)
  }
}

proof fn stays_known(
  evidence: Evidence,
  narrow: Sheet,
  wide: Sheet,
  some_teams: [Team],
  stat: Stat,
) {
  require narrow.is_within(wide) and are_known(evidence, wide, some_teams, stat)
  claim are_known(evidence, narrow, some_teams, stat)
  claim figures(evidence, narrow, some_teams, stat) == figures(evidence, wide, some_teams, stat)

  if some_teams.last() is some(last) {
    stays_known(evidence, narrow, wide, some_teams[..some_teams.size - 1], stat)
    narrower_has_tighter_bounds(narrow, wide, matches_of(last, evidence.team_count), stat)
  }
}
