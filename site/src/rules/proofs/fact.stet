// A lemma on the grid of who scored how many against whom.
part of fact

spec fn goals_past(results: Results, team: Team, rival: Team) -> Int {
  if meeting(team, rival) is some(pairing) { results.at(pairing).scored } else { 0 }
}

proof fn row_and_column(results: Results, team: Team, rivals: [Team]) {
  spec matches = rivals.filter_map(rival => meeting(team, rival))
  claim matches.sum(it => Stat.scored.of(results.at(it)))
    == rivals.sum(rival => goals_past(results, team, rival))
  claim matches.sum(it => Stat.conceded.of(results.at(it)))
    == rivals.sum(rival => goals_past(results, rival, team))
}
