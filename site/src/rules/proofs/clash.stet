// A lemma on rows whose figures are true.
part of clash

proof fn true_row_adds_up(evidence: Evidence, figures: Figures, results: Results, team: Team) {
  spec count = evidence.team_count

  require evidence.fits(results) and figures.are_true(evidence, results) and team < count

  claim record_can_add_up(evidence, figures, team) and goals_can_add_up(evidence, figures, team)

  prove every column: Column {
    can_hold(evidence, figures, team, column, total_of(results, count, :team(team), column.stat))
  } by {
    true_figures_are_in_range(results, count, Space { team, column })
  }

  each_match_has_one_outcome(results, count, team)
  three_for_a_win_and_one_for_a_draw(results, count, team)
  prove total_of(results, count, :team(team), :goal_difference)
    == total_of(results, count, :team(team), :scored)
      - total_of(results, count, :team(team), :conceded)
}
