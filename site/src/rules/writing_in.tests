import ./columns { Column }
import ./figures { spaces }
import ./league { League }
import ./setter { set_puzzle }
import ./solved { is_solved }

test "writing hints in pencils each total that's worked out, and nothing else" {
  set_time_limit(2m)
  var filled = Set<Column>()
  for league in [League.garage, :county, :national] {
    for number in 1..=20 {
      puzzle = set_puzzle(league, number)
      var work = Work {}
      while hint_for(puzzle, work) is some(:step(step)) {
        next = written_in(work, puzzle.evidence, step)
        for space in spaces(league.team_count) {
          truth = space.true_figure(puzzle.answer, league.team_count)
          is_worked_out = space.fact(truth) == step.premise.fact
            and step.premise.source is :record | :difference | :balance(_)
          expect next.figures.at(space)
            == if is_worked_out { some(truth) } else { work.figures.at(space) }
          if is_worked_out { filled.add(space.column) }
        }

        work = next
      }

      expect is_solved(puzzle, work.sheet)
    }
  }

  expect Column.all.filter(it => not filled.has(it)) == [:points]
}
