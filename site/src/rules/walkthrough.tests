import ./league { League }
import ./next_hint { hint_for }
import ./schedule { fixtures }
import ./setter { set_puzzle }
import ./work { Work }

test "the walkthrough reaches every score" {
  set_time_limit(2m)
  puzzle = set_puzzle(each(League.all), each(1..=3))
  (sheet, step) = walkthrough(puzzle).last() else panic("no steps")
  done = after(sheet, step)
  for pairing in fixtures(puzzle.evidence.team_count) {
    expect done.at(pairing).score() == puzzle.answer.at(pairing)
  }

  expect hint_for(puzzle, Work { sheet: done }) is none
}
