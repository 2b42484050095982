import random
import ./columns { Column }
import ./deduction { after }
import ./figures { Figures, spaces }
import ./league { League }
import ./marking { loosened }
import ./note { Note }
import ./samples { half_done, pair }
import ./schedule { fixtures, teams }
import ./setter { set_puzzle }
import ./sheet { Sheet }

test "hints finish the job from wherever a player has got to" (number: u8, known: [Bool; 6]) {
  set_time_limit(2m)
  puzzle = set_puzzle(:county, number)
  var sheet = Sheet.blank()
  for at, pairing in fixtures(4) {
    if known[at] { sheet.set(pairing, Note.around([puzzle.answer.at(pairing)])) }
  }

  while hint_for(puzzle, Work { sheet }) is some(:step(step)) { sheet = after(sheet, step) }
  expect sheet.is_complete(4) and hint_for(puzzle, Work { sheet }) is none
}

test "hints finish the job from partial notes, in every league" {
  set_time_limit(2m)
  number = each(1..=5)
  puzzle = set_puzzle(each(League.all), number)
  for seed in 0..4 {
    var sheet = half_done(puzzle, number * 4 + seed)
    while hint_for(puzzle, Work { sheet }) is some(:step(step)) {
      before = sheet.at(step.pairing)
      expect step.note.is_within(before) and not before.is_within(step.note)
      sheet.set(step.pairing, loosened(step.note))
    }

    expect is_solved(puzzle, sheet) and hint_for(puzzle, Work { sheet }) is none
  }
}

test "a wrong note is pointed out before anything else" {
  puzzle = set_puzzle(:county, 1)
  var note = Note.blank(), sheet = Sheet.blank()
  note.set(:outcome(puzzle.answer.at(pair(3, 1)).outcome()), false)
  sheet.set(pair(3, 1), note)
  expect hint_for(puzzle, Work { sheet }) == :mistake(pair(1, 3))
}

// A third of the spaces get the true figure, and a third get any that's in range.
fn scribbled(puzzle: Puzzle, seed: Int) -> Figures {
  count = puzzle.evidence.team_count
  var rng = random.new(seed), figures = Figures.blank()
  for space in spaces(count) {
    range = space.column.range(count)
    guess = range.low + rng.below(range.high - range.low + 1)
    if [space.true_figure(puzzle.answer, count), guess].get(rng.below(3)) is some(number) {
      _ = figures.write(puzzle.evidence, space, number)
    }
  }

  figures
}

test "hints rub out just the wrong figures, in order, and then go on as if there were none" {
  set_time_limit(2m)
  (league, number) = (each(League.all), each(1..=3))
  puzzle = set_puzzle(league, number)
  var work = Work { sheet: half_done(puzzle, number), figures: scribbled(puzzle, number) }
  if is_solved(puzzle, work.sheet) { work.sheet = Sheet.blank() }
  for team in teams(league.team_count) {
    for column in Column.all {
      space = Space { team, column }
      if work.figures.at(space) is some(figure)
          and not space.fact(figure).holds(puzzle.answer, league.team_count) {
        expect hint_for(puzzle, work) == :wrong_figure(space)
        work.figures.rub_out(space)
      }
    }
  }

  while hint_for(puzzle, work) is some(:step(step)) {
    expect hint_for(puzzle, Work { sheet: work.sheet }) == :step(step)
    work.sheet = after(work.sheet, step)
  }

  expect is_solved(puzzle, work.sheet)
}
