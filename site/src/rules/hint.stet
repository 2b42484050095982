// Chooses what to tell a player who is stuck.
import ./deduction { Deduction, deduce_all, deductions, is_dead_end }
import ./evidence { Evidence }
import ./figures { Column, Space, spaces, true_figures_are_in_range }
import ./note { Note }
import ./pencil
import ./premise { Premise, premises }
import ./puzzle { Puzzle }
import ./results { Results }
import ./schedule { Pairing, fixtures, max_teams }
import ./sheet { Sheet, narrower_has_less_doubt }
import ./solved { is_solved }
import ./work { Work }

pub type Hint = mistake(Pairing) | wrong_figure(Space) | step(Deduction)

// The match that it's about, if any.
pub fn Hint.pairing(self) -> Pairing? {
  match self {
    :mistake(pairing) => pairing
    :wrong_figure(_) => none
    :step(step) => step.pairing
  }
}

// Whether a hint for the work `given` is still of use `now`. A step lasts while the player is
// partway through writing it down, and nothing else that it rests on has changed. This never sees
// the answer, so a hint that stays or goes says nothing about what has been written since.
pub fn Hint.still_applies(self, given: Work, now: Work) -> Bool {
  // A hint that's kept still has something to add, and what it says of the other matches is
  // current.
  claim if result and self is :step(step) {
    not now.sheet.at(step.pairing).is_within(step.note) and every other: Pairing {
      other.slot() == step.pairing.slot() or now.sheet.at(other) == given.sheet.at(other)
    }
  }

  // So is what it says of its own match.
  claim if result and self is :step(step) {
    now.sheet.at(step.pairing).is_within(given.sheet.at(step.pairing))
  }

  // No figure has been written that the referee hasn't seen, except one that the step will replace.
  claim every space: Space {
    if result and self is :step(step) and worked_out(step.premise) != space {
      now.figures.at(space) is none or now.figures.at(space) == given.figures.at(space)
    }
  }

  // A note that the player has put right is no longer called a mistake, or offered to be taken
  // back.
  claim if result and self is :mistake(pairing) { now.sheet.at(pairing) == given.sheet.at(pairing) }

  claim if self is :wrong_figure(space) {
    result == (now.figures.at(space) == given.figures.at(space))
  }

  // A hint doesn't go away while the grid and the figures stay as they were.
  claim if given == now and (if self is :step(step) { step.narrows(given.sheet) }) { result }

  match self {
    :mistake(_) => given.sheet == now.sheet
    :wrong_figure(space) => now.figures.at(space) == given.figures.at(space)
    :step(step) => is_under_way(step, given.sheet, now.sheet) and spaces(max_teams).all(space => {
      figure = now.figures.at(space)
      figure is none or figure == given.figures.at(space) or worked_out(step.premise) == space
    })
  }
}

// The work's slips do depend on the answer, but they have no say in whether a hint stays.
pub proof fn slips_never_end_a_hint(hint: Hint, given: Work, now: Work) {
  claim hint.still_applies(given, now) == hint.still_applies(
    Work { sheet: given.sheet, figures: given.figures },
    Work { sheet: now.sheet, figures: now.figures },
  )
}

fn is_under_way(step: Deduction, given: Sheet, now: Sheet) -> Bool {
  note = now.at(step.pairing)
  var rest = copy now
  rest.set(step.pairing, given.at(step.pairing))
  rest == given and note.is_within(given.at(step.pairing)) and not note.is_within(step.note)
}

// The space for a premise's total, if that has to be worked out.
pub fn worked_out(premise: Premise) -> Space? {
  claim every space: Space {
    (result == space)
      == (premise.source is not :entry | :commentary
        and space.fact(premise.fact.total) == premise.fact)
  }

  if premise.source is :entry | :commentary { return none }
  :team(team) = premise.fact.scope else return none
  Space { team, column: try Column.all.first_where(it => it.stat == premise.fact.stat) }
}

// Writes a step's note in the grid, and a total that it worked out in the table.
pub fn written_in(work: Work, evidence: Evidence, step: Deduction) -> Work {
  claim every space: Space {
    result.figures.at(space)
      == if worked_out(step.premise) == space {
        some(step.premise.fact.total)
      } else {
        work.figures.at(space)
      }
  }

  var next = copy work
  next.sheet.set(step.pairing, pencil.write_in(work.sheet.at(step.pairing), step.note))
  if worked_out(step.premise) is some(space) {
    is_written = next.figures.write(evidence, space, step.premise.fact.total)
    if not is_written {
      panic("a total that was worked out has no room in the table")
    }
  }

  next
}

// The player could have made this step from what's on the page, and it gets them somewhere.
pub spec fn is_fair(step: Deduction, evidence: Evidence, sheet: Sheet) -> Bool {
  step.premise.is_backed_by(evidence, sheet)
    and step.follows_from(sheet, evidence.team_count)
    and step.narrows(sheet)
}

// Returns none once there's nothing left to find.
pub fn hint_for(puzzle: Puzzle, work: Work) -> Hint? {
  // A note is only called a mistake if it is one, and no step is built on top of one.
  claim if result is some(:mistake(pairing)) {
    not work.sheet.at(pairing).allows(puzzle.answer.at(pairing))
  }

  claim if result is not some(:mistake(_)) { work.sheet.allows(puzzle.answer) }

  // So is a figure. The first that's wrong is pointed out, and no step is offered until none is.
  claim if result is some(:wrong_figure(space)) {
    work.figures.is_wrong(puzzle.evidence, puzzle.answer, space) and every other: Space {
      not (other.is_before(space) and work.figures.is_wrong(puzzle.evidence, puzzle.answer, other))
    }
  }

  claim if result is some(:step(_)) { work.figures.are_true(puzzle.evidence, puzzle.answer) }

  // The step is chosen without a look at the figures.
  claim if result is some(:step(step)) { best_step(puzzle.evidence, work.sheet) == step }

  // A step's total is true, so one that's pencilled in is too.
  claim if result is some(:step(step)) {
    step.premise.fact.holds(puzzle.answer, puzzle.evidence.team_count)
  }

  // Following a hint never leads away from the answer.
  claim if result is some(:step(step)) { step.note.allows(puzzle.answer.at(step.pairing)) }

  claim if result is some(:step(step)) { is_fair(step, puzzle.evidence, work.sheet) }

  // Whatever the player has noted, there's a hint until they've finished, and it doesn't take
  // forever to find.
  claim if result is none { is_solved(puzzle, work.sheet) }
  claim terminates

  sheet = work.sheet
  proof only_the_answer_is_a_dead_end(puzzle, sheet)
  if sheet.first_conflict(puzzle.answer) is some(pairing) { return Hint.mistake(pairing) }
  if is_solved(puzzle, sheet) { return none }
  if work.figures.first_wrong(puzzle) is some(space) { return Hint.wrong_figure(space) }
  Hint.step(try best_step(puzzle.evidence, sheet))
}

// A hint's total is never refused: its space is one of the player's, and it's in range.
pub proof fn a_worked_out_total_has_room(
  puzzle: Puzzle,
  work: Work,
  step: Deduction,
  space: Space,
) {
  require hint_for(puzzle, work) == :step(step) and worked_out(step.premise) == space

  claim space.surviving(puzzle.evidence) is none
  claim space.column.allows(puzzle.evidence.team_count, step.premise.fact.total) by {
    true_figures_are_in_range(puzzle.answer, puzzle.evidence.team_count, space)
  }
}

// The steps that lead from an empty sheet to the answer, each with the sheet that it starts from.
pub fn walkthrough(puzzle: Puzzle) -> List<(Sheet, Deduction)> {
  claim every at, (sheet, step) in result {
    sheet == reached_by(result[..at]) and is_fair(step, puzzle.evidence, sheet)
  }

  claim is_solved(puzzle, reached_by(result))
  claim terminates

  var sheet = Sheet.blank(), steps = List<(Sheet, Deduction)>()
  while best_step(puzzle.evidence, sheet) is some(step) {
    invariant sheet == reached_by(steps) and sheet.allows(puzzle.answer)
    decreases sheet.doubt()

    steps.push((sheet, step))
    sheet = after(sheet, step)
  }

  proof only_the_answer_is_a_dead_end(puzzle, sheet)
  steps
}

spec fn reached_by(steps: [(Sheet, Deduction)]) -> Sheet {
  (sheet, step) = steps.last() else return Sheet.blank()
  after(sheet, step)
}

spec fn has_an_answer(evidence: Evidence, sheet: Sheet) -> Bool {
  any results: Results { evidence.fits(results) and sheet.allows(results) }
}

// The setter got from an empty sheet to every score, and nothing that's true can block that route.
proof fn only_the_answer_is_a_dead_end(puzzle: Puzzle, sheet: Sheet) {
  claim if sheet.allows(puzzle.answer) and is_dead_end(sheet, puzzle.evidence) {
    is_solved(puzzle, sheet)
  } by {
    spec reached = deduce_all(puzzle.evidence, Sheet.blank())
    prove sheet.is_within(reached)
    prove every pairing in fixtures(puzzle.evidence.team_count) {
      sheet.at(pairing).is_only(puzzle.answer.at(pairing))
    }
  }
}

// Prefers an easy step that settles something, or else one that leads toward such a step.
fn best_step(evidence: Evidence, sheet: Sheet) -> Deduction? {
  claim every results: Results {
    if evidence.fits(results) and sheet.allows(results) and result is some(step) {
      step.note.allows(results.at(step.pairing))
        and step.premise.fact.holds(results, evidence.team_count)
    }
  }

  claim if result is some(step) { is_fair(step, evidence, sheet) }

  claim if result is none and has_an_answer(evidence, sheet) { is_dead_end(sheet, evidence) }

  steps = open_steps(evidence, sheet)
  for planned in plan(evidence, sheet) {
    if steps.first_where(step => is_same_move(step, planned)) is some(step) { return step }
  }

  steps.first()
}

// Finds a few steps that end by settling something. It takes the easiest each time until one does,
// and then goes back over them and keeps only those that were needed.
fn plan(evidence: Evidence, start: Sheet) -> List<Deduction> {
  var sheet = copy start, trail = List<(Sheet, Deduction)>()
  loop {
    decreases sheet.doubt()

    step = open_steps(evidence, sheet).min_by(it => (not settles(sheet, it), effort(sheet, it)))
      else return []
    if settles(sheet, step) {
      var needed: List<Deduction> = [step]
      for _, (earlier, taken) in reverse trail {
        if not ends_by_settling(evidence, earlier, needed) { needed.insert(0, taken) }
      }

      return needed
    }

    trail.push((sheet, step))
    sheet = after(sheet, step)
  }
}

// Makes the same moves again, from a sheet on which they may do less.
fn ends_by_settling(evidence: Evidence, start: Sheet, moves: [Deduction]) -> Bool {
  var sheet = copy start
  for move in moves {
    open = deductions(sheet, evidence.team_count, move.premise)
    step = open.first_where(it => is_same_move(it, move)) else continue
    if settles(sheet, step) { return true }
    sheet = after(sheet, step)
  }

  false
}

fn is_same_move(a: Deduction, b: Deduction) -> Bool {
  a.premise == b.premise and a.pairing == b.pairing
}

fn open_steps(evidence: Evidence, sheet: Sheet) -> List<Deduction> {
  claim every results: Results {
    if evidence.fits(results) and sheet.allows(results) {
      every step in result {
        step.note.allows(results.at(step.pairing))
          and step.premise.fact.holds(results, evidence.team_count)
      }
    }
  }

  claim every step in result { is_fair(step, evidence, sheet) }

  claim if result.is_empty() and has_an_answer(evidence, sheet) { is_dead_end(sheet, evidence) }

  premises(evidence, sheet).flat_map(premise => deductions(sheet, evidence.team_count, premise))
}

fn settles(sheet: Sheet, step: Deduction) -> Bool {
  settled_parts(step.note) > settled_parts(sheet.at(step.pairing))
}

fn settled_parts(note: Note) -> Int {
  [note.sure(:points), note.sure(:scored), note.sure(:conceded)].count(part => part is not none)
}

fn after(sheet: Sheet, step: Deduction) -> Sheet {
  claim if step.narrows(sheet) { result.doubt() < sheet.doubt() }

  var next = copy sheet
  next.set(step.pairing, step.note)
  prove if step.narrows(sheet) { next.doubt() < sheet.doubt() } by {
    narrower_has_less_doubt(next, sheet)
  }

  next
}

// Roughly how much a person has to hold in their head. Outcomes come before goals, as they would
// for someone with a pencil.
fn effort(sheet: Sheet, step: Deduction) -> Int {
  stat = step.premise.fact.stat
  arithmetic = match step.premise.source {
    :entry | :commentary => 0
    :record => 1
    :difference | :balance(_) => 6
  }

  loose_ends = step.others.count(other => sheet.at(other).sure(stat) is none)
  arithmetic + loose_ends + if stat is :won | :drawn | :lost | :points { 0 } else { 2 }
}
