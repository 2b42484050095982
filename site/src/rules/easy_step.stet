// Searches the deductions that are open for the one that a person would find easiest.
import ./deduction { Deduction, after, deductions, is_dead_end, is_fair }
import ./evidence { Evidence }
import ./note { Note }
import ./premise { premises }
import ./results { Results }
import ./sheet { Sheet }

// Prefers an easy step that settles something, or else one that leads toward such a step.
pub fn best_step(evidence: Evidence, sheet: Sheet) -> Deduction? {
  claim every results: Results {
    if evidence.fits(results) and sheet.allows(results) and result is some(step) {
      step.note.allows(results.at(step.pairing))
        and step.premise.fact.holds(results, evidence.team_count)
    }
  }

  claim if result is some(step) { is_fair(step, evidence, sheet) }

  claim if result is none and has_an_answer(evidence, sheet) { is_dead_end(sheet, evidence) }

  steps = open_steps(evidence, sheet)
  for planned in plan(evidence, sheet) {
    if steps.first_where(step => is_same_move(step, planned)) is some(step) { return step }
  }

  steps.first()
}

spec fn has_an_answer(evidence: Evidence, sheet: Sheet) -> Bool {
  any results: Results { evidence.fits(results) and sheet.allows(results) }
}

// Finds a few steps that end by settling something. It takes the easiest each time until one does,
// and then goes back over them and keeps only those that were needed.
fn plan(evidence: Evidence, start: Sheet) -> List<Deduction> {
  var sheet = copy start, trail = List<(Sheet, Deduction)>()
  loop {
    decreases sheet.doubt()

    step = open_steps(evidence, sheet).min_by(it => (not settles(sheet, it), effort(sheet, it)))
      else return []
    if settles(sheet, step) {
      var needed: List<Deduction> = [step]
      for _, (earlier, taken) in reverse trail {
        if not ends_by_settling(evidence, earlier, needed) { needed.insert(0, taken) }
      }

      return needed
    }

    trail.push((sheet, step))
    sheet = after(sheet, step)
  }
}

// Makes the same moves again, from a sheet on which they may do less.
fn ends_by_settling(evidence: Evidence, start: Sheet, moves: [Deduction]) -> Bool {
  var sheet = copy start
  for move in moves {
    open = deductions(sheet, evidence.team_count, move.premise)
    step = open.first_where(it => is_same_move(it, move)) else continue
    if settles(sheet, step) { return true }
    sheet = after(sheet, step)
  }

  false
}

fn is_same_move(a: Deduction, b: Deduction) -> Bool {
  a.premise == b.premise and a.pairing == b.pairing
}

fn open_steps(evidence: Evidence, sheet: Sheet) -> List<Deduction> {
  claim every results: Results {
    if evidence.fits(results) and sheet.allows(results) {
      every step in result {
        step.note.allows(results.at(step.pairing))
          and step.premise.fact.holds(results, evidence.team_count)
      }
    }
  }

  claim every step in result { is_fair(step, evidence, sheet) }

  claim if result.is_empty() and has_an_answer(evidence, sheet) { is_dead_end(sheet, evidence) }

  premises(evidence, sheet).flat_map(premise => deductions(sheet, evidence.team_count, premise))
}

fn settles(sheet: Sheet, step: Deduction) -> Bool {
  settled_parts(step.note) > settled_parts(sheet.at(step.pairing))
}

fn settled_parts(note: Note) -> Int {
  [note.sure(:points), note.sure(:scored), note.sure(:conceded)].count(part => part is not none)
}

// Roughly how much a person has to hold in their head. Outcomes come before goals, as they would
// for someone with a pencil.
fn effort(sheet: Sheet, step: Deduction) -> Int {
  stat = step.premise.fact.stat
  arithmetic = match step.premise.source {
    :entry | :commentary => 0
    :record => 1
    :difference | :balance(_) => 6
  }

  loose_ends = step.others.count(other => sheet.at(other).sure(stat) is none)
  arithmetic + loose_ends + if stat is :won | :drawn | :lost | :points { 0 } else { 2 }
}
