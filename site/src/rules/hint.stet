// What a hint is about, and how long it lasts.
import ./columns { column_of }
import ./deduction { Deduction }
import ./figures { Space, spaces }
import ./premise { Premise }
import ./schedule { Pairing, max_teams }
import ./sheet { Sheet }
import ./work { Work }

pub type Hint = mistake(Pairing) | wrong_figure(Space) | step(Deduction)

// The match that it's about, if any.
pub fn Hint.pairing(self) -> Pairing? {
  match self {
    :mistake(pairing) => pairing
    :wrong_figure(_) => none
    :step(step) => step.pairing
  }
}

// Whether a hint for the work `given` is still of use `now`. A step lasts while the player is
// partway through writing it down, and nothing else that it rests on has changed. This never sees
// the answer, so a hint that stays or goes says nothing about what has been written since.
pub fn Hint.still_applies(self, given: Work, now: Work) -> Bool {
  // A hint that's kept still has something to add, and what it says of the other matches is
  // current.
  claim if result and self is :step(step) {
    not now.sheet.at(step.pairing).is_within(step.note) and every other: Pairing {
      other.slot() == step.pairing.slot() or now.sheet.at(other) == given.sheet.at(other)
    }
  }

  // So is what it says of its own match.
  claim if result and self is :step(step) {
    now.sheet.at(step.pairing).is_within(given.sheet.at(step.pairing))
  }

  // No figure has been written that the referee hasn't seen, except one that the step will replace.
  claim every space: Space {
    if result and self is :step(step) and worked_out(step.premise) != space {
      now.figures.at(space) is none or now.figures.at(space) == given.figures.at(space)
    }
  }

  // A note that the player has put right is no longer called a mistake, or offered to be taken
  // back.
  claim if result and self is :mistake(pairing) { now.sheet.at(pairing) == given.sheet.at(pairing) }

  claim if self is :wrong_figure(space) {
    result == (now.figures.at(space) == given.figures.at(space))
  }

  // A hint doesn't go away while the grid and the figures stay as they were.
  claim if given == now and (if self is :step(step) { step.narrows(given.sheet) }) { result }

  match self {
    :mistake(_) => given.sheet == now.sheet
    :wrong_figure(space) => now.figures.at(space) == given.figures.at(space)
    :step(step) => is_under_way(step, given.sheet, now.sheet) and spaces(max_teams).all(space => {
      figure = now.figures.at(space)
      figure is none or figure == given.figures.at(space) or worked_out(step.premise) == space
    })
  }
}

// The work's slips do depend on the answer, but they have no say in whether a hint stays.
pub proof fn slips_never_end_a_hint(hint: Hint, given: Work, now: Work) {
  claim hint.still_applies(given, now) == hint.still_applies(
    Work { sheet: given.sheet, figures: given.figures },
    Work { sheet: now.sheet, figures: now.figures },
  )
}

fn is_under_way(step: Deduction, given: Sheet, now: Sheet) -> Bool {
  note = now.at(step.pairing)
  var rest = copy now
  rest.set(step.pairing, given.at(step.pairing))
  rest == given and note.is_within(given.at(step.pairing)) and not note.is_within(step.note)
}

// The space for a premise's total, if that has to be worked out.
pub fn worked_out(premise: Premise) -> Space? {
  claim every space: Space {
    (result == space)
      == (premise.source is not :entry | :commentary
        and space.fact(premise.fact.total) == premise.fact)
  }

  if premise.source is :entry | :commentary { return none }
  :team(team) = premise.fact.scope else return none
  Space { team, column: try column_of(premise.fact.stat) }
}
