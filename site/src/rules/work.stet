// All that a player has written, which is what one Undo goes back to.
import json { Json }
import ./figures { Figures, Space }
import ./note { Note }
import ./results { Results }
import ./schedule { Pairing }
import ./sheet { Sheet }
import ./slips { Slips }

pub data Work {
  sheet: Sheet = Sheet.blank(),
  figures: Figures = Figures.blank(),
  slips: Slips = Slips.blank(),
}

pub Work is Json

// Makes a change that was meant for the work `seen`, which may be older than this. A match or a
// figure that has been written since is left alone, and such a match keeps its slip.
pub fn Work.apply(edit self, seen: Work, changed: Work) {
  claim every pairing: Pairing {
    if (old self).sheet.at(pairing) == seen.sheet.at(pairing) {
      @sheet.at(pairing) == changed.sheet.at(pairing)
    } else {
      @sheet.at(pairing) == (old self).sheet.at(pairing)
        and @slips.at(pairing) == (old self).slips.at(pairing)
    }
  }

  claim every pairing: Pairing {
    if @sheet.at(pairing) != (old self).sheet.at(pairing) {
      @slips.at(pairing) == changed.slips.at(pairing)
    }
  }

  claim every space: Space {
    if (old self).figures.at(space) == seen.figures.at(space) {
      @figures.at(space) == changed.figures.at(space)
    } else {
      @figures.at(space) == (old self).figures.at(space)
    }
  }

  newest = copy @sheet
  @sheet.apply(seen.sheet, changed.sheet)
  @slips.apply(newest, @sheet, changed.slips)
  @figures.apply(seen.figures, changed.figures)
}

pub fn Work.without_figure(self, space: Space) -> Work {
  var next = copy self
  next.figures.rub_out(space)
  next
}

// The work after a change to the grid and figures of `next`, with any slip in that remembered.
pub fn Work.changed_to(self, next: Work, answer: Results) -> Work {
  claim result.sheet == next.sheet and result.figures == next.figures

  var slips = copy @slips
  slips.follow(@sheet, next.sheet, answer)
  Work { ..next, slips }
}

// Returns a match that's wrong to the note that it had before its slip.
pub fn Work.taken_back(self, pairing: Pairing, answer: Results) -> Work {
  // Nothing else that the player has written is touched.
  claim result.figures == @figures
  claim every other: Pairing {
    other == pairing or other == pairing.flipped() or result.sheet.at(other) == @sheet.at(other)
  }

  claim result.sheet.at(pairing.flipped()) == result.sheet.at(pairing).flipped()

  // Whatever was saved, the referee never leaves a mistake in the match.
  claim result.sheet.at(pairing).allows(answer.at(pairing))

  // A save can hold anything, such as the notes of a puzzle that has since been set differently.
  before = @slips.at(pairing)
  var next = copy self
  next.sheet.set(pairing, if before.allows(answer.at(pairing)) { before } else { Note.blank() })
  next
}

spec fn Work.after(self, changes: [Work], answer: Results) -> Work {
  last = changes.last() else return self
  @after(changes[..changes.size - 1], answer).changed_to(last, answer)
}

// However many changes a match has been wrong for, and whatever they did to the rest, it goes back
// to the very note that it had when it was last right.
pub proof fn goes_back_to_the_last_right_note(
  start: Work,
  changes: [Work],
  answer: Results,
  pairing: Pairing,
) {
  require start.sheet.at(pairing).allows(answer.at(pairing))
  require changes.size > 0
  require every change in changes { not change.sheet.at(pairing).allows(answer.at(pairing)) }

  spec now = start.after(changes, answer)
  claim now.slips.at(pairing) == start.sheet.at(pairing)
  claim now.taken_back(pairing, answer).sheet.at(pairing) == start.sheet.at(pairing)

  if changes.size > 1 {
    goes_back_to_the_last_right_note(start, changes[..changes.size - 1], answer, pairing)
  }
}
