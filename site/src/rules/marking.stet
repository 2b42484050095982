// The ways in which a player changes a note.
import ./note { Mark, Note }
import ./score { Goals, Outcome, Score, all_goals }

part proofs/marking

pub type Row = outcome | scored | conceded

pub fn Row.marks(self) -> List<Mark> {
  match self {
    :outcome => Outcome.all.map(outcome => Mark.outcome(outcome))
    :scored => all_goals.map(goals => Mark.scored(goals))
    :conceded => all_goals.map(goals => Mark.conceded(goals))
  }
}

pub fn row_of(mark: Mark) -> Row {
  match mark {
    :outcome(_) => :outcome
    :scored(_) => :scored
    :conceded(_) => :conceded
  }
}

pub fn open_marks(note: Note, row: Row) -> List<Mark> { row.marks().filter(mark => note.has(mark)) }

// Whether it's the only mark that's left in its row.
pub fn is_chosen(note: Note, mark: Mark) -> Bool { open_marks(note, row_of(mark)) == [mark] }

// The latest choice always stands. Goals that clash with the note rub out its outcome, and an
// outcome that clashes rubs out both sides' goals.
pub fn choose(note: Note, mark: Mark) -> Note {
  claim every score: Score {
    if result.allows(score) { mark.fits(score) }
  }

  claim every score: Score {
    if note.allows(score) and mark.fits(score) { result.allows(score) }
  }

  claim if note.is_possible() { result.is_possible() }

  // Nothing is rubbed out by a mark that fits the note.
  spec does_fit = any score: Score { note.allows(score) and mark.fits(score) }
  claim if does_fit { result.is_within(note) }

  // One side's goals never rub out the other's.
  claim every other: Mark {
    if mark is not :outcome(_) and other is not :outcome(_) and row_of(other) != row_of(mark) {
      result.has(other) == note.has(other)
    }
  }

  chosen = with_row(note, row_of(mark), mark)
  if chosen.is_possible() { return chosen }
  proof stays_possible(note, mark)
  if mark is :outcome(_) {
    with_row(Note.blank(), :outcome, mark)
  } else {
    reopen(chosen, :outcome)
  }
}

pub fn reopen(note: Note, row: Row) -> Note { with_row(note, row, none) }

// Rules a mark out, or back in.
pub fn toggle(note: Note, mark: Mark) -> Note {
  claim every other: Mark { (result.has(other) == note.has(other)) == (other != mark) }

  var toggled = note
  toggled.set(mark, not note.has(mark))
  toggled
}

// Adds what a hint found to a note. What the player had is only rubbed out if the two clash.
pub fn write_in(note: Note, found: Note) -> Note {
  spec do_agree = any score: Score { note.allows(score) and found.allows(score) }
  claim every score: Score {
    result.allows(score) == (found.allows(score) and (note.allows(score) or not do_agree))
  }

  both = note.narrowed_to(found)
  loosened(if both.is_possible() { both } else { found })
}

// The same scores, without the crossings-out that go without saying. A winner's 0 is one of those.
pub fn loosened(note: Note) -> Note {
  claim every score: Score { result.allows(score) == note.allows(score) }

  var loose = note
  for row in [Row.conceded, Row.scored, Row.outcome] {
    wider = reopen(loose, row)
    if open_marks(loose, row).size > 1 and wider.scores() == loose.scores() { loose = wider }
  }

  loose
}

// Leaves just one mark open in the row, or all of them if none is given.
fn with_row(note: Note, row: Row, only: Mark?) -> Note {
  claim every mark: Mark {
    result.has(mark)
      == if row_of(mark) == row { only is none or only == mark } else { note.has(mark) }
  }

  var changed = note
  for mark in row.marks() { changed.set(mark, only is none or only == mark) }

  changed
}
