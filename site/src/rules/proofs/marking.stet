// A lemma on the notes that a choice can leave.
part of marking

// Any outcome has a score, and so do any goals for one side once the outcome is open again.
proof fn stays_possible(note: Note, mark: Mark) {
  claim if mark is :outcome(_) { with_row(Note.blank(), :outcome, mark).is_possible() }
  claim if note.is_possible() and mark is not :outcome(_) {
    reopen(with_row(note, row_of(mark), mark), :outcome).is_possible()
  }

  spec result_note = reopen(with_row(note, row_of(mark), mark), :outcome)
  spec kept = note.scores().first() else Score { scored: 0, conceded: 0 }
  match mark {
    :outcome(outcome) => {
      spec scored: Goals = if outcome == :win { 1 } else { 0 }
      spec conceded: Goals = if outcome == :loss { 1 } else { 0 }
      prove with_row(Note.blank(), :outcome, mark).allows(Score { scored, conceded })
    }
    :scored(goals) => prove if note.is_possible() {
      result_note.allows(Score { ..kept, scored: goals })
    }
    :conceded(goals) => prove if note.is_possible() {
      result_note.allows(Score { ..kept, conceded: goals })
    }
  }
}
