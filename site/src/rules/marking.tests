import ./samples { score }

fn chosen_in_turn(marks: [Mark]) -> Note {
  var note = Note.blank()
  for mark in marks { note = choose(note, mark) }

  note
}

test "an outcome and one side's goals can be enough for the score" {
  expect chosen_in_turn([:outcome(:draw), :conceded(2)]).score() == score(2, 2)
  expect chosen_in_turn([:outcome(:win), :scored(1)]).score() == score(1, 0)
  expect chosen_in_turn([:outcome(:win), :scored(2)]).score() is none
}

test "goals that contradict the outcome replace it, and keep the other side's goals" {
  note = chosen_in_turn([:outcome(:win), :scored(2), :conceded(3)])
  expect note.score() == score(2, 3) and note.outcome() == :loss
}

test "an outcome that contradicts the goals rubs them out" {
  note = chosen_in_turn([:scored(2), :conceded(1), :outcome(:draw)])
  expect note.outcome() == :draw and note.scores().size == 6
}

test "the latest choice always leaves a score" (marks: List<Mark>) {
  expect chosen_in_turn(marks).is_possible()
}

test "ruling out two outcomes leaves the third" {
  note = toggle(toggle(Note.blank(), :outcome(:win)), :outcome(:loss))
  expect is_chosen(note, :outcome(:draw))
  expect toggle(note, :outcome(:win)).outcome() is none
}

test "a loosened note keeps what's settled, and drops what's implied" {
  win = choose(Note.blank(), :outcome(:win))
  expect loosened(win.tightened()) == win
  blank = choose(Note.blank(), :scored(0))
  expect loosened(blank.tightened()) == blank
  expect loosened(Note.around([score(1, 0)])) == Note.around([score(1, 0)])
}
