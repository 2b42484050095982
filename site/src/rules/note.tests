import ./samples { score }

test "a blank note allows every score, and is sure of nothing" {
  note = Note.blank()
  expect note.scores().size == 36
  expect note.score() is none and note.outcome() is none and note.sure(:scored) is none
}

test "a winner is known to have points and a goal before the score is known" {
  var note = Note.blank()
  note.set(:outcome(:draw), false)
  note.set(:outcome(:loss), false)
  expect note.outcome() == :win and note.flipped().outcome() == :loss
  expect note.sure(:points) == 3 and note.score() is none
  expect note.span(:scored) == Span { low: 1, high: 5 }
  expect note.span(:conceded) == Span { low: 0, high: 4 }
  expect note.has(:scored(0)) and not note.tightened().has(:scored(0))
}

test "a note around some scores keeps only their outcomes and goals" {
  note = Note.around([score(2, 0), score(3, 2)])
  expect note.scores().map(it => it.text()) == ["2–0", "3–0", "3–2"]
  expect Note.around([score(1, 1)]).score() == score(1, 1)
  expect not Note.around([]).is_possible()
}
