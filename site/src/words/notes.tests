import ../rules/pencil { choose, toggle }
import ../rules/samples { pair, score }

test "a note is described from the side that it's read from" {
  note = choose(choose(Note.blank(), :outcome(:win)), :scored(3))
  expect describe(pair(1, 2), note) == "the Bolts won and the Bolts scored 3"
  expect describe(pair(2, 1), note.flipped()) == "the Bolts won and the Bolts scored 3"
  expect describe(pair(1, 2), toggle(Note.blank(), :outcome(:loss))) == "the Cogs didn't win"
  expect describe(pair(1, 2), toggle(Note.blank(), :conceded(0))) == "the Cogs scored at least 1"
  expect describe(pair(1, 2), Note.around([score(0, 2)])) == "it finished Bolts 0–2 Cogs"
  expect describe(pair(1, 2), Note.blank()) == ""
}

test "a cell shows the range of goals that's left" {
  expect goals_label(Note.blank()) == "?"
  expect goals_label(choose(Note.blank(), :outcome(:win)).tightened()) == "?"
  expect goals_label(Note.around([score(2, 0)])) == "2"
  expect goals_label(Note.around([score(2, 0), score(5, 0)])) == "2+"
  expect goals_label(Note.around([score(0, 0), score(3, 0)])) == "≤3"
  expect goals_label(Note.around([score(1, 0), score(3, 0)])) == "1…3"
}
