import ../rules/marking { choose, toggle }
import ../rules/samples { all_notes, pair, score }
import ./reader { read_note }

test "a note is described from the side that it's read from" {
  note = choose(choose(Note.blank(), :outcome(:win)), :scored(3))
  expect describe(pair(1, 2), note) == "the Bolts won and the Bolts scored 3"
  expect describe(pair(2, 1), note.flipped()) == "the Bolts won and the Bolts scored 3"
  expect describe(pair(1, 2), toggle(Note.blank(), :outcome(:loss))) == "the Cogs didn't win"
  expect describe(pair(1, 2), toggle(Note.blank(), :conceded(0))) == "the Cogs scored at least 1"
  expect describe(pair(1, 2), Note.around([score(0, 2)])) == "it finished Bolts 0–2 Cogs"
  expect describe(pair(1, 2), Note.blank()) == ""
}

test "a cell shows the goals that are left" {
  expect goals_label(Note.blank()) == "?"
  expect goals_label(choose(Note.blank(), :outcome(:win)).tightened()) == "?"
  expect goals_label(Note.around([score(2, 0)])) == "2"
  expect label_for([1, 3]) == "1/3"
  expect label_for([2, 3, 4, 5]) == "2+"
  expect label_for([0, 1, 2, 3]) == "≤3"
  expect label_for([1, 2, 3, 4]) == "1..4"
  expect label_for([2, 3, 5]) == "2/3/5"
  expect label_for([0, 1, 3]) == "0/1/3"
  expect label_for([1, 2, 4]) == "1/2/4"
  expect label_for([0, 2, 5]) == "0/2/5"
}

fn label_for(goals: [Goals]) -> Text { goals_label(Note.around(goals.map(it => score(it, 0)))) }

test "every note's description allows just the scores that the note does" {
  set_time_limit(2m)
  for note in all_notes() {
    expect read_note(pair(4, 1), describe(pair(4, 1), note)) == note.scores()
  }
}
