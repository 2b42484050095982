import ./marking { choose, toggle }
import ./note { Mark }
import ./samples { pair, sample_results, score }

fn with_note(work: Work, pairing: Pairing, note: Note) -> Work {
  var next = copy work
  next.sheet.set(pairing, note)
  work.changed_to(next, sample_results())
}

// The match finished 2–1.
fn left_after(marks: [Mark]) -> Note {
  var work = Work {}
  for mark in marks {
    work = with_note(work, pair(0, 1), choose(work.sheet.at(pair(0, 1)), mark))
  }

  work.taken_back(pair(0, 1), sample_results()).sheet.at(pair(0, 1))
}

test "a match goes back to before its slip, whatever was written in it after that" {
  later: List<Mark> = each([], [:conceded(1)], [:conceded(0)], [:scored(4), :outcome(:loss)])
  expect left_after([Mark.outcome(:win), :scored(3)] + later)
    == choose(Note.blank(), :outcome(:win))
}

test "a slip that was put right is forgotten" {
  expect left_after([:scored(3), :scored(2), :conceded(1), :conceded(0)]).score() == score(2, 1)
  slipped = with_note(Work {}, pair(0, 1), Note.around([score(2, 1)]))
  expect with_note(
    with_note(slipped, pair(0, 1), Note.around([score(0, 0)])),
    pair(1, 0),
    Note.blank(),
  ) == Work {}
}

test "a match is cleared if the note that was saved from before its slip is wrong too" {
  var work = with_note(Work {}, pair(0, 1), Note.around([score(2, 1)]))
  work = with_note(work, pair(0, 1), Note.around([score(3, 1)]))
  expect work.taken_back(pair(0, 1), Results()).sheet == Sheet.blank()
}

type Change = choose(Mark) | toggle(Mark) | clear | take_back

const cells: List<Pairing> = [pair(0, 1), pair(1, 0), pair(2, 3), pair(3, 2)]

type Cell = Int where 0 <= it < 4

// The model keeps every grid that there has been, and looks back for the match's last right note.
test "taking back finds what a full history would" (changes: List<(Cell, Change)>) {
  answer = sample_results()
  var work = Work {}, history: List<Sheet> = [Sheet.blank()]
  for (cell, change) in changes {
    pairing = cells[cell]
    note = work.sheet.at(pairing)
    changed = match change {
      :choose(mark) => choose(note, mark)
      :toggle(mark) => toggle(note, mark)
      :clear => Note.blank()
      :take_back if note.allows(answer.at(pairing)) => note
      :take_back => work.taken_back(pairing, answer).sheet.at(pairing)
    }

    if not changed.is_possible() { continue }
    work = with_note(work, pairing, changed)
    history.push(work.sheet)
    for wrong in cells.filter(it => not work.sheet.at(it).allows(answer.at(it))) {
      earlier = history.last_where(it => it.at(wrong).allows(answer.at(wrong))) else panic("none")
      var expected = copy work.sheet
      expected.set(wrong, earlier.at(wrong))
      expect work.taken_back(wrong, answer).sheet == expected
    }
  }
}
