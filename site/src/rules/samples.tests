// A small league that the tests share, and short ways to write its parts.
import random
import ./columns { Column }
import ./fact { Fact }
import ./figures { Space }
import ./marking { Row, choose, toggle }
import ./note { Note }
import ./puzzle { Puzzle }
import ./results { Results }
import ./schedule { Pairing, Team, TeamCount, fixtures }
import ./score { Goals, Score }
import ./sheet { Sheet }
import ./stat { Stat }

pub fn pair(team: Team, rival: Team) -> Pairing { Pairing { team, rival } }

pub fn score(scored: Goals, conceded: Goals) -> Score { Score { scored, conceded } }

pub fn space(team: Team, column: Column) -> Space { Space { team, column } }

pub fn entry(team: Team, stat: Stat, total: Int) -> Fact {
  Fact { scope: :team(team), stat, total }
}

//      0    1    2    3    W D L  F A Pts
// 0    -   2–1  0–0  3–0   2 1 0  5 1  7
// 1   1–2   -   1–1  0–1   0 1 2  2 4  1
// 2   0–0  1–1   -   2–1   1 2 0  3 2  5
// 3   0–3  1–0  1–2   -    1 0 2  2 5  3
pub fn sample_results() -> Results {
  var results = Results()
  results.set(pair(0, 1), score(2, 1))
  results.set(pair(0, 2), score(0, 0))
  results.set(pair(0, 3), score(3, 0))
  results.set(pair(1, 2), score(1, 1))
  results.set(pair(1, 3), score(0, 1))
  results.set(pair(2, 3), score(2, 1))
  results
}

pub fn filled(results: Results, count: TeamCount) -> Sheet {
  var sheet = Sheet.blank()
  for pairing in fixtures(count) { sheet.set(pairing, Note.around([results.at(pairing)])) }

  sheet
}

// All that a player can write about a match, which is any set of crossings-out that leaves a score.
pub fn all_notes() -> List<Note> {
  var notes: List<Note> = [Note.blank()]
  for mark in Row.all.flat_map(row => row.marks()) {
    notes.append(notes.map(note => toggle(note, mark)).filter(note => note.is_possible()))
  }

  notes
}

// A grid as a player might leave it, with no mistakes. Some marks are chosen and others are crossed
// off, from either side of a match. The seed also decides how far they've got.
pub fn half_done(puzzle: Puzzle, seed: Int) -> Sheet {
  var rng = random.new(seed), sheet = Sheet.blank()
  (choosing, crossing) = (rng.float() * 0.5, rng.float() * 0.7)
  for fixture in fixtures(puzzle.evidence.team_count) {
    pairing = if rng.chance(0.5) { fixture } else { fixture.flipped() }
    var note = Note.blank()
    for mark in Row.all.flat_map(row => row.marks()) {
      if mark.fits(puzzle.answer.at(pairing)) {
        if rng.chance(choosing) { note = choose(note, mark) }
      } else if note.has(mark) and rng.chance(crossing) {
        note = toggle(note, mark)
      }
    }

    if note.is_possible() { sheet.set(pairing, note) }
  }

  sheet
}
