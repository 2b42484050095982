import ./deduction { is_deducible }
import ./score { all_scores }

test "every puzzle has a damaged table and a few lines of commentary" {
  set_time_limit(2m)
  league = each(League.all)
  number = each(1..=6)
  evidence = set_puzzle(league, number).evidence
  expect evidence.team_count == league.team_count
  expect evidence.entries.size < league.team_count * columns.size
  expect columns.all(stat => evidence.entries.any(it => it.stat == stat))
  expect min_comments <= evidence.commentary.size <= league.max_comments
}

test "the setter erases until only the last entry of a column could be spared" {
  number = each(1..=6)
  evidence = set_puzzle(:county, number).evidence
  for entry in evidence.entries {
    rest = evidence.entries.filter(it => it != entry)
    if not rest.any(it => it.stat == entry.stat) { continue }
    expect not is_deducible(Evidence { ..evidence, entries: rest })
  }
}

test "any number gives a puzzle" (number: Int) {
  expect set_puzzle(:garage, number).evidence.team_count == 3
}

// This uses none of the deductions.
test "a search of every three-team tournament finds only the answer" {
  set_time_limit(2m)
  number = each(1..=4)
  puzzle = set_puzzle(:garage, number)
  var fitting = List<Results>()
  for code in 0..all_scores.size.pow(3) {
    var results = Results()
    for place, pairing in fixtures(3) {
      results.set(pairing, all_scores[code / all_scores.size.pow(place) % all_scores.size])
    }

    if puzzle.evidence.fits(results) { fitting.push(results) }
  }

  expect fitting == [puzzle.answer]
}

// Saved grids and shared links only name a puzzle, so a change to these would spoil them.
test "a league and a number keep their puzzle" {
  set_time_limit(2m)
  answers = League.all.map(league => {
    puzzle = set_puzzle(league, 1)
    scores = fixtures(league.team_count).map(pairing => puzzle.answer.at(pairing).text())
    "{puzzle.evidence.entries.size} entries: {scores.join(" ")}"
  })

  expect answers == [
    "6 entries: 2–1 1–1 2–0",
    "11 entries: 0–2 1–3 1–2 0–2 0–0 4–0",
    "12 entries: 1–1 1–1 1–1 1–2 2–0 0–1 0–2 0–1 3–1 1–1",
    "17 entries: 0–1 0–0 0–0 1–1 3–3 1–0 0–1 0–2 1–3 1–2 2–0 0–1 0–0 3–1 0–1",
  ]
}
