import codec
import sha256 { sha256 }
import ../words/facts { clause }
import ../words/reader { read_fact }
import ./deduction { is_deducible }
import ./score { all_scores }

test "every puzzle has a damaged table and a few lines of commentary" {
  set_time_limit(2m)
  league = each(League.all)
  number = each(1..=6)
  evidence = set_puzzle(league, number).evidence
  expect evidence.team_count == league.team_count
  expect evidence.entries.size < league.team_count * printed_stats.size
  expect printed_stats.all(stat => evidence.entries.any(it => it.stat == stat))
  expect min_comments <= evidence.commentary.size <= league.max_comments
}

test "the setter erases until only the last entry of a column could be spared" {
  number = each(1..=6)
  evidence = set_puzzle(:county, number).evidence
  for entry in evidence.entries {
    rest = evidence.entries.filter(it => it != entry)
    if not rest.any(it => it.stat == entry.stat) { continue }
    expect not is_deducible(Evidence { ..evidence, entries: rest })
  }
}

test "any number gives a puzzle" (number: Int) {
  evidence = set_puzzle(:garage, number).evidence
  expect evidence.team_count == 3 and evidence.commentary.size == 2
  expect evidence.commentary.map(clause).map(read_fact) == evidence.commentary
}

// This uses none of the deductions.
test "a search of every three-team tournament finds only the answer" {
  set_time_limit(2m)
  number = each(1..=4)
  puzzle = set_puzzle(:garage, number)
  var fitting = List<Results>()
  for code in 0..all_scores.size.pow(3) {
    var results = Results()
    for place, pairing in fixtures(3) {
      results.set(pairing, all_scores[code / all_scores.size.pow(place) % all_scores.size])
    }

    if puzzle.evidence.fits(results) { fitting.push(results) }
  }

  expect fitting == [puzzle.answer]
}

// All that there is to a puzzle: its scores, its table with a dot for each stain, and its
// commentary.
fn written_out(puzzle: Puzzle) -> List<Text> {
  evidence = puzzle.evidence
  scores = fixtures(evidence.team_count).map(pairing => puzzle.answer.at(pairing).text())
  rows = teams(evidence.team_count).map(
    team => printed_stats
      .map(stat => evidence.entry(team, stat).map(it => "{it}") else ".")
      .join(" ")
  )
  ["{evidence.entries.size} entries: {scores.join(" ")}", rows.join(" | ")]
    + evidence.commentary.map(clause)
}

// Saved grids and shared links only name a puzzle, so a change to these would spoil them.
test "a league and a number keep their puzzle" {
  set_time_limit(2m)
  expect written_out(set_puzzle(:garage, 1)) == [
    "6 entries: 2–1 1–1 2–0",
    ". . 3 . . | 1 0 . 2 . | . . . 3 1",
    "the Cogs failed to score in just one match",
    "the whole tournament had seven goals",
  ]
  expect written_out(set_puzzle(:county, 1)) == [
    "11 entries: 0–2 1–3 1–2 0–2 0–0 4–0",
    ". . 2 7 . | . . 2 2 4 | 3 . 9 1 . | 1 1 . 5 .",
    "there was just one scoreless match",
    "the Bolts kept exactly two clean sheets",
  ]
  expect written_out(set_puzzle(:national, 1)) == [
    "12 entries: 1–1 1–1 1–1 1–2 2–0 0–1 0–2 0–1 3–1 1–1",
    ". 3 . 5 3 | . . 3 4 . | 1 . 4 5 . | . . 4 . 8 | . . . 5 7",
    "the Cogs let in a goal in every match",
    "no match finished 0–0",
    "the Cogs failed to score in exactly two matches",
    "just one match finished 3–1, one way or the other",
  ]
  expect written_out(set_puzzle(:world, 1)) == [
    "17 entries: 0–1 0–0 0–0 1–1 3–3 1–0 0–1 0–2 1–3 1–2 2–0 0–1 0–0 3–1 0–1",
    "0 . . 5 4 | . 0 3 6 . | . 1 3 4 4 | . . . 2 11 | . 2 3 4 . | . . 9 7 .",
    "the Diodes failed to score in exactly two matches",
    "the Fuses scored in every match",
    "Cogs v Fuses had one goal in it",
    "Bolts v Cogs had one goal in it",
    "the Cogs kept exactly two clean sheets",
    "there were exactly three scoreless matches",
  ]
}

// A change to the deductions may only show in one puzzle out of several.
test "later numbers keep their puzzles, up to the last number" {
  set_time_limit(2m)
  numbers = [2, 3, 4, 5, 6, 7, 8, 9, 10, 11, 12, 13, 14, 15, 60, 77, 1000, 65_536, 999_999]
  fingerprints = League.all.map(league => {
    lines = numbers.flat_map(number => written_out(set_puzzle(league, number)))
    codec.hex(sha256(lines.join("\n"))[..8])
  })

  expect fingerprints
    == ["df1431a26d135f6f", "d169aedd26804e68", "d1c2dce5adfee128", "dd749e5e4717f58c"]
}
