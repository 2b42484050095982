// The grid of results, as far as it has been filled in.
import json { Json }
import ./note { Note }
import ./results { Results }
import ./schedule { Pairing, TeamCount, fixtures, max_matches, max_teams }
import ./stat { Stat }

// There's one note for each match, so its two views can't disagree. As in Results, a small league
// leaves some unused.
pub type Sheet { notes: [Note; max_matches] }
  claim every note in @notes { note.is_possible() }

pub Sheet is Json

// The least and the most that some matches can add up to.
pub data Bounds { low: Int, high: Int }

pub fn Sheet.blank() -> Sheet {
  claim every results: Results { result.allows(results) }

  Sheet { notes: [Note.blank(); max_matches] }
}

pub fn Sheet.at(self, pairing: Pairing) -> Note {
  claim result.is_possible()

  stored = @notes[pairing.slot()]
  if pairing.is_stored_view() { stored } else { stored.flipped() }
}

pub fn Sheet.set(edit self, pairing: Pairing, note: Note) {
  proved require note.is_possible()
  claim @at(pairing) == note and @at(pairing.flipped()) == note.flipped()
  claim every other: Pairing {
    other == pairing or other == pairing.flipped() or @at(other) == (old self).at(other)
  }

  claim every results: Results {
    if (old self).allows(results) and note.allows(results.at(pairing)) { @allows(results) }
  }

  @notes[pairing.slot()] = if pairing.is_stored_view() { note } else { note.flipped() }
}

pub proof fn both_views_agree(sheet: Sheet, pairing: Pairing) {
  claim sheet.at(pairing.flipped()) == sheet.at(pairing).flipped()
}

// Nothing on the sheet rules these results out.
pub spec fn Sheet.allows(self, results: Results) -> Bool {
  every pairing: Pairing { @at(pairing).allows(results.at(pairing)) }
}

// Finds a match whose note rules out its score in these results.
pub fn Sheet.first_conflict(self, results: Results) -> Pairing? {
  claim if result is some(pairing) {
    not @at(pairing).allows(results.at(pairing))
  } else {
    @allows(results)
  }

  matches = fixtures(max_teams)
  prove every pairing: Pairing { matches.has(pairing) or matches.has(pairing.flipped()) }
  prove every pairing: Pairing {
    @at(pairing).allows(results.at(pairing))
      == @at(pairing.flipped()).allows(results.at(pairing.flipped()))
  }

  matches.first_where(pairing => not @at(pairing).allows(results.at(pairing)))
}

pub fn Sheet.is_complete(self, count: TeamCount) -> Bool {
  fixtures(count).all(pairing => @at(pairing).score() is not none)
}

pub fn Sheet.bounds(self, matches: [Pairing], stat: Stat) -> Bounds {
  claim every results: Results {
    if @allows(results) {
      result.low <= matches.sum(pairing => stat.of(results.at(pairing))) <= result.high
    }
  }

  var low = 0, high = 0
  for pairing in matches {
    span = @at(pairing).span(stat)
    low += span.low
    high += span.high
  }

  Bounds { low, high }
}

// Every total that the matches can still come to. There may be gaps between the bounds, since no
// match is worth two points.
pub fn Sheet.totals(self, matches: [Pairing], stat: Stat) -> Set<Int> {
  var totals = Set.of([0])
  for pairing in matches { totals = sums(totals, @at(pairing).amounts(stat)) }

  totals
}

fn sums(totals: Set<Int>, amounts: Set<Int>) -> Set<Int> {
  var found = Set<Int>()
  for total in totals {
    for amount in amounts { found.add(total + amount) }
  }

  found
}

// Adds up a stat over those of the matches that are sure of it.
pub fn Sheet.tally(self, matches: [Pairing], stat: Stat) -> Int {
  matches.sum(pairing => Int(@at(pairing).sure(stat) else 0))
}
