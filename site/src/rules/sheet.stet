// The grid of results, as far as it has been filled in.
import json { Json }
import ./fact { Fact }
import ./note { Note }
import ./results { Results }
import ./schedule {
  Pairing, TeamCount, are_distinct, each_cell_has_a_fixture, fixtures, max_matches, max_teams,
}
import ./score { Score, all_scores }
import ./stat { Stat }

part proofs/sheet

// There's one note for each match, so its two views can't disagree. As in Results, a small league
// leaves some unused.
pub type Sheet { notes: [Note; max_matches] }
  claim every note in @notes { note.is_possible() }

pub Sheet is Json

// The least and the most that some matches can add up to.
pub data Bounds { low: Int, high: Int }

pub fn Sheet.blank() -> Sheet {
  claim every results: Results { result.allows(results) }
  claim every other: Sheet { other.is_within(result) }

  Sheet { notes: [Note.blank(); max_matches] }
}

pub fn Sheet.at(self, pairing: Pairing) -> Note {
  claim result.is_possible()

  stored = @notes[pairing.slot()]
  if pairing.is_stored_view() { stored } else { stored.flipped() }
}

pub fn Sheet.set(edit self, pairing: Pairing, note: Note) {
  proved require note.is_possible()
  claim @at(pairing) == note and @at(pairing.flipped()) == note.flipped()
  claim every other: Pairing {
    other == pairing or other == pairing.flipped() or @at(other) == (old self).at(other)
  }

  claim every results: Results {
    if (old self).allows(results) and note.allows(results.at(pairing)) { @allows(results) }
  }

  claim every wider: Sheet {
    if (old self).is_within(wider) and note.is_within(wider.at(pairing)) { @is_within(wider) }
  }

  claim every narrower: Sheet {
    if narrower.is_within(old self) and narrower.at(pairing).is_within(note) {
      narrower.is_within(self)
    }
  }

  @notes[pairing.slot()] = if pairing.is_stored_view() { note } else { note.flipped() }
}

// Makes a change that was meant for the sheet `seen`, which may be an older one than this. A match
// that has been written in since is left alone.
pub fn Sheet.apply(edit self, seen: Sheet, changed: Sheet) {
  claim every pairing: Pairing {
    @at(pairing)
      == if (old self).at(pairing) == seen.at(pairing) {
        changed.at(pairing)
      } else {
        (old self).at(pairing)
      }
  }

  for slot in 0..max_matches {
    if @notes[slot] == seen.notes[slot] { @notes[slot] = changed.notes[slot] }
  }
}

pub proof fn both_views_agree(sheet: Sheet, pairing: Pairing) {
  claim sheet.at(pairing.flipped()) == sheet.at(pairing).flipped()
  claim every score: Score {
    sheet.at(pairing.flipped()).allows(score) == sheet.at(pairing).allows(score.flipped())
  }
}

// Nothing on the sheet rules these results out.
pub spec fn Sheet.allows(self, results: Results) -> Bool {
  every pairing: Pairing { @at(pairing).allows(results.at(pairing)) }
}

// Some way of finishing the sheet makes the fact true.
pub spec fn Sheet.can_meet(self, fact: Fact, count: TeamCount) -> Bool {
  any results: Results { @allows(results) and fact.holds(results, count) }
}

// It says all that the other sheet does.
pub spec fn Sheet.is_within(self, other: Sheet) -> Bool {
  every pairing: Pairing {
    every score: Score {
      if @at(pairing).allows(score) { other.at(pairing).allows(score) }
    }
  }
}

// How many scores are still open. Every deduction lowers it, which is why they come to an end.
pub spec fn Sheet.doubt(self) -> Int {
  claim result >= 0

  fixtures(max_teams).sum(pairing => all_scores.count(score => @at(pairing).allows(score)))
}

// Finds a match whose note rules out its score in these results.
pub fn Sheet.first_conflict(self, results: Results) -> Pairing? {
  claim if result is some(pairing) {
    not @at(pairing).allows(results.at(pairing))
  } else {
    @allows(results)
  }

  matches = fixtures(max_teams)
  proof each_cell_has_a_fixture(max_teams)
  prove every pairing: Pairing {
    @at(pairing).allows(results.at(pairing))
      == @at(pairing.flipped()).allows(results.at(pairing.flipped()))
  }

  matches.first_where(pairing => not @at(pairing).allows(results.at(pairing)))
}

pub fn Sheet.is_complete(self, count: TeamCount) -> Bool {
  claim result == every pairing in fixtures(count) {
    any score: Score { @at(pairing).is_only(score) }
  }

  fixtures(count).all(pairing => @at(pairing).score() is not none)
}

pub spec fn Sheet.least(self, matches: [Pairing], stat: Stat) -> Int {
  matches.sum(pairing => @at(pairing).span(stat).low)
}

pub spec fn Sheet.most(self, matches: [Pairing], stat: Stat) -> Int {
  matches.sum(pairing => @at(pairing).span(stat).high)
}

pub fn Sheet.bounds(self, matches: [Pairing], stat: Stat) -> Bounds {
  claim every results: Results {
    if @allows(results) {
      result.low <= matches.sum(pairing => stat.of(results.at(pairing))) <= result.high
    }
  }

  claim result.low == @least(matches, stat) and result.high == @most(matches, stat)

  var low = 0, high = 0
  for pairing in matches {
    span = @at(pairing).span(stat)
    low += span.low
    high += span.high
  }

  Bounds { low, high }
}

// Every total that the matches can still come to. There may be gaps between the bounds, since no
// match is worth two points.
pub fn Sheet.totals(self, matches: [Pairing], stat: Stat) -> Set<Int> {
  proved require are_distinct(matches)
  claim every results: Results {
    if @allows(results) {
      result.has(matches.sum(pairing => stat.of(results.at(pairing))))
    }
  }

  claim every total in result { @can_total(matches, stat, total) }

  var totals = Set.of([0])
  proof can_be_finished(self)
  for at, pairing in matches {
    invariant every results: Results {
      if @allows(results) { totals.has(matches[..at].sum(it => stat.of(results.at(it)))) }
    }

    invariant every total in totals { @can_total(matches[..at], stat, total) }

    amounts = @at(pairing).amounts(stat)
    prove every total in totals {
      every amount in amounts { @can_total(matches[..at + 1], stat, total + amount) }
    } by {
      one_more_match(self, matches, at, stat, total)
    }

    prove every results: Results {
      if @allows(results) { amounts.has(stat.of(results.at(pairing))) }
    }

    prove every results: Results {
      matches[..at + 1].sum(it => stat.of(results.at(it)))
        == matches[..at].sum(it => stat.of(results.at(it))) + stat.of(results.at(pairing))
    }

    totals = sums(totals, amounts)
  }

  totals
}

fn sums(totals: Set<Int>, amounts: Set<Int>) -> Set<Int> {
  claim every total in totals {
    every amount in amounts { result.has(total + amount) }
  }

  claim every sum in result {
    any total in totals {
      any amount in amounts { sum == total + amount }
    }
  }

  var found = Set<Int>()
  for total in totals {
    for amount in amounts { found.add(total + amount) }
  }

  found
}

// Some way of finishing the sheet gives the matches this total.
pub spec fn Sheet.can_total(self, matches: [Pairing], stat: Stat, total: Int) -> Bool {
  any results: Results {
    @allows(results) and matches.sum(pairing => stat.of(results.at(pairing))) == total
  }
}

// Adds up a stat over those of the matches that are sure of it.
pub fn Sheet.tally(self, matches: [Pairing], stat: Stat) -> Int {
  matches.sum(pairing => Int(@at(pairing).sure(stat) else 0))
}
