// The score of every match in a tournament.
import ./schedule { Pairing, max_matches }
import ./score { Score }

// There's room for the largest league, and a smaller one leaves the rest unused.
pub type Results { scores: [Score; max_matches] }

// Every match starts at 0–0.
pub fn Results.new() -> Results {
  Results { scores: [Score { scored: 0, conceded: 0 }; max_matches] }
}

pub fn Results.at(self, pairing: Pairing) -> Score {
  stored = @scores[pairing.slot()]
  if pairing.is_stored_view() { stored } else { stored.flipped() }
}

pub fn Results.set(edit self, pairing: Pairing, score: Score) {
  claim @at(pairing) == score
  claim every other: Pairing {
    other == pairing or other == pairing.flipped() or @at(other) == (old self).at(other)
  }

  @scores[pairing.slot()] = if pairing.is_stored_view() { score } else { score.flipped() }
}

pub spec fn Results.changed(self, pairing: Pairing, score: Score) -> Results {
  claim result.at(pairing) == score and result.at(pairing.flipped()) == score.flipped()
  claim every other: Pairing {
    other.slot() == pairing.slot() or result.at(other) == @at(other)
  }

  var results = self
  results.set(pairing, score)
  results
}

pub proof fn both_views_agree(results: Results, pairing: Pairing) {
  claim results.at(pairing.flipped()) == results.at(pairing).flipped()
}

test "a score that's set from one side reads backward from the other" {
  var results = Results()
  results.set(Pairing { team: 3, rival: 1 }, Score { scored: 2, conceded: 0 })
  expect results.at(Pairing { team: 1, rival: 3 }).text() == "0–2"
  expect results.at(Pairing { team: 1, rival: 2 }).text() == "0–0"
}
