// A small league that the tests share, and short ways to write its parts.
import ./fact { Fact }
import ./results { Results }
import ./schedule { Pairing, Team }
import ./score { Goals, Score }
import ./stat { Stat }

pub fn pair(team: Team, rival: Team) -> Pairing { Pairing { team, rival } }

pub fn score(scored: Goals, conceded: Goals) -> Score { Score { scored, conceded } }

pub fn entry(team: Team, stat: Stat, total: Int) -> Fact {
  Fact { scope: :team(team), stat, total }
}

//      0    1    2    3    W D L  F A Pts
// 0    -   2–1  0–0  3–0   2 1 0  5 1  7
// 1   1–2   -   1–1  0–1   0 1 2  2 4  1
// 2   0–0  1–1   -   2–1   1 2 0  3 2  5
// 3   0–3  1–0  1–2   -    1 0 2  2 5  3
pub fn sample_results() -> Results {
  var results = Results()
  results.set(pair(0, 1), score(2, 1))
  results.set(pair(0, 2), score(0, 0))
  results.set(pair(0, 3), score(3, 0))
  results.set(pair(1, 2), score(1, 1))
  results.set(pair(1, 3), score(0, 1))
  results.set(pair(2, 3), score(2, 1))
  results
}
