import ./samples { score }
import ./score as scores { all_scores }

// The words and the proofs both take each stat as given, so this says from scratch what it counts.
test "each stat counts what its name says, for every score" {
  (us, them) = (each(0..=5), each(0..=5))
  played = score(Goals(us), Goals(them))
  counts: List<(Stat, Bool)> = [
    (:won, us > them),
    (:drawn, us == them),
    (:lost, us < them),
    (:clean_sheets, them == 0),
    (:blanks, us == 0),
    (:scoreless, us + them == 0),
    (:both_scored, us * them > 0),
    (:won_by(1), us == them + 1 or them == us + 1),
    (:won_by(2), us == them + 2 or them == us + 2),
    (:won_by(3), us == them + 3 or them == us + 3),
  ]
  for (stat, is_counted) in counts {
    expect stat.of(played) == if is_counted { 1 } else { 0 }
  }

  expect Stat.scored.of(played) == us and Stat.conceded.of(played) == them
  expect Stat.goals.of(played) == us + them and Stat.goal_difference.of(played) == us - them
  expect Stat.points.of(played) == if us > them { 3 } else if us == them { 1 } else { 0 }
  for final in all_scores {
    is_same = [final.scored, final.conceded].sorted() == [us, them].sorted()
    expect Stat.ended(final).of(played) == if is_same { 1 } else { 0 }
  }
}
