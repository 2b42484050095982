// The things that a table or a commentator adds up over matches.
import ./score { Goals, Score }

pub type Stat =
  | won
  | drawn
  | lost
  | scored
  | conceded
  | points
  | goal_difference
  | goals  // By both teams.
  | clean_sheets
  | blanks  // Matches in which the team didn't score.
  | scoreless
  | both_scored
  | won_by(Goals)  // By either team, and by exactly this much.
  | ended(Score)   // Either way round.

pub type Amount = Int where -5 <= it <= 10

// What a match with this score adds to the stat.
pub fn Stat.of(self, score: Score) -> Amount {
  match self {
    :won => one_if(score.outcome() == :win)
    :drawn => one_if(score.outcome() == :draw)
    :lost => one_if(score.outcome() == :loss)
    :scored => score.scored
    :conceded => score.conceded
    :points => score.outcome().points
    :goal_difference => score.scored - score.conceded
    :goals => score.scored + score.conceded
    :clean_sheets => one_if(score.conceded == 0)
    :blanks => one_if(score.scored == 0)
    :scoreless => one_if(score.scored == 0 and score.conceded == 0)
    :both_scored => one_if(score.scored > 0 and score.conceded > 0)
    :won_by(margin) => one_if(score.margin() == margin)
    :ended(final) => one_if(score == final or score == final.flipped())
  }
}

pub spec fn Stat.is_same_for_both_teams(self) -> Bool {
  claim if result {
    every score: Score { @of(score) == @of(score.flipped()) }
  }

  self is :drawn | :goals | :scoreless | :both_scored | :won_by(_) | :ended(_)
}

fn one_if(is_so: Bool) -> Amount {
  if is_so { 1 } else { 0 }
}
