// The score of one match, as one of its two teams sees it.

// A robot's battery runs flat after this many goals. The page tells the player so.
pub const max_goals = 5

pub type Goals = Int where 0 <= it <= max_goals

pub table Outcome | points: Int {
  win             | 3
  draw            | 1
  loss            | 0
}

pub data Score { scored: Goals, conceded: Goals }

pub const all_goals: List<Goals> = [0, 1, 2, 3, 4, 5]

pub const all_scores: List<Score> =
  all_goals.flat_map(scored => all_goals.map(conceded => Score { scored, conceded }))

pub fn Score.outcome(self) -> Outcome {
  if @scored > @conceded { :win } else if @scored == @conceded { :draw } else { :loss }
}

pub fn Score.margin(self) -> Int { (@scored - @conceded).abs() }

// The same match, as the other team sees it.
pub fn Score.flipped(self) -> Score {
  claim (result.outcome() == :win) == (@outcome() == :loss)
  claim (result.outcome() == :draw) == (@outcome() == :draw)

  Score { scored: @conceded, conceded: @scored }
}

pub fn Score.text(self) -> Text { "{@scored}–{@conceded}" }

expect Score { scored: 2, conceded: 1 }.outcome().points == 3
expect Score { scored: 1, conceded: 1 }.outcome().points == 1
expect Score { scored: 2, conceded: 1 }.flipped().outcome().points == 0
expect Score { scored: 0, conceded: 4 }.margin() == 4
