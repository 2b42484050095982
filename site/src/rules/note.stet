// What has been written down about one match: the outcomes and the goals that are still open.
import json { Json }
import ./score { Goals, Outcome, Score, all_scores }
import ./stat { Amount, Stat }

// Something that can be chosen or ruled out. A note has a row of marks for each case.
pub type Mark = outcome(Outcome) | scored(Goals) | conceded(Goals)

// Bit n stands for n goals.
type GoalSet = u8

const any_goals: GoalSet = 0b11_1111

pub type Note { can_win: Bool, can_draw: Bool, can_lose: Bool, scored: GoalSet, conceded: GoalSet }

pub Note is Json

pub data Span { low: Amount, high: Amount }

pub fn Mark.fits(self, score: Score) -> Bool {
  match self {
    :outcome(outcome) => score.outcome() == outcome
    :scored(goals) => score.scored == goals
    :conceded(goals) => score.conceded == goals
  }
}

pub fn Note.blank() -> Note {
  claim every score: Score { result.allows(score) }

  Note { can_win: true, can_draw: true, can_lose: true, scored: any_goals, conceded: any_goals }
}

// The narrowest note that allows all of these scores.
pub fn Note.around(scores: [Score]) -> Note {
  claim every score in scores { result.allows(score) }
  claim every mark: Mark {
    result.has(mark) == any score in scores { mark.fits(score) }
  }

  var note = Note { can_win: false, can_draw: false, can_lose: false, scored: 0, conceded: 0 }
  for score in scores {
    note.set(:outcome(score.outcome()), true)
    note.set(:scored(score.scored), true)
    note.set(:conceded(score.conceded), true)
  }

  note
}

// Whether the mark is open in its own row. The other rows may still leave it no score.
pub fn Note.has(self, mark: Mark) -> Bool {
  match mark {
    :outcome(outcome) => @has_outcome(outcome)
    :scored(goals) => has_bit(@scored, goals)
    :conceded(goals) => has_bit(@conceded, goals)
  }
}

pub fn Note.set(edit self, mark: Mark, is_open: Bool) {
  claim every other: Mark {
    @has(other) == if other == mark { is_open } else { (old self).has(other) }
  }

  match mark {
    :outcome(:win) => @can_win = is_open
    :outcome(:draw) => @can_draw = is_open
    :outcome(:loss) => @can_lose = is_open
    :scored(goals) => @scored = with_bit(@scored, goals, is_open)
    :conceded(goals) => @conceded = with_bit(@conceded, goals, is_open)
  }
}

pub fn Note.allows(self, score: Score) -> Bool {
  claim result
    == (@has(:outcome(score.outcome()))
      and @has(:scored(score.scored))
      and @has(:conceded(score.conceded)))

  has_bit(@scored, score.scored)
    and has_bit(@conceded, score.conceded)
    and @has_outcome(score.outcome())
}

fn Note.has_outcome(self, outcome: Outcome) -> Bool {
  match outcome {
    :win => @can_win
    :draw => @can_draw
    :loss => @can_lose
  }
}

// The same note, as the other team sees it.
pub fn Note.flipped(self) -> Note {
  claim every score: Score { result.allows(score) == @allows(score.flipped()) }
  claim if @is_possible() { result.is_possible() }

  Note {
    can_win: @can_lose,
    can_draw: @can_draw,
    can_lose: @can_win,
    scored: @conceded,
    conceded: @scored,
  }
}

pub fn Note.scores(self) -> List<Score> {
  claim every score in result { @allows(score) }
  claim every score: Score {
    if @allows(score) { result.has(score) }
  }

  claim every score: Score { result.count(it => it == score) <= 1 }

  all_scores.filter(score => @allows(score))
}

pub fn Note.is_possible(self) -> Bool {
  claim result == any score: Score { @allows(score) }

  not @scores().is_empty()
}

// Whether it says all that the other note does.
pub fn Note.is_within(self, other: Note) -> Bool {
  claim result == every score: Score {
    if @allows(score) { other.allows(score) }
  }

  @scores().all(score => other.allows(score))
}

// What the two notes say between them.
pub fn Note.narrowed_to(self, other: Note) -> Note {
  claim every score: Score {
    result.allows(score) == (@allows(score) and other.allows(score))
  }

  Note {
    can_win: @can_win and other.can_win,
    can_draw: @can_draw and other.can_draw,
    can_lose: @can_lose and other.can_lose,
    scored: @scored & other.scored,
    conceded: @conceded & other.conceded,
  }
}

// The note with everything crossed out that its rows rule out between them.
pub fn Note.tightened(self) -> Note { Note.around(@scores()) }

// It allows this score, and no other.
pub spec fn Note.is_only(self, only: Score) -> Bool {
  every score: Score { @allows(score) == (score == only) }
}

// The score, once only one is left.
pub fn Note.score(self) -> Score? {
  claim if result is some(only) { @is_only(only) }
  claim every only: Score {
    if @is_only(only) { result == only }
  }

  scores = @scores()
  if scores.size == 1 { scores[0] } else { none }
}

pub fn Note.outcome(self) -> Outcome? {
  scores = @scores()
  Outcome.all.first_where(outcome => scores.all(score => score.outcome() == outcome))
}

// The least and the most that the match can add to a stat.
pub fn Note.span(self, stat: Stat) -> Span {
  claim every score: Score {
    if @allows(score) { result.low <= stat.of(score) <= result.high }
  }

  claim if @is_possible() {
    any score: Score { @allows(score) and stat.of(score) == result.low }
  }

  claim if @is_possible() {
    any score: Score { @allows(score) and stat.of(score) == result.high }
  }

  scores = @scores()
  var low: Amount = 10, high: Amount = -5
  for at, score in scores {
    invariant every seen in scores[..at] { low <= stat.of(seen) <= high }
    invariant if at == 0 {
      low == 10 and high == -5
    } else {
      (any seen in scores[..at] { stat.of(seen) == low })
        and (any seen in scores[..at] { stat.of(seen) == high })
    }

    amount = stat.of(score)
    low = min(low, amount)
    high = max(high, amount)
  }

  Span { low, high }
}

// Each amount that the match can add to a stat.
pub fn Note.amounts(self, stat: Stat) -> Set<Int> {
  claim every amount: Int {
    result.has(amount) == any score: Score { @allows(score) and stat.of(score) == amount }
  }

  Set.of(@scores().map(score => Int(stat.of(score))))
}

// What the match adds to a stat, if that's the same for every score that's left.
pub fn Note.sure(self, stat: Stat) -> Amount? {
  claim if @is_possible() {
    every amount: Amount {
      (result == amount) == every score: Score {
        if @allows(score) { stat.of(score) == amount }
      }
    }
  }

  span = @span(stat)
  if span.low == span.high { span.low } else { none }
}

fn bit(goals: Goals) -> GoalSet { u8(1) << goals }

fn has_bit(set: GoalSet, goals: Goals) -> Bool { (set & bit(goals)) != 0 }

fn with_bit(set: GoalSet, goals: Goals, is_on: Bool) -> GoalSet {
  if is_on { set | bit(goals) } else { set & ~bit(goals) }
}
